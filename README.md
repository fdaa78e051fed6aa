# Finish the Multiplication Table
A terminal editor for small invented multiplications. Type some laws, and start filling a table of up to eight elements. It fills in what the laws force and says why, names the elements at which a law fails, can search for the rest of the table or for the smallest example, and saves the result as LaTeX that needs no packages.

    stet build
    tmp/main example.tex

## A first example
A new table has three elements. To get a multiplication that's commutative but not associative:

1. Press `a`, type `x*y = y*x` and press Enter.
2. Press `a`, type `(x*y)*z = x*(y*z)`, press Tab to make it a law to break, and press Enter.
3. Press Right and `2`. That enters 0·1 = 2, and 1·0 is filled in. Move there to read why.
4. Press `f` to finish the table. Tab and Down then show where associativity fails.
5. Press `s` to save, and put `\input{example}` in your paper. The same file opens again in the editor.

## Laws
The elements are 0 to 7, and a small letter stands for every element, so `0*x = x` makes 0 a left identity. A product is `x*y`, `x·y`, `x times y` or `xy`. Letters side by side are multiplied first, so `xy*z` is `(x*y)*z`, and `x*y*z` needs brackets.

Each law has a goal. One to **obey** forces entries, one to **break** has to fail somewhere, and one to **watch** is only checked.

## Laws with conditions
A statement is an equation, or an inequation with `!=` or `≠`. A law is one or more statements joined by `or`, its alternatives. Before them it may have `if`, conditions joined by `and`, and `then`:

    if xy = xz then y = z
    if xy = x and yx = y then x = y
    xy = x or xy = y
    xx != x

A letter stands for every element, across the whole law. A substitution *breaks* the law if every condition is true and every alternative is false, and *keeps* it if some condition is false or some alternative is true. A statement that needs an empty cell is neither true nor false, even `xy = xy`. The law *fails* if any substitution breaks it, *holds* if each one keeps it, and is otherwise *undecided*. There's one operation, and no way to say that something exists, such as an inverse.

If every substitution makes a condition false, the law holds, but choosing it tells you that its conditions are never met, and so does the file.

| For a | Obey |
|-|-|
| quasigroup | `if xy = xz then y = z` and `if yx = zx then y = z` |
| loop | those two, `0x = x` and `x*0 = x` |
| group | the quasigroup's two, and `(xy)z = x(yz)`. Add `0x = x` to make 0 the identity |

That's enough because the table is finite. So for a group that isn't commutative, add the group's three laws, add `xy = yx` as a law to break, and press `m`. It finds one of six elements, and says that's the smallest.

## Keys
| Where | Key | What it does |
|-|-|-|
| Table | arrows, a digit, `x` | move, enter a product (row times column), erase it |
| | `+` `-` | add or remove an element |
| Laws | Up, Down, Left, Right | choose a law, and one of its failures |
| | `e` `g` `x` | edit it, change its goal, remove it |
| Anywhere | Tab | go between the table and the laws |
| | `a` | add a law |
| | `f` | search for a way to finish the table |
| | `m` | search for the smallest example, of any size up to eight |
| | Escape | stop searching |
| | Page Up, Page Down | scroll the reasons |
| | `u` `r` `s` `q` | undo, redo, save, quit |

Your entries are bold, forced ones are cyan, and those that the search chose are magenta. `!` is a cell with no value left. Brackets mark the cells that the first reason reads.

The search's choices stay when you add or change a law, so you can see whether its table obeys it. They can leave you "Stuck", and the status then says that they're in the table. `f` searches again without them.

Most searches end within a second. On a hard question the search gives up, which takes from a few seconds to about a minute, or longer on a slow machine. The status shows how many of its steps it has used, and Escape stops it.

## The smallest example
`m` tries each size in turn, whatever size the table has now, and shows the first example that it finds. Like `f`, it starts without what an earlier search chose. One `u` puts back the size and the table that you had.

It keeps your entries and laws as they are, and doesn't rename their elements. So if one of them names the element 4, the smallest table has at least five, and the answer ends by saying so: "Your entries name the element 4, so no table without it was tried." That goes even for a law that you only watch. With other digits, there may be a smaller example.

If it runs out of steps at some size, or the laws have too many substitutions there, it goes on to the next and tells you which sizes are still open. It then says neither that a table is the smallest nor that there's none. Each of those sizes can take as long as `f` does to give up, so `m` can run for several minutes.

## Saving
The file's folder has to exist, since the editor makes none. If it doesn't, the editor says so and doesn't start.

Saving rewrites the whole file. If it has been changed since the editor wrote it, as by adding a caption, you're asked first, and `n` leaves it as it is. The editor can tell by a checksum in the file's last line, so you may copy or rename it. If you were quitting, `y` saves and quits. After `n`, or a save that fails, the editor stays open.

A save during a long check writes only what's known so far, and warns you, in the terminal if you were on the way out. `q` asks whether to save if you've made an edit, or if the screen has an entry or a verdict that the file lacks, whenever the file was saved. Text that you've added to the file makes no difference, but a row or a verdict that you've reworded or taken out counts as lacking.

Closing the terminal loses unsaved work. There's no recovery file.

## What's proved
These rules are about the answers that the editor works out, for your laws as it has read them. Reading the laws and putting the answers into words are only tested, and a panic isn't ruled out. Each rule covers laws with conditions, alternatives and inequations, as well as plain ones. src/meaning.stet has the definitions that the claims use.

Except for `m`, each rule is about tables of the present size. An entry that's forced at one size may have another value at the next, and being stuck at one size says nothing about the others.

**Verdicts**
- A law gets the verdict "holds" only if every substitution keeps it.
- A law that gets the verdict "fails" comes with at least one choice of elements, and each of those makes all of its conditions true and all of its alternatives false, with no empty cell.
- A law is called undecided only if no substitution breaks it.
- A law's conditions are found to be never met exactly when its check has ended and every substitution makes one of them false.
- A law never names an element that the table lacks.

**Finished, stuck and forced.** Here "the entries" are those that you typed and those that the search chose.
- A table is called finished only if it's full, has the entries, obeys each law to obey, and breaks each law to break. That goes for a table from the search too.
- It's called stuck only if no full table has the entries and meets every goal.
- A forced cell has that value in every full table that has the entries and obeys the laws to obey.
- Even if there's no such table, any other value in a forced cell would break a law to obey. Showing that takes only that cell, the entries as they are now, and cells that were forced before it. So no deduction outlives its support when you erase an entry or change a law.
- A cell is marked `!`, or named by "Stuck", only if each of its values is ruled out in that way.

**The search**
- It answers that there's no table only if no full table has the entries that you typed and meets every goal. The answer is about your entries and laws as they stand when it's given.
- It never changes the entries that you typed, or your laws.

**The smallest example.** A table counts here only if it has each element that your entries or laws name, even a law that you only watch. Elements aren't renamed, so with the entry 7·7 = 7 the smallest table has eight.
- When `m` finds a table, no smaller one has the entries that you typed and meets every goal. When it finds none, no table of up to eight elements does. If it gave up on some sizes, its answer lists them, and this holds for all the others.
- The table that it finds is checked against your entries and goals on every call, before it's shown. That check is proved.
- It never changes the entries that you typed, your laws or their goals.
- It changes the table only as it ends with an example, and one undo then gives back the table and the laws that you had.

**Lines of working,** as terms, before they're put into characters.
- A failure has a line for each of the law's statements, which shows a condition to be true or an alternative to be false. It has the statement's two sides, with elements for the letters, and takes each down to one element. Each `=` and `≠` is true in the table that it's worked in, which for "not 2, or …" has that value in the cell.
- A line that derives a cell goes from that cell to its value. One step is the law, which is a plain equation, and the others hold whatever is in the cell.

## What's only tested
- **The words on the screen and in the file:** that they name the right law, letters, elements and cells, that the working is done in the table beside it, that a chain leaves out no step, that "true", "false" and "never met" are printed where they belong, and the counts. A referee that shares no code with the program (src/referee.tests) reads the screen and the LaTeX at every size, and checks each sentence against the printed table and what was typed. It waits for long checks to end, so what's said during one is only tested by examples.
- **Reading laws.** Random laws of every form are typed in each notation, and have to be shown and judged as they were meant. Refusing a misuse of `if`, `and`, `then` or `or` is tested by examples.
- **That answers come at all:** that a law which holds gets that verdict, that a full table which meets its goals is called finished, and that the deductions don't stop early. These are compared with slow models.
- **That the search finds a table, or settles the question, within its steps.** It's compared with trying every table of up to three elements, and at larger sizes with known results, with tables that its entries and laws were taken from, and with trying every way to fill three cells. A search with several laws to break is compared with one that has just one of them.
- **That the search is quick on quasigroups, loops and groups.** Known results are checked at every size, and test/run.stet times a loop and two groups. It can still run out of steps on a harder law, as in showing that no Moufang quasigroup of eight elements with a few given entries breaks associativity.
- **That it's quick on laws about just a few cells,** such as `0(x*0) = x`. Laws that tie rows, columns and the diagonal together are drawn at random, and it has to settle each. It can still run out of steps where the reason is a longer count, as with `0(x(xx)) = x` and `x(xx) != 0` in a table of eight.
- **That `m` puts its answer into the right words, and gives up on no size needlessly.** Its sizes are compared with trying every table of up to three elements, and with known results above that. Its sentence about the sizes that it left out is compared with the digits that were typed. That it leaves a full table on the screen, and that Escape stops it, are tested too.
- **That a search leaves the cells that your entries force, and their reasons, as they were.** They're compared before and after, for random laws and entries.
- **That a save asks before it replaces a changed file, and not otherwise.** Random edits are made before and after opening, and at each byte of one file.
- **That `q` asks when the file has less than the screen, and not otherwise.** Random sheets are saved at any point of their checks, added to by hand and opened again.
- **The keys, scrolling, undo, saving and opening,** including each way to answer the questions of a save or a quit. The LaTeX hasn't been run through TeX.
