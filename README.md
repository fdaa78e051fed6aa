# Finish the Multiplication Table
This is a terminal editor for finding a small multiplication that obeys some laws and breaks another, as when a paper needs a counterexample. You type the laws, and start filling a table of up to eight elements. The editor fills in what the laws force and says why, and it names the elements at which a law fails. It can search for the rest of the table, or for the smallest example, and it saves the result as LaTeX that needs no packages.

## A first example
Build the editor with Stet, and give it the name of a file to save in:

    stet build
    tmp/main example.tex

A new table has three elements. These steps make it commutative but not associative.

1. Press `a`, type `x*y = y*x` and press Enter. That adds a law to obey.
2. Press `a`, type `(x*y)*z = x*(y*z)`, press Tab to make it a law to break, and press Enter.
3. Press Right and `2`. That enters 0·1 = 2, and 1·0 is filled in. Press Down and Left to read why.
4. Press `f` to finish the table, and then Tab to see where associativity fails.
5. Press `s` to save. The screen now shows this, with some blank rows left out here:

```text
╭ Table (arrows, digits) ────╮╭ Laws (Tab, then ← → for other failures) ───────╮
│ · │ 0  1  2                ││obey  x·y = y·x                           holds │
│───┼─────────               ││break (x·y)·z = x·(y·z)                   fails │
│ 0 │[0][2][0]               ││                                                │
│ 1 │ 2  0  0                ││                                                │
│ 2 │ 0  0  0                ││                                                │
╰────────────────────────────╯╰────────────────────────────────────────────────╯
╭ Why (Page Up and Page Down scroll) ──────────────────────────────────────────╮
│(x·y)·z = x·(y·z) fails with x=0, y=0, z=1 (failure 1 of 10):                 │
│  (0·0)·1 = 0·1 = 2 ≠ 0 = 0·2 = 0·(0·1)                                       │
│You entered 0·1 = 2.                                                          │
│The search chose 0·0 = 0, 0·2 = 0.                                            │
╰──────────────────────────────────────────────────────────────────────────────╯
Saved.
g goal  e edit  x remove  a law  f fill  m min  u undo  r redo  s save  q quit
```

Press `q` to quit, and put `\input{example}` in your paper. The same file, example.tex, opens again in the editor:

```latex
% finish-table {"typed":[".2.","...","..."],"picked":["0.0",".00","000"],"laws":[{"goal":"to_obey","equation":"x*y = y*x"},{"goal":"to_break","equation":"(x*y)*z = x*(y*z)"}]}
% The editor reads only the line above, and saving rewrites this whole file.
\[
  \begin{array}{c|ccc}
    \cdot & 0 & 1 & 2 \\ \hline
    0 & 0 & 2 & 0 \\
    1 & 2 & 0 & 0 \\
    2 & 0 & 0 & 0 \\
  \end{array}
\]
\begin{itemize}
  \item $x \cdot y = y \cdot x$ holds.
  \item $(x \cdot y) \cdot z = x \cdot (y \cdot z)$ fails with $x=0$, $y=0$, $z=1$, since $(0 \cdot 0) \cdot 1 = 0 \cdot 1 = 2 \neq 0 = 0 \cdot 2 = 0 \cdot (0 \cdot 1)$.
\end{itemize}
% checksum ff679d24f8afd2d22541fd6d02e8544c3db0b3bc288224a055720fb562e72f60
```

## Laws
The elements are 0 to 7, and a small letter stands for every element, so `0*x = x` makes 0 a left identity. A product is `x*y`, `x·y`, `x times y` or `xy`. Letters side by side are multiplied first, so `xy*z` is `(x*y)*z`, and `x*y*z` needs brackets.

Each law has a goal. One to **obey** forces entries, one to **break** has to fail somewhere, and one to **watch** is only checked.

## Laws with conditions
A statement is an equation, or an inequation with `!=` or `≠`. A law is one or more statements joined by `or`, its alternatives. Before them it may have `if`, conditions joined by `and`, and `then`:

    if xy = xz then y = z
    if xy = x and yx = y then x = y
    xy = x or xy = y
    xx != x

A letter stands for every element, across the whole law. A substitution *breaks* the law if every condition is true and every alternative is false, and *keeps* it if some condition is false or some alternative is true. A statement that needs an empty cell is neither true nor false, even `xy = xy`. The law *fails* if any substitution breaks it, *holds* if each one keeps it, and is otherwise *undecided*. There's one operation, and no way to say that something exists, such as an inverse.

If every substitution makes a condition false, the law holds, but choosing it tells you that its conditions are never met, and so does the file.

| For a | Obey |
|-|-|
| quasigroup | `if xy = xz then y = z` and `if yx = zx then y = z` |
| loop | those two, `0x = x` and `x*0 = x` |
| group | the quasigroup's two, and `(xy)z = x(yz)`. Add `0x = x` to make 0 the identity |

That's enough because the table is finite. So for a group that isn't commutative, add the group's three laws, add `xy = yx` as a law to break, and press `m`. It finds one of six elements, and says that's the smallest.

## Keys
| Where | Key | What it does |
|-|-|-|
| Table | arrows, a digit, `x` | move, enter a product (row times column), erase it |
| | `+` `-` | add or remove an element |
| Laws | Up, Down, Left, Right | choose a law, and one of its failures |
| | `e` `g` `x` | edit it, change its goal, remove it |
| Anywhere | Tab | go between the table and the laws |
| | `a` | add a law |
| | `f` | search for a way to finish the table |
| | `m` | search for the smallest example, of any size up to eight |
| | Escape | stop searching |
| | Page Up, Page Down | scroll the reasons |
| | `u` `r` `s` `q` | undo, redo, save, quit |

Your entries are bold, forced ones are cyan, and those that the search chose are magenta. `!` is a cell with no value left. Brackets mark the cells that the first reason reads.

## Finishing the table
`f` searches at the size that the table has now. What's forced, stuck or impossible at one size may not be at another.

The search's choices stay when you add or change a law, so you can see whether its table obeys it. They can leave you "Stuck", and the status then says that they're in the table. `f` searches again without them.

Most searches end within a second. On a hard question the search gives up, which takes from a few seconds to about a minute, or longer on a slow machine. Even short laws can be hard, such as `0(x(xx)) = x` with `x(xx) != 0` in a table of eight. The status shows how many of its steps it has used, and Escape stops it.

## The smallest example
`m` tries each size in turn, whatever size the table has now, and shows the first example that it finds. Like `f`, it starts without what an earlier search chose. One `u` puts back the size and the table that you had.

It keeps your entries and laws as they are, and doesn't rename their elements. So if one of them names the element 4, the smallest table has at least five, and the answer ends by saying so: "Your entries name the element 4, so no table without it was tried." That goes even for a law that you only watch. With other digits, there may be a smaller example.

If it runs out of steps at some size, or the laws have too many substitutions there, it goes on to the next and tells you which sizes are still open. It then says neither that a table is the smallest nor that there's none. Each of those sizes can take as long as `f` does to give up, so `m` can run for several minutes.

## Saving
The file's folder has to exist, since the editor makes none. If it doesn't, the editor says so and doesn't start.

Saving rewrites the whole file. If it has been changed since the editor wrote it, as by adding a caption, you're asked first, and `n` leaves it as it is. The editor can tell by a checksum in the file's last line, so you may copy or rename it. If you were quitting, `y` saves and quits. After `n`, or a save that fails, the editor stays open.

A save during a long check writes only what's known so far, and warns you, in the terminal if you were on the way out. `q` asks whether to save if you've made an edit, or if the screen has an entry or a verdict that the file lacks, whenever the file was saved. Text that you've added to the file makes no difference, but a row or a verdict that you've reworded or taken out counts as lacking.

Closing the terminal loses unsaved work. There's no recovery file.

## What's proved
Stet's prover has shown that these hold for every table and for laws of every form. They're about the answers that the editor works out, for your laws as it has read them, and they don't rule out a crash. src/meaning.stet defines their terms. "The entries" are those that you typed and those that a search chose.

- **Verdicts are right.** A law "holds" only if every substitution keeps it, and is "undecided" only if none breaks it. Each failure names elements that really break it. Its conditions are "never met" only if every substitution makes one false.
- **Forced entries are forced.** Any other value would break a law to obey, given only the entries as they are now and the cells that were forced earlier. So no deduction outlives its support. A cell is marked `!` only if each of its values is ruled out in that way.
- **"Finished" and "Stuck" are right.** A finished table is full, has the entries and meets every goal. You're stuck only if no table of this size does.
- **"No table" and "the smallest" are right.** When `f` finds that there's no table, none of this size has the entries that you typed and meets every goal. When `m` finds a table, no smaller one does, and when it finds none, no table of up to eight elements does. That leaves out the sizes at which it gave up, and tables that lack an element which your entries or laws name. The table that `m` finds is checked against your entries and goals on every call.
- **A search keeps your work.** It never changes the entries that you typed, your laws or their goals. If `m` changes the table, one undo gives back the one that you had.
- **Each line of working is true** in the table that it's worked in. That this is the right table, and that the line is printed rightly, are only tested.

## What's only tested
- **Reading your laws, and putting the answers into words.** Random laws are typed in each notation. A referee that shares no code with the program then checks each sentence of the reasons and the LaTeX against the printed table. The answers of a search, and what's said during a long check, are compared with expected text.
- **That answers come at all.** Slow models check that a law which holds gets that verdict, that a full example is called finished, and that deductions don't stop early.
- **That a search finds a table, or settles the question, in good time.** It's compared with trying every table of up to three elements, and above that with known results and with tables that its laws were taken from.
- **That a search leaves the cells which your entries force, and their reasons, as they were.**
- **Saving, opening and quitting,** including when you're asked a question, and the keys, scrolling and the rest of undo. The LaTeX hasn't been run through TeX.

To run the proofs and the tests, use `stet prove` and `stet test --scripts`. AGENTS.md is a guide to the code.
