# Finish the Multiplication Table
A terminal editor for small invented multiplications. Type some laws, and start filling a table of up to eight elements. It fills in what the laws force and says why, names the elements at which a law fails, can search for the rest of the table, and saves the result as LaTeX.

    stet build
    tmp/main example.tex

## A first example
To get a multiplication that's commutative but not associative:

1. Press `a`, type `x*y = y*x` and press Enter.
2. Press `a`, type `(x*y)*z = x*(y*z)`, press Tab to make it a law to break, and press Enter.
3. Press Right and `2`. That enters 0·1 = 2, and 1·0 is filled in. Move there to read why.
4. Press `f` to finish the table. Tab and Down then show where associativity fails.
5. Press `s` to save, and put `\input{example}` in your paper. The same file opens again in the editor.

## Laws
The elements are 0 to 7, and a small letter stands for every element, so `0*x = x` makes 0 a left identity. A product is `x*y`, `x·y`, `x times y` or `xy`. Letters side by side are multiplied first, so `xy*z` is `(x*y)*z`, and `x*y*z` needs brackets.

Each law has a goal. One to **obey** forces entries, one to **break** has to fail somewhere, and one to **watch** is only checked.

## Keys
| Where | Key | What it does |
|-|-|-|
| Table | arrows, a digit, `x` | move, enter a product (row times column), erase it |
| | `+` `-` | add or remove an element |
| Laws | Up, Down, Left, Right | choose a law, and one of its failures |
| | `e` `g` `x` | edit it, change its goal, remove it |
| Anywhere | Tab | go between the table and the laws |
| | `a` | add a law |
| | `f`, Escape | search for a way to finish the table, stop searching |
| | Page Up, Page Down | scroll the reasons |
| | `u` `r` `s` `q` | undo, redo, save, quit |

Your entries are bold, forced ones are cyan, and those that the search chose are magenta. `!` is a cell with no value left. Brackets mark the cells that the first reason reads.

## What's proved
src/meaning.stet has the definitions that the claims use.

- A law gets the verdict "holds" only if its sides are equal for every substitution.
- A law that gets the verdict "fails" comes with at least one choice of elements, and each of those makes its sides differ.
- A forced entry has that value in every full table that has the present entries and obeys the present laws to obey. So none outlives its support when an entry is erased or a law is changed. What the search chose counts as entries here.
- A cell is marked `!` only if there's no such table.
- A table is called finished only if it obeys each law to obey, and doesn't obey any law to break. That goes for a table from the search too.

## What's only tested
- That a law which holds does get that verdict, that the deductions don't stop early, and that each reason's cells are enough to force its entry. These are compared with a slow model.
- The search, including its answer that no table exists. It's compared with trying every table of up to three elements, and with known results for up to eight.
- Reading equations, the words and working of the reasons, the counts of substitutions, the screen and its keys, and saving and opening. The LaTeX is compared with expected text, and hasn't been run through TeX.
