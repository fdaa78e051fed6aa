# Notes

## Rules that must always hold
1. A table is said to obey a law only after every substitution has been checked.
2. Each reported failure names elements that really break the law, in the table that I see: they make all of its conditions true and all of its alternatives false. An empty cell never counts either way.
3. An entry is filled in for me only if my laws and entries leave no other choice, and its reasons lead back to those entries. What the search chose counts as entries, but the search never changes a cell that mine force, or its reasons.
4. When I erase an entry, every deduction that no longer has support goes with it, even while my entries and laws have no solution.
5. The search keeps my entries, and says that no table exists only if none does. Running out of steps is never reported as that.
6. The saved file has the table and the verdicts that I saw, and opens again as I left it. I'm told that it's saved only while it has all that's on the screen, and `q` always asks when it has less.
7. A table is called finished only if it's full and meets every goal, and stuck only if it can't be finished as it stands.
8. All that I read about a failure or a reason, on the screen or in the file, is true of the table beside it and of the law that I typed.
9. Nothing that I wrote in the file by hand is lost without my yes.
10. I'm told that a law's conditions are never met only if every substitution makes one of them false.
11. Each of these rules holds for a law with conditions, alternatives or `≠` as it does for a plain equation.
12. I'm told that a size is the smallest only if a table of that size has my entries and meets every goal, and no smaller one does. Here and in rule 5, a table counts only if it has each element that my laws name.
13. `m` never changes my laws, their goals or my entries.
14. One undo takes back all that `m` did. If it finds nothing or is stopped, it changes nothing.

## Other rules
- A new table has three elements. Shrinking it drops the entries that mention the lost element, and is refused if a law names that element.
- The letter e is refused in a law, since it looks like an identity and would stand for every element. So is a digit straight after a factor, as in x2. Products nest at most 100 deep.
- A law is one or more alternatives joined by `or`, which may follow `if`, conditions joined by `and`, and `then`. Each is an equation or an inequation in one operation. "There is an inverse" can't be written.
- Where `if` or `or` is a whole factor, as in `if = fi` or `x = or`, it's a product of two letters. Any other stray use of the four words is refused, with the form of a law. Like `times`, they need no spaces around them.
- An entry is filled in when every other value would break a law at once, in one substitution. One that takes a longer argument by cases is left to the search.
- A law of several statements is put in quotes inside a sentence. Unless a law is a plain equation, each line of its working names its statement, and a cell that it forces is explained by ruling out each other value.
- A law may have any number of variables. Until its substitutions have been gone through it shows "checking…", and keys still work. No law gets a verdict until the laws to obey have been gone through for forced entries, and the table isn't called finished until every check has ended, even of a law that has already failed.
- An entry that breaks a law is accepted, even over a forced one, and the failure is shown. Deduction goes on from such entries, so a failure's reasons may pass through other forced cells.
- A statement is true or false only if neither side needs an empty cell, even in `xy = xy`. A law fails if any substitution breaks it, holds if each makes a condition false or an alternative true, and is otherwise undecided.
- A law whose conditions are never met still holds, and counts toward "Finished". Its reasons and the file say that they're never met, and the search doesn't avoid such a table.
- All of a law's failures are counted, and the first 100 can be shown. The file names the first.
- Erasing any entry, or resizing, also drops all that the search chose. Typing over one of its choices makes that cell her entry. A new search starts from her entries alone, in a new order.
- What the search chose stays when she adds or changes a law. Whenever she's "Stuck" with any of it in the table, a second line says so, and that `f` searches again without it, whether or not that will help. The law is then wrapped, over at most six rows.
- The search has a fixed number of steps, and no clock. Giving up takes from a few seconds to about a minute, or longer on a slow machine, and `m` can take that long at each size. On extra steps, it also tries an order that keeps to the cells which the laws are about, the laws to obey by themselves, and each law to break by itself. So a law to break that would get "No table" within a second or two alone gets it wherever it is in the list. It can still run out of steps on one that takes longer alone, or on laws that can each be broken but not together. It declines laws to obey that have too many substitutions to keep in memory, such as one with seven variables in a table of eight. Her entries don't count toward that. An edit stops it.
- `m` searches each size in turn, with as many steps for each as `f` has. It starts at the first size that has every element which her entries or laws name. If that's above one, its answer, of whatever kind, ends by saying what names the greatest of them: her entries, or else a law to obey or break, or else one that she watches. What the search chose doesn't count.
- If a size runs out of steps or is declined, `m` goes on to the next, and its answer names that size. It still shows a table that it finds, but doesn't call it the smallest, and never says that there's none.
- A table from `m` is a step to undo even if it's the one that she had, so `u` after it never takes back an earlier edit. `f` or `m` replaces a search that's under way.
- A new name is refused at the start, with exit code 1, if no file could be made there: its folder is missing or may not be written, or it's a link into such a folder. A full disk is only reported at a save, and so is a file that exists but may not be written.
- Any changed byte makes a save ask first, even a line ending, and so does another editor's save since the file was opened. So does a file with no checksum, as older versions wrote. A file is opened only if its first line is one that this program can read. A save during a long check says that the law hasn't been fully checked.
- `q` reads the file as it is then. A row or a verdict counts as there if its words and signs still are, in order and outside comments, whatever has been added among them and whatever stands for the dot. So one that she has reworded or taken out is an unsaved change, and so is a file that has gone or can't be read.
- Ctrl-C or a signal leaves the file alone, and prints what a save would have written, if there are unsaved changes.
