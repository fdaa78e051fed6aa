# Notes

## Rules that must always hold
They hold for a law of any form.

1. A table is said to obey a law only after every substitution has been checked. I'm told that a law's conditions are never met only if every substitution makes one of them false.
2. All that I read about a failure or a reason, on the screen or in the file, is true of the table beside it and of the law that I typed. So each reported failure names elements that make all of the law's conditions true and all of its alternatives false. An empty cell never counts either way.
3. An entry is filled in for me only if my laws and entries leave no other choice, and its reasons lead back to those entries. What a search chose counts as entries. When I erase one, every deduction that no longer has support goes with it, even while my entries and laws have no solution.
4. A table is called finished only if it's full and meets every goal, and stuck only if it can't be finished as it stands.
5. A search, by `f` or `m`, never changes my entries, my laws or their goals, or a cell that those force, or its reasons. It says that no table exists only if none does, and never for running out of steps. It calls a size the smallest only if a table of that size has my entries and meets every goal, and no smaller one does. A table counts here only if it has each element that my laws name.
6. One undo takes back all that `m` did. If it finds nothing or is stopped, it changes nothing.
7. The saved file has the table and the verdicts that I saw, and opens again as I left it. I'm told that it's saved only while it has all that's on the screen, and `q` always asks when it has less.
8. Nothing that I wrote in the file by hand is lost without my yes.

## Other rules
**Typing a law**
- The letter e is refused, since it looks like an identity and would stand for every element. So is a digit straight after a factor, as in x2. Products nest at most 100 deep, and a law may name only elements that the table has.
- Where `if` or `or` is a whole factor, as in `if = fi` or `x = or`, it's a product of two letters. Any other stray use of `if`, `and`, `then` or `or` is refused, with the form of a law. Like `times`, they need no spaces around them.

**Entries**
- Shrinking the table drops the entries that mention the lost element, and is refused if a law names that element.
- An entry is filled in when every other value would break a law at once, in one substitution. One that takes a longer argument by cases is left to the search.
- An entry that breaks a law is accepted, even over a forced one, and the failure is shown. Deduction goes on from such entries, so a failure's reasons may pass through other forced cells.

**Verdicts and reasons**
- A law may have any number of variables. Until its substitutions have been gone through it shows "checking…", and keys still work. No law gets a verdict until the laws to obey have been gone through for forced entries, and the table isn't called finished until every check has ended, even of a law that has already failed.
- All of a law's failures are counted, and the first 100 can be shown. The file names the first.
- A law whose conditions are never met counts toward "Finished", and the search doesn't avoid such a table.
- A law of several statements is put in quotes inside a sentence. Unless a law is a plain equation, each line of its working names its statement, and a cell that it forces is explained by ruling out each other value.

**Searching**
- Erasing any entry, or resizing, also drops all that a search chose. Typing over one of its choices makes that cell her entry.
- The line about the search's choices comes whenever she's "Stuck" with any of them in the table, whether or not searching again will help. The law is then wrapped, over at most six rows.
- Each search goes in a new order, so asking again can give another table. An edit stops a search, and `f` or `m` replaces it.
- A search has a fixed number of steps, and no clock. `m` has as many for each size as `f` has.
- On extra steps, it also tries an order that keeps to the cells which the laws are about, the laws to obey by themselves, and each law to break by itself. So a law to break that would get "No table" within a second or two alone gets it wherever it is in the list. It can still run out of steps on one that takes longer alone, or on laws that can each be broken but not together.
- It declines laws to obey that have too many substitutions to keep in memory, such as one with seven variables in a table of eight. Her entries don't count toward that.
- If `m` starts above one element, its answer, of whatever kind, ends by saying what names the greatest element: her entries, or else a law to obey or break, or else one that she watches.
- A table from `m` is a step to undo even if it's the one that she had, so `u` after it never takes back an earlier edit.

**The file**
- A new name is refused at the start, with exit code 1, if no file could be made there: its folder is missing or may not be written, or it's a link into such a folder. A full disk is only reported at a save, and so is a file that exists but may not be written.
- A file is opened only if its first line is one that this program can read.
- Any changed byte makes a save ask first, even a line ending, and so does another editor's save since the file was opened. So does a file with no checksum, as older versions wrote.
- A save during a long check says in the file that the law hasn't been fully checked.
- `q` reads the file as it is then. A row or a verdict counts as there if its words and signs still are, in order and outside comments, whatever has been added among them and whatever stands for the dot. So `q` asks about one that she has reworded or taken out, and about a file that has gone or can't be read.
- Ctrl-C or a signal leaves the file alone, and prints what a save would have written, if there are unsaved changes.
