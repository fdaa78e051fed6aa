# Notes

## Open questions
- The spec doesn't say how hard to look for what the laws force. An entry is filled in when every other value would break a law at once, in one substitution. An entry that takes a longer argument by cases is left to the search.
- It doesn't say what to typeset with. The file is LaTeX that needs no packages.
- Laws are plain equations in one operation, so cancellation and "there is an inverse" can't be written.

## Rules that must always hold
1. A table is said to obey a law only after every substitution has been checked.
2. Each reported failure names elements that really break the law, in the table that I see.
3. An entry is filled in for me only if my laws and entries leave no other choice, and its reasons lead back to those entries.
4. When I erase an entry, every deduction that no longer has support goes with it.
5. The search keeps my entries, and says that no table exists only if none does. Running out of steps is never reported as that.
6. The saved file has the table and the verdicts that I saw, and opens again as I left it.
