# Reviews

## 2027-01-09, after the key `m` was added (b031652)
**No bug found.**

### What I tried
All of it was in the built program, on a terminal.
- `m` on about 4,900 random sets of well-known laws, with and without entries, from every size. A separate checker confirmed each table that it showed, and tried every smaller table of up to three elements. Each time, one `u` gave the old table back, and `q` then quit without asking. About 15,000 more sets, mostly of laws in one variable, were only timed.
- `m` twice, from the list of laws, ending under an open dialog, and with Escape, an edit, `f`, a save or a quit while it ran. Also laws of six and seven variables, one nested 100 deep, and a small window.
- About 300 sessions of random keys, each saved and opened again. None panicked, and the screen, the LaTeX and the reopened table agreed.
- Files that were empty, cut short, doubled, inside another document, linked, deleted or changed while open, or open in two editors. Each was refused, saved or asked about as README.md says. I couldn't try a file that may not be written, and there's no TeX here.
- About 40 odd spellings of laws, such as `ab=ba or or=ro`. Each was read rightly or refused.

### Gaps for the owner to decide
README.md or NOTES.md allows each of these, but they could hurt a user.
1. **"The smallest" depends on which digits she used, and the status doesn't say so.** Obey `xy = yx` and break `(xy)z = x(yz)`. With the entry 0·0 = 0, `m` says that the smallest has 3 elements. With 7·7 = 7 instead, it says 8, though that's the same example with its elements renamed. She could put the 8 in a paper. Should the answer say when an entry or a law ruled out the smaller sizes, as it does for a watched law?
2. **A law that's only watched changes the answer** (the open question in NOTES.md). With those two laws and no entries, watch `4x = x`: `m` says 5, where 2 would do. Obey `x = y` and watch `2x = x`: it says "No table of up to 8 elements", though the table of one element obeys the law. A second sentence does say why.
3. **The search can take over half a minute to give up on a small, easy question.** In a table of 5, obey `(xx)(xx) = x` and `xx != x`, and press `f`. There's no table, since squaring would pair off five elements, and only the 3,125 diagonals matter. It ran out of steps after about 40 s, where NOTES.md says "some seconds". With the entry 4·4 = 0, `m` took as long, found a table of 6, and couldn't call it the smallest. The slowest `m` that I timed took 60 s.
4. **The smallest example may be one in which a law never applies.** Obey `if x != y then xy != yx`, and `m` gives the table of one element. That's right, but only the law's reasons and the file say that its conditions are never met.
5. **One huge law to obey holds up every verdict.** In a table of 8, with a law of ten variables to obey, even `xy = yx` still showed "checking…" after 20 s.
6. **Closing the terminal loses unsaved work.** No file is left to recover it from.
