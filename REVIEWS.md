# Reviews

## 2027-01-09, after the key `m` was added (b031652)
**No bug found.**

### What I tried
All of it was in the built program, on a terminal.
- `m` on about 4,900 random sets of well-known laws, with and without entries, from every size. A separate checker confirmed each table that it showed, and tried every smaller table of up to three elements. Each time, one `u` gave the old table back, and `q` then quit without asking. About 15,000 more sets, mostly of laws in one variable, were only timed.
- `m` twice, from the list of laws, ending under an open dialog, and with Escape, an edit, `f`, a save or a quit while it ran. Also laws of six and seven variables, one nested 100 deep, and a small window.
- About 300 sessions of random keys, each saved and opened again. None panicked, and the screen, the LaTeX and the reopened table agreed.
- Files that were empty, cut short, doubled, inside another document, linked, deleted or changed while open, or open in two editors. Each was refused, saved or asked about as README.md says. I couldn't try a file that may not be written, and there's no TeX here.
- About 40 odd spellings of laws, such as `ab=ba or or=ro`. Each was read rightly or refused.

### Gaps for the owner to decide
README.md or NOTES.md allows each of these, but they could hurt a user.
1. **"The smallest" depends on which digits she used, and the status doesn't say so.** Obey `xy = yx` and break `(xy)z = x(yz)`. With the entry 0·0 = 0, `m` says that the smallest has 3 elements. With 7·7 = 7 instead, it says 8, though that's the same example with its elements renamed. She could put the 8 in a paper. Should the answer say when an entry or a law ruled out the smaller sizes, as it does for a watched law?
2. **A law that's only watched changes the answer** (the open question in NOTES.md). With those two laws and no entries, watch `4x = x`: `m` says 5, where 2 would do. Obey `x = y` and watch `2x = x`: it says "No table of up to 8 elements", though the table of one element obeys the law. A second sentence does say why.
3. **The search can take over half a minute to give up on a small, easy question.** In a table of 5, obey `(xx)(xx) = x` and `xx != x`, and press `f`. There's no table, since squaring would pair off five elements, and only the 3,125 diagonals matter. It ran out of steps after about 40 s, where NOTES.md says "some seconds". With the entry 4·4 = 0, `m` took as long, found a table of 6, and couldn't call it the smallest. The slowest `m` that I timed took 60 s.
4. **The smallest example may be one in which a law never applies.** Obey `if x != y then xy != yx`, and `m` gives the table of one element. That's right, but only the law's reasons and the file say that its conditions are never met.
5. **One huge law to obey holds up every verdict.** In a table of 8, with a law of ten variables to obey, even `xy = yx` still showed "checking…" after 20 s.
6. **Closing the terminal loses unsaved work.** No file is left to recover it from.

## 2027-01-09, a second look at the same code (557ba9b)
**Two bugs found.**

### Bugs
1. **A file that was saved during a check stays out of date, and she's never told.**
   - *Input.* In a new file, press `+` five times. Obey `((ab)(cd))((fg)(hi)) = ((ac)(bd))((fh)(gi))`, and then `xy = x`. Press `q` and `y` at once, while it says "Going through the substitutions…". Open the file again, wait about 7 s for "Finished.", and press `q`.
   - *Right answer.* The second `q` asks whether to save, as it does when she waits in the first session. NOTES.md says that an entry or a verdict that comes after such a save "counts as an unsaved change", and README.md that "a file counts as saved only while it's up to date".
   - *What it did.* The screen had 64 forced entries and "holds" twice, and `q` quit without asking. The file, which goes into her paper, still had a blank table, and "has not been fully checked" for both laws. The first `q` and `y` gave no warning either, though `s` at that moment does.
   - It takes a law whose check lasts some seconds. With the quadrangle criterion, `if ab = cd and af = cg and hb = id then hf = ig`, as the first law, the file had the table but neither verdict.
2. **The search takes minutes to give up on one or two short laws.** NOTES.md says that its steps "take some seconds". This is gap 3 above, but far longer, and it also happens when there's an easy table. Both were timed with nothing else running.
   - *Input.* In a new table, obey `0(x*0) = x` and `x*1 = xx`, and press `m`.
   - *Right answer.* "No table of up to 8 elements…", or at least an end within seconds for each size. The first law puts every element in row 0, and the second makes 0·1 = 0·0.
   - *What it did.* After 4 min 23 s it said "The search ran out of steps at sizes 5, 6, 7, 8."
   - *Input.* In a table of 8, obey only `0(x*0) = x`, and press `f`.
   - *Right answer.* A table. Any with 0 as its identity will do, and with `0x = x` and `x*0 = x` added, `f` finds one in 0.1 s.
   - *What it did.* It ran out of steps after 53 s, and said to try again. The second try ran out after 63 s. `0(xx) = x` alone and `(xx)*0 = x` alone also ran out after about a minute, though `xy = y` obeys the one and `xy = x` the other.

### What I tried
All of it was in the built program, on a terminal, and only the above went wrong.
- Saving, quitting and opening again in the middle of a check.
- About 51,000 random sheets of 3 to 8 elements, many with laws that name elements, with `f` on each that wasn't stuck. 114 searches took over 3 s, and I followed a few of those laws to the end. No table that it found was "Stuck".
- About 3,900 random sheets of 2 to 8 elements, with laws of every form. A separate model agreed with each saved verdict and the elements of each first failure, and found no forced entry missing in up to ten empty cells of each. Each file, opened and saved again, was the same byte for byte.
- Quasigroup laws of six and eight variables, to obey and to break. A list of 301 laws, and a law of 3,000 alternatives.
- Pasting into the table and the prompt: several lines, control characters, LaTeX, emoji and 5,000 brackets.
- Ctrl-C in the table, the prompt and the question about quitting, and four signals during a search. Each printed the unsaved work.
- A name of 255 bytes, a folder, a missing folder, a dangling link, a hard link, CRLF line endings, and a write that fails partway, which left the old file whole.

I didn't try TeX, or a file that may not be written, for the same reasons as before.

### Gaps for the owner to decide
1. **The search declines the quadrangle criterion from five elements up.** That law, given under bug 1, is the usual test of whether a quasigroup is a group in disguise. With cancellation and it to obey, and another law to break, `f` says at once that there are too many substitutions. NOTES.md allows that, but its example is a table of eight.
2. **There's no way to save under another name.** If the file's folder doesn't exist, she learns it only at the first save. She then has to make the folder from another terminal, or press Ctrl-C and copy what's printed.
3. **`q`, `y` and `y` doesn't quit.** If saving on the way out asks whether to overwrite, a yes saves and leaves the editor open. Nothing is lost.
