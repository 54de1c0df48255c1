# Reviews

## 2027-01-07, at cfbfe44

### Bugs

**1. `check all` can run out of memory, which ends the program and loses unsaved work.**

    sample pentagram
    repeat along b1+1 9
    repeat along b2+1 9
    repeat along b1+5 9
    repeat along b2+5 9
    check
    check all
    save after

That's a flat pattern of 15,800 balls and 100,000 struts, the size that SPEC.md names. `check` takes
under a second, counts 48,190,686 crossings, and says "and 48190681 more, which `check all` lists".

- **The right answer** is the list, or a refusal, with the sculpture still there to save. The
  sculpture is about 1% of the largest size, and the program itself suggests the command. NOTES.md
  allows running out of memory only for the undo history and removed balls' numbers, and the owner's
  ticket "A slip of the keys mustn't cost a builder their work" called the same ending a fault.
- **What it did.** `check all` took 9 GB. With 24 GB to use, it finished in 17 s. Held to 8 GB by
  `ulimit -d`, it printed none of the list and ended after 4 s with "stopped: Memory" and exit code
  102, so nothing was saved. At the prompt it ended the session too. With 12 in place of each 9
  (285,610 struts and 242,603,290 crossings) and no limit, it passed 12 GB in 3 s, and I stopped it.
  At the same rate for each crossing, that one needs about 45 GB.

### For the owner to decide

These aren't bugs, but each could cost a builder something.
- **Should a new name be refused where the ball has one?** After `sample spire`, `ball 0 0 0 as other`
  takes away the name `hub`. The reply is "Ball other is already at (0, 0, 0).", with no word of the
  old name. NOTES.md allows it, and `undo` puts it back.
- **Should the undo history have a limit?** It grows until memory ends the program, as NOTES.md says.
  Each `load` of a sculpture with 6 million struts kept another 64 MB.
- **Should a script of many moves be quicker?** Moving each of 38,874 balls so that all 104,780 struts
  miss took 15 s. README.md says that a move slows down as more struts miss.
- **Should `draw` use less memory?** It took 3.3 GB for 6 million struts, where `save` took 0.2 GB.

### What I tried, and found right
- 1,500 random sessions at the prompt, against a separate model in exact integers. They mixed moves,
  repeats, removals, routes, undos, saves and checks, near the origin and at the edge of space. I
  compared balls, struts, parts, loops and warnings.
- 400 crowded sculptures of up to 130,000 struts, made by random repeats. The check after some edits
  matched the one after reloading, and no check or route took over 2.5 s.
- 13,000 routes of up to 3 struts against a search of every chain, including ties. 100,000 more of up
  to 6, some with nearly every hole taken, took 0.3 s at most. 550,000 bridge searches took 0.02 s at
  most, and each bridge landed.
- 12,000 files that were cut short, altered, reordered or had a record twice. Each was refused, or
  loaded as just what it said.
- Odd file names, links, folders, a byte-order mark, CR LF, a line of 4 million struts, piping the
  program into itself, and a sculpture of the largest size.

## 2027-01-07, at 6c3bb25

A second look at the same code, where the review above didn't go. Its bug still stands.

### Bugs

**1. `check` takes minutes on a long rail with crossbars, and seconds on the same rail turned.**

    ball 0 0 0
    strut 1 b1+1
    ball 1 -1 0
    strut 3 b1+2
    repeat along b1+1 1990000
    check
    remove 3
    check

That's a straight rail with one crossbar over each strut. It has 9,950,006 balls and struts, which is
within the largest size.

- **The right answer** is the report within seconds. The same rail along y has as many balls, struts
  and crossings, and each check of it takes 1.5 s or less. To make that one, swap `b1+1` and `b1+2`
  throughout, and put the second `ball` at `-1 1 0`. README.md says that the time of the check after a
  `repeat along` follows the size of what it makes, and that a check looks only at what has changed.
- **What it did.** The counts were right, but the first check took 150 s. After one ball was removed,
  the next took 143 s. Twice the length takes four times as long, so the 100,000 struts that SPEC.md
  names are still quick.

| Copies | Struts | First check | After `remove 3` |
|-|-|-|-|
| 50,000 | 100,002 | 0.2 s | 0.1 s |
| 250,000 | 500,002 | 2.3 s | 2.4 s |
| 500,000 | 1,000,002 | 8.7 s | 9.1 s |
| 1,000,000 | 2,000,002 | 32 s | 35 s |
| 1,990,000 | 3,980,002 | 150 s | 143 s |

### For the owner to decide

These aren't bugs, but each could cost a builder something.
- **Should Ctrl-C stop just the command?** It ends the session and loses unsaved work, both in a slow
  check like the one above and on a half-typed line. Neither README.md nor NOTES.md says so.
- **Should a `repeat` that adds nothing say so?** After `sample pentagram`, `repeat around r1` replies
  "Repeated, making 5 balls and 10 struts.", but is no step to undo. So `undo` takes back the change
  before it, here leaving 0 balls, and there's no redo. NOTES.md gives that rule only for `move`.
- **Should a route be allowed inside an old strut?** After `ball 0 0 0 as a`, `strut a b4+1`,
  `ball 2 0 0 as p` and `ball 4 0 0 as q`, `connect p q` lays `b1+1` wholly inside the long strut.
  NOTES.md allows it, and it adds no warning, but it can't really be built.

### What I tried, and found right
- 11,700 sculptures made by up to six `repeat along`s, many in one line or plane, spread far apart, or
  with integers near 2^15, 2^16, 2^18 or the limit. Their balls and struts matched a separate exact
  model, and `check` agreed with `check all`. Each one's SVG had every ball and as many lines as
  struts, and a sample of its distances matched the projection.
- Two programs saving to one file while a third loaded it 1,500 times. Every load succeeded, with the
  totals of one of the two. A save that was interrupted, killed or stopped by a limit on file size left
  the old file whole. The hidden file that a killed one left was gone after the next save.
- Saving over a hard link, a private file and a named pipe. Files of about 400 MB that were cut short
  or had a blank line added were refused or loaded in under 3 s.
- The times of 24,000 routes among crowded struts, with each end walled in up to three balls deep. No
  pair of them took over 1.1 s.
- `check`, `view`, `list`, `save`, `load` and `undo` with 3.3 million struts that miss. `view` in
  terminals from 0 by 0 to 2,000 by 1,000, with a 300-letter name. Balls named `to`, `as` and `about`,
  control characters in commands, and integers at the ends of 64 bits.
