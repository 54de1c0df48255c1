# Reviews

## 2027-01-07, at cfbfe44

### Bugs

**1. `check all` can run out of memory, which ends the program and loses unsaved work.**

    sample pentagram
    repeat along b1+1 9
    repeat along b2+1 9
    repeat along b1+5 9
    repeat along b2+5 9
    check
    check all
    save after

That's a flat pattern of 15,800 balls and 100,000 struts, the size that SPEC.md names. `check` takes
under a second, counts 48,190,686 crossings, and says "and 48190681 more, which `check all` lists".

- **The right answer** is the list, or a refusal, with the sculpture still there to save. The
  sculpture is about 1% of the largest size, and the program itself suggests the command. NOTES.md
  allows running out of memory only for the undo history and removed balls' numbers, and the owner's
  ticket "A slip of the keys mustn't cost a builder their work" called the same ending a fault.
- **What it did.** `check all` took 9 GB. With 24 GB to use, it finished in 17 s. Held to 8 GB by
  `ulimit -d`, it printed none of the list and ended after 4 s with "stopped: Memory" and exit code
  102, so nothing was saved. At the prompt it ended the session too. With 12 in place of each 9
  (285,610 struts and 242,603,290 crossings) and no limit, it passed 12 GB in 3 s, and I stopped it.
  At the same rate for each crossing, that one needs about 45 GB.

### For the owner to decide

These aren't bugs, but each could cost a builder something.
- **Should a new name be refused where the ball has one?** After `sample spire`, `ball 0 0 0 as other`
  takes away the name `hub`. The reply is "Ball other is already at (0, 0, 0).", with no word of the
  old name. NOTES.md allows it, and `undo` puts it back.
- **Should the undo history have a limit?** It grows until memory ends the program, as NOTES.md says.
  Each `load` of a sculpture with 6 million struts kept another 64 MB.
- **Should a script of many moves be quicker?** Moving each of 38,874 balls so that all 104,780 struts
  miss took 15 s. README.md says that a move slows down as more struts miss.
- **Should `draw` use less memory?** It took 3.3 GB for 6 million struts, where `save` took 0.2 GB.

### What I tried, and found right
- 1,500 random sessions at the prompt, against a separate model in exact integers. They mixed moves,
  repeats, removals, routes, undos, saves and checks, near the origin and at the edge of space. I
  compared balls, struts, parts, loops and warnings.
- 400 crowded sculptures of up to 130,000 struts, made by random repeats. The check after some edits
  matched the one after reloading, and no check or route took over 2.5 s.
- 13,000 routes of up to 3 struts against a search of every chain, including ties. 100,000 more of up
  to 6, some with nearly every hole taken, took 0.3 s at most. 550,000 bridge searches took 0.02 s at
  most, and each bridge landed.
- 12,000 files that were cut short, altered, reordered or had a record twice. Each was refused, or
  loaded as just what it said.
- Odd file names, links, folders, a byte-order mark, CR LF, a line of 4 million struts, piping the
  program into itself, and a sculpture of the largest size.
