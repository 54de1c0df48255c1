# Exact golden strut sculptures

A ball-and-strut construction toy for the terminal. Every coordinate is an integer plus an integer
multiple of phi, so it can tell a true joint from a near miss. It checks that every loop closes,
shows the exact gap when one doesn't, and finds the fewest struts that bridge two balls.

    stet build
    tmp/main

Type `help` for the commands, `kit` for the struts, or try `sample hyperdodecahedron` and `view r1`.

## A first sculpture

    > ball 0 0 0 as hub
    Ball hub is at (0, 0, 0).
    > strut hub r2+1 b1+1 y1-1 as tip
    r2+1 from hub to 2 ends in a new ball at (0, phi, 1+phi).
    b1+1 from 2 to 3 ends in a new ball at (2, phi, 1+phi).
    y1-1 from 3 to tip ends in a new ball at (1, -1+phi, phi).
    > strut tip r1-1 to hub
    r1-1 from tip to hub misses by (-1, 2-phi, 0), about 1.07.
    > check
    4 balls and 4 struts in 1 part, with 1 independent loop.
    OPEN: 1 strut misses its ball.
      r1-1 from tip to hub misses by (-1, 2-phi, 0), about 1.07
        in the loop of 4 struts through hub 2 3 tip
    > undo
    Undone, leaving 4 balls and 3 struts.
    > bridge tip hub
    From tip to hub is (-1, 1-phi, -phi), about 2.00.
    The shortest bridge has 1 strut:
      strut tip b1-12 to hub
    > join tip hub
    b1-12 from tip to hub lands exactly.
    > repeat around r1
    Repeated, making 12 balls and 16 struts.
    > check
    12 balls and 16 struts in 1 part, with 5 independent loops.
    CLOSED: every strut lands exactly, so every loop closes.
    > save petals
    Saved 12 balls and 16 struts in petals.struts.
    > draw petals r1
    Drew 12 balls and 16 struts in petals.svg.

`quit` or Ctrl-D leaves, without saving. Ctrl-C drops the half-typed line and gives a fresh prompt.
It doesn't stop a command, which runs to its end. To force the program to end, press Ctrl-\ or use
`kill`, which loses whatever isn't saved.

Commands can also come from a file or a pipe. The samples are such scripts. A script exits with 1 if
its last `check` found a gap, and stops with 2 at a mistake. Ctrl-C ends it. A `#` begins a comment at
the start of a line or after white space. Anywhere else it's part of its word, as in `save tower#2`.

    tmp/main samples/spire.txt
    printf 'sample pentagram\ncheck\nview r1\n' | tmp/main

`view` labels the balls of a sculpture that has up to 24, and shows an `X` at the tip of each strut
that misses. A label is shown whole or not at all, and the nearer ball's comes first. Any that there's
no room for are listed under the picture, as in `Not labeled: hub 9`.

## Moving a ball

`move BALL X Y Z` puts a ball somewhere else, with its number, its name and its struts. It's refused
if another ball is exactly there.

    > sample spire
    Starting from 15 balls and 29 struts.
    > move peak 1+2phi 2+3phi 0
    Moved peak to (1+2phi, 2+3phi, 0). Struts that land: 5 of 6.

Struts are rigid, so each keeps its kind and its direction. One that landed stays behind in its other
ball, and now misses the moved one. One that missed still starts from the same ball and is meant for
the same ball, and may now land. Two that become the very same strut count once. The reply counts the
struts that start from the ball or are meant for it.

## Bridges and routes

`bridge` and `join` find the fewest struts between two balls, whatever is in the way. They reach
far, but may double back, cross other struts or call for ones that you don't own. For something
that you can really build, use `route`, which suggests a chain, and `connect`, which builds it.

    route BALL BALL [LIMIT] [using KIND...]
    connect BALL BALL [LIMIT] [using KIND...]

A route has up to 6 struts, or fewer if you give a LIMIT. They're all new, and they add no warning to
`check all`. It may pass through balls that are there, and struts that miss are never in its way.
`using` keeps it to the kinds that you list, from `blue1` to `red4`, and a color alone means all four
sizes. `tally` counts a sculpture's struts by kind, so that you know what to lay out on the table.

    > ball 0 0 0 as a
    Ball a is at (0, 0, 0).
    > ball -2+2phi 0 0 as b
    Ball b is at (-2+2phi, 0, 0).
    > route a b
    From a to b is (-2+2phi, 0, 0), about 1.24.
    The shortest route has 2 struts:
      strut a b1+8 b1+11 to b
    > connect a b using yellow red
    y1+7 from a to 3 ends in a new ball at (-1+phi, 0, phi).
    y1+8 from 3 to b lands exactly.
    > tally
    3 balls and 2 struts.
      yellow1 2

Of the routes with the fewest struts, the one with the smallest sum of sizes is taken. Any that still
tie are compared a strut at a time from the first ball: the smaller size wins, then blue before yellow
before red, then the lower axis, then + before -.

## The kit

| Color | Axes | Lengths of sizes 1 to 4 |
|-|-|-|
| blue | `b1` to `b15`, two-fold | 2.000, 3.236, 5.236, 8.472 |
| yellow | `y1` to `y10`, three-fold | 1.732, 2.803, 4.535, 7.337 |
| red | `r1` to `r6`, five-fold | 1.902, 3.078, 4.980, 8.057 |

`r2+3` is the red strut of size 2 along the axis `r3`, and `r2-3` points the other way. Each integer
in a coordinate can be up to ±10^12. A bridge search goes to 12 struts, or up to 16 if you ask. At
the edge of space, `bridge` may suggest a chain that `join` refuses as an overflow.

A sculpture can have up to 10,000,000 balls and struts in all, including struts that miss. A command
that would add one and leave more than that is refused, and copies that coincide count once. A larger
file that was saved earlier still loads, and works with any command that adds nothing.

`check` also warns about struts that cross or run through a ball, and about balls that are less
than 0.5 apart. A sculpture with warnings can still be closed. `check` counts the gaps and each kind
of warning, and shows five of each. `check all` lists them all, except that a kind of warning with
more than 1,000,000 findings is too many to list, and gets just its count and those five.

## How fast it is

These are whole scripts on four cores. Those that build a sculpture also check it ten times with
edits in between, and then save, load and view it.

| Script | Time | Memory |
|-|-|-|
| The hyperdodecahedron repeated 12 by 12 times, making 105,000 struts | 0.04 s | 13 MB |
| The same, 40 by 40 times, making a million | 0.15 to 0.18 s | 42 to 50 MB |
| 100,000 struts of all kinds, placed a line at a time | 0.1 s | 28 MB |
| 260 bridges, of which 10 are searched to the limit of 16 | 0.01 s | 3 MB |

`python3 bench/loads.py FOLDER` writes those scripts, after `stet build`. A check looks only at what
has changed since the last one, unless that's more than 200 balls and struts. `check all` makes
its lists afresh, and holds them in memory until they're printed. Ten million gaps took 5 GB in all.

A row of the largest size is checked in a few seconds, whichever way it points: a rail with two million
crossbars takes under 2 s, or 6 s just after `load`. The slowest row found took 13 s after `load`.

A route, or finding that there's none, takes up to about 0.15 s in the samples and among 100,000
struts. The slowest case found took 2 s, beside 100,000 struts that all but coincide.

A move takes under a millisecond among 100,000 struts. It looks through all the struts that miss, so
it takes about 0.1 s if there are three million of those.

## How sure it is

The proofs cover commands that finish. They don't rule out a crash, a hang or running out of memory.
Reading a command, finding the balls that it names, printing its reply and a script's exit code are
only tested.

**Proved**
- A ball keeps exactly the coordinates that it was given, and one with an integer beyond ±10^12 is
  refused as an overflow. For the copies that `repeat along` makes, that refusal is only tested.
- No two balls share a point. Placing a ball gives an existing one just when its coordinates are
  exactly equal.
- Every strut has both of its balls, and lands exactly unless it's on record as missing. That and
  the rule above hold for every sculpture, including after a `move`, a `repeat`, an `undo` or any
  `load`.
- The check's verdict is CLOSED just when every strut lands, and then the struts around every loop
  add up to zero. Each gap that it finds is real and exact, and none is left out. The loop that it
  shows for a gap is only tested.
- Undo puts back the balls, numbers, names and struts from before the last change. A command that's
  refused changes none of those, and nor does it change what can be undone.
- A move puts its ball exactly at the point, and changes no other position, and no number or name.
  Every strut is kept as "Moving a ball" describes, and none is added. A move onto another ball is
  refused, and a move to where the ball already is changes nothing.
- A bridge lands exactly, has no more struts than LIMIT, and has the fewest of any. "No bridge within
  the limit" and "no bridge of any length" are always true.
- A route lands exactly, has no more struts than LIMIT, and uses only the kinds that were listed. Of
  the chains that have nothing in their way, it has the fewest struts and then the smallest sum of
  sizes, and "no route" means that there's none within LIMIT. Telling what's in the way is only
  tested, and so are keeping within ±10^12 and the order of struts that settles any further tie.
- A saved sculpture reloads unchanged. Given the text that `save` wrote, `load` accepts it and gives
  the same balls, numbers, names and struts, unless the file can't be read. That the disk keeps the
  text, and that the two commands mean the same file by a name, is only tested. So is loading a file
  that was edited by hand, though the JSON library is proved to read back what it writes.
- Rounding never changes whether two struts count as crossing, though `check` uses floats for speed.
  That it tries the right pairs of struts, at the right positions, is only tested.

The proofs take the directions and lengths of the kit's struts as given.

**Checked on every call**
- The integers in an exact calculation never wrap. The limit on coordinates leaves them ample room,
  which is tested in the corners of space.
- No command adds to a sculpture and leaves it above the largest size, apart from `load`, `sample`
  and `undo`, which bring back a whole one. It's proved that no other gets around this check. That
  its limit is 10,000,000, and that it counts the balls and struts rightly, is only tested.
- Each coordinate that `save` writes is within the limit, which the proof of reloading relies on.

**Only tested**
- That `repeat` makes the right copies, `remove` takes no more than it should, and `join` builds the
  bridge that was found. So are the counts of balls, struts, parts and loops.
- That a route's struts are new and add no warning, and that nothing else counts as in its way. That's
  compared with building each chain and counting the warnings, and the whole search with one that
  lists every chain.
- The counts in a move's reply, and that a move to the same place is no step to undo.
- That a `repeat` says that nothing changed just when it added nothing, and is then no step to undo.
- That `connect` builds what `route` suggests, and the counts in a `tally`.
- That nothing is refused as too large if it would fit, and that a `repeat` is refused early.
- Which of the shortest bridges is chosen, against a search that lists every position up to 8 struts.
- That Ctrl-C keeps the sculpture, at the prompt and during a command, and that it ends a script.
- That `save` and `draw` replace no file but the one that was named.
- A save is all or nothing, under simulated crashes and power cuts, and a broken file is refused.
- That the time of a `repeat along`, and of the check after it, follows the size of what it makes,
  and that a long rail is checked quickly along every axis.
- The kit's geometry and the tables made from it, the symmetries, the samples and the pictures.
  That includes reading a view's labels back, to see that each is whole or else listed.
- The warnings. The full lists are compared with trying every pair. The quick counts, and what a check
  keeps from the last one, are compared with the full lists. That includes after balls have moved.
- That a kind of warning is listed at 1,000,000 findings and not at one more, and that gaps still are.

## The code

| Files in src/ | What they have |
|-|-|
| golden, space, kit, symmetry | Exact numbers and vectors, the struts, and the 120 symmetries |
| points, ball_index, sites | Where the balls are, and which one is at a point |
| sculpture, frame, rows, row_size, links, names | Balls and struts, and repeating them in rows |
| journal, snapshot | Undo, and what it means for two states to be the same |
| file_format, saved, writing, reading, loading, whole_file, storage | Files |
| inspection, closure, network | The check's report, its gaps, and its parts and loops |
| crossings, ranked_set, near_misses | The full lists of warnings |
| census, layout, planes, plane_count, crossing_test, line_count, crowding, spots | Counting the warnings quickly |
| tiling, tile_count | Counting them in rows of copies, from one copy or a few |
| survey, news, clashes, contacts | Keeping a check's findings up to date |
| bridge, search, hull, chains | The search from both ends |
| route, route_rules, obstacles, grid | The search for a route, and what's in its way |
| projection, sketch, drawing | Pictures, in the terminal and as SVG |
| main, command, session, report, buffer, words, samples | The commands |
