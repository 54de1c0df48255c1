# Exact golden strut sculptures

This is a ball-and-strut construction toy for the terminal, for people who build models with
five-fold symmetry. In such a model, a near miss can look just like a true joint. The program tells
them apart by keeping every coordinate exactly, as an integer plus an integer multiple of the golden
ratio, phi. It checks that every loop of struts closes, shows the exact gap when one doesn't, and
finds the fewest struts that bridge two balls.

## Checking a sculpture

You place a ball by its three coordinates, each written like `3`, `-phi` or `1+2phi`. You then build
chains of struts from it. A strut is written as its color, size, direction and axis. So `r2+1` is the
red strut of size 2 along the axis `r1`, and `r2-1` points the other way.

Build the program, and give it a square that has one blue side too long.

    stet build
    tmp/main <<'END'
    ball 0 0 0 as corner
    strut corner b2+1 b1+2 b1-1 b1-2 to corner
    check
    END

It says where each strut ends, and the check shows by how much the last one misses.

    Ball corner is at (0, 0, 0).
    b2+1 from corner to 2 ends in a new ball at (2phi, 0, 0).
    b1+2 from 2 to 3 ends in a new ball at (2phi, 2, 0).
    b1-1 from 3 to 4 ends in a new ball at (-2+2phi, 2, 0).
    b1-2 from 4 to corner misses by (2-2phi, 0, 0), about 1.24.
    4 balls and 4 struts in 1 part, with 1 independent loop.
    OPEN: 1 strut misses its ball.
      b1-2 from 4 to corner misses by (2-2phi, 0, 0), about 1.24
        in the loop of 4 struts through corner 2 3 4

With `b1+1` in place of `b2+1`, the verdict is CLOSED.

## The kit

Struts lie along the axes of an icosahedron's symmetry, and each size is phi times as long as the one
before. The command `kit` shows which way each axis points.

| Color | Axes | Lengths of sizes 1 to 4 |
|-|-|-|
| blue | `b1` to `b15`, two-fold | 2.000, 3.236, 5.236, 8.472 |
| yellow | `y1` to `y10`, three-fold | 1.732, 2.803, 4.535, 7.337 |
| red | `r1` to `r6`, five-fold | 1.902, 3.078, 4.980, 8.057 |

## Building at the prompt

Run `tmp/main` by itself to type commands one at a time. `help` lists them all. To see a finished
sculpture, try `sample hyperdodecahedron` and then `view r1`.

A command picks a ball by its number, or by a name that you gave it with `as`. This session finds a
gap, mends it, and repeats the result five times around an axis.

    > ball 0 0 0 as hub
    Ball hub is at (0, 0, 0).
    > strut hub r2+1 b1+1 y1-1 as tip
    r2+1 from hub to 2 ends in a new ball at (0, phi, 1+phi).
    b1+1 from 2 to 3 ends in a new ball at (2, phi, 1+phi).
    y1-1 from 3 to tip ends in a new ball at (1, -1+phi, phi).
    > strut tip r1-1 to hub
    r1-1 from tip to hub misses by (-1, 2-phi, 0), about 1.07.
    > check
    4 balls and 4 struts in 1 part, with 1 independent loop.
    OPEN: 1 strut misses its ball.
      r1-1 from tip to hub misses by (-1, 2-phi, 0), about 1.07
        in the loop of 4 struts through hub 2 3 tip
    > undo
    Undone, leaving 4 balls and 3 struts.
    > bridge tip hub
    From tip to hub is (-1, 1-phi, -phi), about 2.00.
    The shortest bridge has 1 strut:
      strut tip b1-12 to hub
    > join tip hub
    b1-12 from tip to hub lands exactly.
    > repeat around r1
    Repeated, making 12 balls and 16 struts.
    > check
    12 balls and 16 struts in 1 part, with 5 independent loops.
    CLOSED: every strut lands exactly, so every loop closes.
    > save petals
    Saved 12 balls and 16 struts in petals.struts.
    > draw petals r1
    Drew 12 balls and 16 struts in petals.svg.

`quit` or Ctrl-D leaves, without saving. Ctrl-C drops the half-typed line and gives a fresh prompt.
It doesn't stop a command, which runs to its end. To force the program to end, press Ctrl-\ or use
`kill`, which loses whatever isn't saved.

## Warnings

`check` also warns about struts that cross or run through a ball, and about balls that are less
than 0.5 apart. A sculpture with warnings can still be closed. `check` counts the gaps and each kind
of warning, and shows five of each. `check all` lists them all, except that a kind of warning with
more than 1,000,000 findings is too many to list, and gets just its count and those five.

## Bridges and routes

`bridge` suggests the fewest struts between two balls, whatever is in the way, and `join` builds them.
The search goes to 12 struts, or to a LIMIT of up to 16. A bridge reaches far, but may double back,
cross other struts or call for ones that you don't own. For something that you can really build, use
`route`, which suggests a chain, and `connect`, which builds it.

    bridge BALL BALL [LIMIT]
    join BALL BALL [LIMIT]
    route BALL BALL [LIMIT] [using KIND...]
    connect BALL BALL [LIMIT] [using KIND...]

A route has up to 6 struts, or fewer if you give a LIMIT. They're all new, and they add no warning to
`check all`. It may pass through balls that are there, and struts that miss are never in its way.
`using` keeps it to the kinds that you list, from `blue1` to `red4`, and a color alone means all four
sizes. `tally` counts a sculpture's struts by kind, so that you know what to lay out on the table.

    > ball 0 0 0 as a
    Ball a is at (0, 0, 0).
    > ball -2+2phi 0 0 as b
    Ball b is at (-2+2phi, 0, 0).
    > route a b
    From a to b is (-2+2phi, 0, 0), about 1.24.
    The shortest route has 2 struts:
      strut a b1+8 b1+11 to b
    > connect a b using yellow red
    y1+7 from a to 3 ends in a new ball at (-1+phi, 0, phi).
    y1+8 from 3 to b lands exactly.
    > tally
    3 balls and 2 struts.
      yellow1 2

Of the routes with the fewest struts, the one with the smallest sum of sizes is taken. Any that still
tie are compared a strut at a time from the first ball: the smaller size wins, then blue before yellow
before red, then the lower axis, then + before -.

## Moving a ball

`move BALL X Y Z` puts a ball somewhere else, with its number, its name and its struts. It's refused
if another ball is exactly there.

    > sample spire
    Starting from 15 balls and 29 struts.
    > move peak 1+2phi 2+3phi 0
    Moved peak to (1+2phi, 2+3phi, 0). Struts that land: 5 of 6.

Struts are rigid, so each keeps its kind and its direction. One that landed stays behind in its other
ball, and now misses the moved one. One that missed still starts from the same ball and is meant for
the same ball, and may now land. Two that become the very same strut count once. The reply counts the
struts that start from the ball or are meant for it.

## Pictures

`view` shows the sculpture in the terminal, and `draw` saves the same projection as an SVG file. Each
looks along an axis if you name one.

`view` labels the balls of a sculpture that has up to 24, and shows an `X` at the tip of each strut
that misses. A label is shown whole or not at all, and the nearer ball's comes first. Any that there's
no room for are listed under the picture, as in `Not labeled: hub 9`.

## Scripts

Commands can also come from a file or a pipe. The samples are such scripts. A script exits with 1 if
its last `check` found a gap, and stops with 2 at a mistake. Ctrl-C ends it. A `#` begins a comment at
the start of a line or after white space. Anywhere else it's part of its word, as in `save tower#2`.

    tmp/main samples/spire.txt
    printf 'sample pentagram\ncheck\nview r1\n' | tmp/main

## Limits

Each integer in a coordinate can be up to ±10^12. A command that would put a ball beyond that is
refused as an overflow.

A sculpture can have up to 10,000,000 balls and struts in all, including struts that miss. A command
that would add one and leave more than that is refused, and copies that coincide count once. A larger
file that was saved earlier still loads, and works with any command that adds nothing.

## How fast it is

These are whole scripts on four cores. Those that build a sculpture also check it ten times with
edits in between, and then save, load and view it.

| Script | Time | Memory |
|-|-|-|
| The hyperdodecahedron repeated 12 by 12 times, making 105,000 struts | 0.04 s | 13 MB |
| The same, 40 by 40 times, making a million | 0.15 to 0.18 s | 42 to 50 MB |
| 100,000 struts of all kinds, placed a line at a time | 0.1 s | 28 MB |
| 260 bridges, of which 10 are searched to the limit of 16 | 0.01 s | 3 MB |

`python3 bench/loads.py FOLDER` writes those scripts, after `stet build`. A check looks only at what
has changed since the last one, unless that's more than 200 balls and struts. `check all` makes
its lists afresh, and holds them in memory until they're printed. Ten million gaps took 5 GB in all.

A row of the largest size is checked in a few seconds, whichever way it points: a rail with two million
crossbars takes under 2 s, or 6 s just after `load`. The slowest row found took 13 s after `load`.

A route, or finding that there's none, takes up to about 0.15 s in the samples and among 100,000
struts. The slowest case found took 2 s, beside 100,000 struts that all but coincide.

A move takes under a millisecond among 100,000 struts. It looks through all the struts that miss, so
it takes about 0.1 s if there are three million of those.

## What's proved and what's tested

`stet prove` proves the rules in the first list for every input. `stet test --scripts` runs the tests,
one of which needs python3.

### Proved

The proofs cover commands that finish, so they don't rule out a crash, a hang or running out of memory.
They take the directions and lengths of the kit's struts as given.

- A ball keeps exactly the coordinates that it was given. Unless it's a copy that `repeat along` makes,
  one with an integer beyond ±10^12 is refused as an overflow.
- No two balls share a point. Placing a ball gives an existing one just when its coordinates are
  exactly equal.
- Every strut has both of its balls, and lands exactly unless it's on record as missing. That and
  the rule above hold for every sculpture, including after a `move`, a `repeat`, an `undo` or any
  `load`.
- The check's verdict is CLOSED just when every strut lands, and then the struts around every loop
  add up to zero. Each gap that it finds is real and exact, and none is left out.
- When `check` compares two struts in floats for speed, rounding never changes whether they cross.
- Undo puts back the balls, numbers, names and struts from before the last change. A command that's
  refused changes none of those, and nor does it change what can be undone.
- A move puts its ball exactly at the point, and changes no other position, and no number or name.
  Every strut is kept as "Moving a ball" describes, and none is added. A move onto another ball is
  refused, and a move to where the ball already is changes nothing.
- A bridge lands exactly, has no more struts than LIMIT, and has the fewest of any. "No bridge within
  the limit" and "no bridge of any length" are always true.
- A route lands exactly, has no more struts than LIMIT, and uses only the kinds that were listed. Of
  the chains that the program judges to have nothing in their way, it has the fewest struts and then
  the smallest sum of sizes. "No route" means that there's no such chain within LIMIT.
- A saved sculpture reloads unchanged. Given the text that `save` wrote, `load` accepts it and gives
  the same balls, numbers, names and struts, unless the file can't be read.

### Checked on every call

- The integers in an exact calculation never wrap.
- No command adds to a sculpture and leaves it above the largest size, apart from `load`, `sample`
  and `undo`, which bring back a whole one. It's proved that no other gets around this check.
- Each coordinate that `save` writes is within the limit, which the proof of reloading relies on.

### Only tested

Everything else is only tested, including these jobs that the proved rules depend on or lead to.

- **Commands.** The tests cover reading a command, finding the balls that it names, wording its reply,
  a script's exit code and Ctrl-C.
- **Edits.** They check that `repeat` makes the right copies, that `remove` takes no more than it
  should, and that a move or a repeat that changes nothing is no step to undo.
- **Counts.** They check the counts of balls, struts, parts and loops, those in a `tally` or in a move's
  reply, and the loop that's shown for a gap.
- **Warnings.** The full lists are compared with trying every pair. The quick counts, and what a check
  keeps from the last one, are compared with the full lists, which shows that they try the right pairs
  at the right positions. The limit of 1,000,000 findings is tried from both sides.
- **Bridges.** The choice among the shortest is compared with a search that lists every position up to
  8 struts. The tests also check that `join` builds the bridge that was found.
- **Routes.** Judging what's in the way is compared with building each chain and counting the warnings.
  The whole search is compared with one that lists every chain, which covers keeping within ±10^12 and
  the order that settles a tie. The tests also check that `connect` builds what `route` suggests.
- **Files.** The tests check that `save` and `load` mean the same file by a name, that `save` and `draw`
  replace no other, and that a save is all or nothing under simulated crashes and power cuts. They load
  files that were edited by hand, and check that a broken one is refused.
- **Limits.** They check that the largest size is 10,000,000 and is counted rightly, that nothing is
  refused if it would fit, and that a `repeat` is refused early. They also check that `repeat along`
  reports an overflow, and that calculations have room even in the corners of space.
- **Geometry and pictures.** They cover the kit and the tables made from it, the symmetries, the samples
  and the pictures, whose labels are read back to see that each is whole or else listed.
- **Speed.** They check that the time of a `repeat along`, and of the check after it, follows the size
  of what it makes, along every axis.

## The code

To follow a command, start at `Session.perform` in session.stet. The top of survey.stet explains the
code behind `check`, and the top of storage.stet explains the three readers of a saved file.

| Files in src/ | What they have |
|-|-|
| main, command, session, samples | Reading the commands, and carrying them out |
| replies, report, buffer, words | The wording of replies, and writing text quickly |
| golden, space, kit, symmetry | Exact numbers and vectors, the struts, and the 120 symmetries |
| points, ball_index, sites | Where the balls are, and which one is at a point |
| frame, links, rows, row_size | The balls and the struts that land, and repeating them in rows |
| sculpture, its parts in sculpture/, names | A whole sculpture, and listing, editing, moving, repeating and rewinding it |
| history, journal, snapshot | Undo by the command and by the edit, and what it means for two states to be the same |
| storage, file_format, writing | The names of files, their exact text, and saving |
| loading, whole_file, reading, saved | Loading |
| inspection, closure, network | The check's report, its gaps, and its parts and loops |
| survey, news, findings | What a check finds, and keeping it for the next |
| crossings, ranked_set, near_misses | The full lists of warnings |
| clashes, first_clashes, contacts, crowding, spots | Each warning's count and its first few, kept up to date through edits |
| census, layout, planes, plane_count, float_crossing, line_count | Counting crossings and struts through balls quickly, from scratch |
| tiling, tile_count | Counting the warnings in rows of copies, from one copy or a few |
| bridge, search, hull, chains | The search for a bridge, which goes from one end and is pruned by the kit's hull |
| route, route_rules, obstacles, grid | The search for a route, and what's in its way |
| projection, sketch, drawing | Pictures, in the terminal and as SVG |

A module's tests are in the .tests file of the same name. Those whose names end in _commands.tests run
whole sessions, by `run` in helpers.tests, and slow_bridge_search.tests is the search that bridges are
compared with. The scripts in test/ run the built program at its real sizes, and the shell scripts
share helpers.sh.
