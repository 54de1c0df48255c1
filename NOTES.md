# Notes

## Open questions about the spec
None.

## Rules that must always hold
1. Two balls are one ball when their coordinates are exactly equal, and never otherwise.
2. A coordinate that's too large is reported. It never wraps or gets rounded.
3. The check passes only if every loop closes, and each gap that it shows is exact. Its gaps and its
   warnings are for where the balls now are, even after a move.
4. A bridge or a route lands exactly on its ball. None has fewer struts than the one that's given,
   and finding none means that there's none within the limit.
5. A route uses only the kinds that were asked for, and adds no warning to `check all` when it's
   built. `connect` builds just what `route` suggests.
6. A saved sculpture reloads unchanged.
7. Undo puts back exactly what was there, and a command that's refused changes nothing.
8. No command adds to a sculpture and leaves it above the largest size, and none is refused as too
   large if its result would fit.
9. `save` and `draw` replace no file but the one that was named.
10. A move changes the position of just that ball, which keeps its number, its name and its struts.
    Each strut keeps its kind and its direction.
11. Neither `check all` nor Ctrl-C at the prompt costs the builder the sculpture.
12. Every label in a view is the whole label of a ball that's there.
13. The time of a check on a row of copies follows its length, whichever way it points.

## Other rules

### Balls and struts
- Balls are numbered as they're placed. Removing one removes its struts, and its number isn't used
  again.
- A ball has at most one name, so a new one replaces the old.
- A chain's struts end in whatever balls are exactly at their tips. The ball after `to` has to exist
  before the chain is built.
- Only `move` moves a ball, so a strut that misses its ball is kept, and the gap is blamed on it. It
  lands only in the ball that it's meant for, so moving another to its tip changes nothing about it.
  Its tip may be beyond the limit on coordinates, and `tally` counts it as the kind that it is.
- The refusal of a move onto another ball names the ball that's there.

### Repeats
- `repeat` copies the whole sculpture, with its gaps but not its names, about the origin unless a
  ball is named.
- A ball may be placed where no struts could lead from the center, such as (1, 0, 0) from the
  origin. A `repeat` that would give it a coordinate with a half is refused.

### Undo
- An edit that changes nothing is no mistake, and no step to undo. A `move` to the same place, or a
  `name` that the ball has already, gets its usual reply. A `repeat` that adds no ball and no strut,
  even to an empty sculpture, replies that nothing changed.
- `load`, `sample` and `clear` can be undone. The undo history isn't saved.

### The largest size
- A `repeat along` that's too large is refused within seconds, whatever its count, and as an overflow
  if it's one too. No refusal takes much more memory than a sculpture of the largest size.
- `undo` isn't held to the largest size, so it can put back what was cut from a larger file.
- The largest size doesn't count the undo history or removed balls' numbers. Running out of memory
  for those ends the program, and so does going past about two billion numbers.

### Checks
- A strut that misses makes the verdict OPEN, whether or not a loop runs through it, and even if two
  gaps would cancel. `check` and `check all` trace the loops of only the first five gaps.
- The warnings treat a strut as a line, and leave out any strut that misses its ball.

### Bridges and routes
- If the chain that was found would make the sculpture too large, or a bridge would pass outside the
  limit on coordinates, `join` or `connect` is refused, and no other chain is tried. `bridge` or
  `route` still suggests it.
- "No bridge of any length" is the answer of both searches when no struts at all add up to the offset.
  If just the listed kinds never do, there's no route within the limit.
- The same two balls always get the same bridge, whatever the limit, as long as it's within it.
- `join` reuses any balls and struts that lie on its bridge.
- A route may pass through a ball that has a warning, such as a strut that runs through it. So a
  route's strut may lie along an old one, between two such balls.
- A kind is written just as `tally` prints it, in lower case.

### Pictures
- Up to 24 balls, `view` shows every `X`, and then labels the balls from the nearest to the farthest,
  by their exact depths, with the higher number first in a tie. It leaves out a label that's wider than
  the screen, or would cover or touch an `X` or another label in its row.
- The `Not labeled:` line is in order of ball number. It's one line however long it is, and the picture
  isn't made smaller for it.
- Past 150 balls, `view` shows an `o` only for those that no strut starts from or lands in, which
  includes any that's only aimed at. It goes over struts and under an `X`. `draw` shows every ball.

### Files
- `save` and `draw` replace a file without asking, but never a link. They refuse a name that isn't
  UTF-8, or that has U+FFFD, which stands for such bytes.
- A file has to be in or below the working folder, and its name can't go through `..`.
