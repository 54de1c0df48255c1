# Notes

## Open questions about the spec
None.

## Rules that must always hold
1. Two balls are one ball when their coordinates are exactly equal, and never otherwise.
2. A coordinate that's too large is reported. It never wraps or gets rounded.
3. The check passes only if every loop closes, and each gap that it shows is exact.
4. A suggested bridge lands exactly on its ball.
5. No bridge has fewer struts than the one suggested, and "none" means none within the limit.
6. A saved sculpture reloads unchanged.
7. Undo puts back exactly what was there, and a command that's refused changes nothing.
8. No command adds to a sculpture and leaves it above the largest size, and none is refused as too
   large if its result would fit.
9. `save` and `draw` replace no file but the one that was named.
10. A route lands exactly, uses only the kinds that were asked for, and adds no warning to
    `check all` when it's built.
11. No route has fewer struts than the one given, and "no route" means none within the limit.
12. `connect` builds just what `route` suggests.
13. A move changes the position of just that ball, which keeps its number, its name and its struts.
    Each strut keeps its kind and its direction.
14. After a move, `check` gives the gaps and the warnings for where the balls now are.
15. Neither `check all` nor Ctrl-C at the prompt costs the builder the sculpture.
16. Every label in a view is the whole label of a ball that's there.
17. The time of a check on a row of copies follows its length, whichever way it points.

## Other rules
- Balls are numbered as they're placed, and a removed ball's number isn't used again. A ball has at
  most one name, so a new one replaces the old. Copies made by `repeat` have no names.
- A chain's struts end in whatever balls are exactly at their tips. The ball after `to` has to exist
  before the chain is built.
- Only `move` moves a ball, so a strut that misses its ball is kept, and the gap is blamed on it. It
  makes the verdict OPEN, whether or not a loop runs through it, and even if two gaps would cancel.
- A strut that misses lands only in the ball that it's meant for. Moving another ball to its tip
  changes nothing about it, and its tip may be beyond the limit on coordinates.
- A move onto another ball is refused, and the reply names the ball that's there.
- Moving a ball to where it already is gives the usual reply, and is no step to undo.
- Removing a ball removes its struts.
- A ball may be placed where no struts could lead from the center, such as (1, 0, 0) from the
  origin. A `repeat` that would give it a coordinate with a half is refused.
- `repeat` copies the whole sculpture, gaps included, about the origin unless a ball is named.
- A `repeat` that adds no ball and no strut, even to an empty sculpture, replies that nothing changed.
  It's no mistake, and no step to undo.
- A `repeat along` that's too large is refused within seconds, whatever its count, and as an overflow
  if it's one too. No refusal takes much more memory than a sculpture of the largest size.
- `undo` isn't held to the largest size, so it can put back what was cut from a larger file.
- The largest size doesn't count the undo history or removed balls' numbers. Running out of memory
  for those ends the program, and so does going past about two billion numbers.
- `bridge` and `join` give the fewest struts between two positions, whatever is in the way.
- The same two balls always get the same bridge, whatever the limit, as long as it's within it.
- `join` reuses any balls and struts that lie on its bridge. If the bridge would pass outside the
  limit on coordinates, that's an overflow, and no other is tried. `bridge` still suggests it.
- A route may pass through a ball that's there even if that ball has a warning, such as a strut that
  runs through it. So a route's strut may lie along an old one, between two such balls.
- `route` says "no bridge of any length" only where `bridge` does. If just the listed kinds can never
  add up to the offset, it says that there's no route within the limit.
- A kind is written just as `tally` prints it, in lower case. LIMIT comes before `using`.
- If a route would make the sculpture too large, `connect` is refused, and no other is tried. `route`
  still suggests it.
- `tally` counts a strut that misses as the kind that it is, whatever the distance between its balls.
- `check` and `check all` trace the loops of only the first five gaps.
- The warnings treat a strut as a line, and leave out any strut that misses its ball.
- Up to 24 balls, `view` shows every `X`, and then labels the balls from the nearest to the farthest,
  by their exact depths, with the higher number first in a tie. It leaves out a label that's wider than
  the screen, or would cover or touch an `X` or another label in its row.
- The `Not labeled:` line is in order of ball number. It's one line however long it is, and the picture
  isn't made smaller for it.
- Past 150 balls, `view` shows an `o` only for those that no strut starts from or lands in, which
  includes any that's only aimed at. It goes over struts and under an `X`. `draw` shows every ball.
- `load`, `sample` and `clear` can be undone. The undo history isn't saved.
- `save` and `draw` replace a file without asking, and `quit` doesn't save. Files have to be in or
  below the working folder, and their names can't go through `..`. A link isn't saved over.
- `save` and `draw` refuse a name that isn't UTF-8, or that has U+FFFD, which stands for such bytes.
