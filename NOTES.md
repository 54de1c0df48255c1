# Notes

## Open questions about the spec
- **What is a loop that doesn't close, when every ball has exact coordinates?** Here a builder may
  say which ball a strut is meant to end in. Balls never move, so a strut that misses that ball is
  kept, and the gap is blamed on it. That holds even if no loop runs through it yet, or if two gaps
  in one loop would cancel.
- **Must a bridge avoid what's already built?** Here it needn't. It's the fewest kit struts between
  two positions, and the check warns afterward if it crosses something.

## Rules that must always hold
1. Two balls are one ball when their coordinates are exactly equal, and never otherwise.
2. A coordinate that's too large is reported. It never wraps or gets rounded.
3. The check passes only if every loop closes, and each gap that it shows is exact.
4. A suggested bridge lands exactly on its ball.
5. No bridge has fewer struts than the one suggested, and "none" means none within the limit.
6. A saved sculpture reloads unchanged.
7. Undo puts back exactly what was there, and a command that's refused changes nothing.
