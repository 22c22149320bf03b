# Notes

## Open questions about the spec
There are none.

## Rules that must always hold
1. Turning or mirroring never loses a cube, even in a model with an even width. A house in the town has the shape that its child built, and stands at its `at`.
2. One child's cubes never overwrite another's, and a house on the streets or in a free place never collides.
3. Glass and solid colors are never merged.
4. No color changes if they all fit.
5. A town's colors always fit its palette, which never has more colors than the town's limit.
6. In a town that's saved, a cube of a kept color has just that color. Kept colors that don't fit are refused, as are those that fill the limit and leave no place for the other material.
7. A town's colors are always those that `build` would give the same houses, limit and kept colors.
8. Any child's house can be lifted out of the town just as it went in, with the child's own colors.
9. Every house, in its latest version, can be lifted from the town or is in the file that `remove` saved, even after a crash or simultaneous runs. After a `build` over a town, whether it succeeds or not, a house can still be lifted for every name that was in it.
10. A house or a town that this version or an earlier one saved can be read again.
11. Given houses and a plan that can be read, `build` only refuses a town for a repeated name, a real collision, a street past the edge of the grid, kept colors that don't fit, or because it would replace a town with a house whose name wasn't given. Otherwise it saves over the old town just what it would save to a new file.
12. In `update` and `remove`, no house moves or turns unless the plan names it.
13. Runs that change one town at once, including `build`, take effect one after the other, so each is judged against the town that the one before it saved. A run waits for as long as that takes, and is never refused for it. `update` and `remove` only save over the town that they read.
14. No message advises deleting a file. This doesn't cover a link that loops or leads into a missing folder. It holds nobody's work, so Stet's runtime may say "Remove the link".

## Other rules
**Drawings and plans**
- A house has at least one cube. A part may have none.
- Coordinates in drawings and plans, each part's total move and each house's corner have to fit in 32 bits. Parts may nest to any depth.
- Drawings and plans are UTF-8. A byte-order mark and no-break spaces are accepted. A line ends at LF, CR LF, CR or any other line break in Unicode.
- A row that fills several of its part's cells again is refused for the lowest of them, and then the westmost.
- A plan that names a house twice, or one that wasn't given, is refused.

**Names**
- Names match whatever their case, but Väinö isn't Vaino. The Turkish İ and ı don't match i and I.
- If a saved house has a no-break space in its name, `lift` and `remove` find it by that very spelling, ahead of a house with a plain space there.
- A `part` line may have a `#` or an invisible character in its name.

**Places**
- In `build`, houses with no `at` go in the order of the command line, with two empty cells between them.
- Free places keep clear of every house that's standing, even one that's in the air or under the ground. A house with `anywhere` isn't standing until it has its new place.
- If a house's best free place has its corner past the edge of the grid, the update is refused. It doesn't get the next best place.

**Colors**
- The difference between two colors is 2r² + 4g² + 3b², of the differences in red, green and blue. Ties go by the colors' values, so the order of the houses never changes what a color becomes.
- `build` doesn't take over the color limit of the town that it replaces. Without `--colors`, the limit is 256 again.
- A town that was saved before towns had a limit has its number of colors as its limit if any were merged, and otherwise 256.
- In a picture, glass cubes that touch make one pane, with the color of the nearest.

**Options**
- If `-o` or `--colors` is repeated, the last one counts.
- `build` takes `--keep none` too, and keeps nothing. `none` is written in small letters, and a second `--keep none` is a wrong command line, like any other `--keep` beside it.

**Files**
- An empty file may be replaced by any output. A damaged house or town isn't replaced.
- A copy with the very same bytes is the same town, so it doesn't count as changed meanwhile. A town whose folder is gone does.
- A `remove` that's cut short may leave the house both in its file and in the town. Running it again finishes the job.

**Refusals**
- Kept colors that don't fit are only reported if the town has no repeated name, collision or house past the edge of the grid. Houses that a build would lose are only reported if nothing else is wrong.
- The refusal of kept colors only counts those that some cube has, as in "2 colors are kept, but the town may only have 2, and its glass cubes need one too".
- The houses that a build would lose are listed in the old town's order and spelling.
- `remove` names the last house in the town's spelling, and refuses it before it looks at the output file.
