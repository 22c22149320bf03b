# Notes

## Open questions about the spec
- Does rule 22 cover symbolic links? If an output's name is a link that loops or leads into a missing folder, Stet's runtime prints a line of its own that says "Remove the link, or use the path of the file that it points to". Such a link holds no house or town, so for now the line stays.

## Rules that must always hold
1. Turning or mirroring never loses a cube, even in a model with an even width.
2. One child's cubes never overwrite another's.
3. Glass and solid colors are never merged.
4. No color changes if they all fit.
5. The town's colors always fit its palette.
6. Any child's house can be lifted out of the town just as it went in, with the child's own colors.
7. A house or a town that was saved can be read again.
8. A house in the town has the shape that its child built, and stands at its `at`.
9. Given houses and a plan that can be read, `build` only refuses a town for a repeated name, a real collision, a street past the edge of the grid, kept colors that don't fit, or because it would replace a town with a house whose name wasn't given. Houses with no `at` never collide.
10. If a house could be lifted from a town file before a `build`, a house of that name can be lifted from it afterwards, whether the build succeeded or not.
11. A build that gives a house for every name in the old town is never refused on account of that town, and saves just what it would save to a new file.
12. Drawings that exist keep their shapes, so a part turns within the box around its cubes, and not within its drawn grid.
13. In `update` and `remove`, no house moves or turns unless the plan names it, and a house that gets a free place never collides.
14. Every house, in its latest version, can be lifted from the town or is in the file that `remove` saved, even after a crash or simultaneous runs.
15. A town never has more colors than its limit.
16. In a town that's saved, a cube of a kept color has just that color.
17. A town with no kept colors gets the same colors as it did before colors could be kept.
18. A town's colors are always those that `build` would give the same houses, limit and kept colors.
19. Kept colors that fill the limit and leave no place for the other material are refused, as in "2 colors are kept, but the town may only have 2, and its glass cubes need one too".
20. `update` and `remove` only save over the town that they read. Runs on a town that nothing else touches take turns, and are never refused for that.
21. Every saved house and town that opens today still opens.
22. No message advises deleting a file.

## Other rules
- A house has at least one cube. A part may have none.
- Coordinates in drawings and plans, each part's total move and each house's corner have to fit in 32 bits. Parts may nest to any depth.
- Drawings and plans are UTF-8. A byte-order mark and no-break spaces are accepted. A line ends at LF, CR LF, CR or any other line break in Unicode.
- Names match whatever their case, but Väinö isn't Vaino. The Turkish İ and ı don't match i and I.
- If a saved house has a no-break space in its name, `lift` and `remove` find it by that very spelling, ahead of a house with a plain space there.
- The rules against a comment or an invisible character in a name are only for a drawing's `house` line, and not for a `part` line.
- A row that fills several of its part's cells again is refused for the lowest of them, and then the westmost.
- A plan that names a house twice, or one that wasn't given, is refused.
- If `-o` or `--colors` is repeated, the last one counts.
- Nothing is nudged aside to avoid a collision, since a child may have chosen that very spot.
- In `build`, houses with no `at` go in the order of the command line, with two empty cells between them.
- The difference between two colors is 2r² + 4g² + 3b², of the differences in red, green and blue. Ties go by the colors' values, so the order of the houses never changes what a color becomes.
- In a picture, glass cubes that touch make one pane, with the color of the nearest.
- An empty file may be replaced by any output. A damaged house or town isn't replaced.
- The houses that a build would lose are listed in the old town's order and spelling. A build that's refused for another reason too, such as a collision, gives only that other message.
- Of two builds that save to one file at once, the later to save is judged against the town that the earlier one saved.
- Runs that change one town at once take effect one after the other, and that includes `build`. A run waits for as long as the one before it takes.
- A town counts as changed meanwhile if its bytes differ, or if it or its folder is gone. A copy with the very same bytes is the same town.
- Free places keep clear of every house that's standing, even one that's in the air or under the ground. A house with `anywhere` isn't standing until it has its new place.
- If a house's best free place has its corner past the edge of the grid, the update is refused. It doesn't get the next best place.
- `build` doesn't take over the color limit of the town that it replaces. Without `--colors`, the limit is 256 again.
- A town that was saved before towns had a limit has its number of colors as its limit if any were merged, and otherwise 256.
- The refusal of kept colors only counts those that some cube has. A town that also has a repeated name, a collision or a house past the edge of the grid gets only that other message.
- `build` takes `--keep none` too, and keeps nothing. `none` is written in small letters, and a second `--keep none` is a wrong command line, like any other `--keep` beside it.
- `remove` names the last house in the town's spelling, and refuses it before it looks at the output file.
- A `remove` that's cut short may leave the house both in its file and in the town. Running it again finishes the job.
