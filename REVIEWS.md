# Reviews

## 2027-01-09, at e02aeb8 (after `--keep` was added)
**No bug was found.**

### What was tried, on the built program
- 1,200 random series of `build`, `update` and `remove`, 16,800 commands in all, against a model written for this review. They had nested turns and mirrors, free places, collisions, tied colors, both materials and kept colors. Every place, color, refusal and lifted house agreed, as did the cubes' tops in the picture.
- README.md's steps for saving a door, 23 odd values of `--keep`, odd names such as `-Aino` and emoji, and houses at the grid's edges.
- Towns that the two earlier versions saved, with limits of 2, 16 and 256. After an update, each was byte for byte what `build` gives.
- A town cut short at every length, and about 88,000 altered ones with a right checksum. None caused a crash, and in the 82,000 that were checked for it, none was accepted with a kept color changed.
- Towns and outputs reached through links and pipes, and `remove` with the town itself or a device as its output.
- 150 rounds of 12 updates and removals at once, with 223 runs killed. No house or finished change was lost.
- 100 houses with 25,600 colors, random or packed close, with 0, 1 or 256 kept. Each build took about 3 s.

### For the owner to decide
These aren't bugs, since the ticket, README.md or NOTES.md allows them, but each could hurt a user. The worst is first.

1. **`update` replaces a house without saying so.** With Aino in the town, `update our.town other.house` for a second child named AINO exits with 0, and the first house is gone, though the town may have had its only copy. An older file of Aino's own does the same. Should `update` say which houses it replaced, or save them?
2. **A kept color that no cube has gets no remark.** With windows of `#aaddff glass`, `--keep "#aaddff"` keeps the solid color. It exits with 0, and `show` prints both "#aaddff glass became #aaddee glass" and "keeps #aaddff solid". Should unused kept colors be marked?
3. **Building again forgets the kept colors and the limit, without saying so.** After `build a.house --colors 2 --keep red -o t`, a plain `build a.house -o t` has neither, so a saved door can vanish at the next `--colors`. Should it say so?
4. **A plan that only moves a house also undoes its turns.** After `turn z 90`, an update with just `at 5 5 0` turns the house back. Should it keep its turns if the plan gives none?
5. **Kept colors can leave no place for the other material.** This is the open question in NOTES.md. Two kept glass colors, `--colors 2` and a solid cube are refused with exit 1, and a message that says why. No town could meet the rules there, so refusing looks right.

Also, an earlier version of the program can't read a town that this one has saved, even with no kept colors. Its `build` then says "it holds something else, so remove it or choose another name", which is bad advice about a good town. A club with several computers should update them all at once.

### What's called proved
Three slips were planted in copies of the project. Each passed `stet prove`, and was caught by `stet test`:
- `anywhere` puts a house at 0 0 0, and not in a free place.
- `update` refuses a list of kept colors that's longer than the limit, even if no cube has them.
- Ties between pairs of colors don't go by the colors' values, so the order of the houses can matter.

README.md now lists these three jobs as only tested. It also no longer says that `remove` leaves the other houses "just as they were", since their colors in the town can change.
