# Reviews

## 2027-01-09, at e02aeb8 (after `--keep` was added)
**No bug was found.**

### What was tried, on the built program
- 1,200 random series of `build`, `update` and `remove`, 16,800 commands in all, against a model written for this review. They had nested turns and mirrors, free places, collisions, tied colors, both materials and kept colors. Every place, color, refusal and lifted house agreed, as did the cubes' tops in the picture.
- README.md's steps for saving a door, 23 odd values of `--keep`, odd names such as `-Aino` and emoji, and houses at the grid's edges.
- Towns that the two earlier versions saved, with limits of 2, 16 and 256. After an update, each was byte for byte what `build` gives.
- A town cut short at every length, and about 88,000 altered ones with a right checksum. None caused a crash, and in the 82,000 that were checked for it, none was accepted with a kept color changed.
- Towns and outputs reached through links and pipes, and `remove` with the town itself or a device as its output.
- 150 rounds of 12 updates and removals at once, with 223 runs killed. No house or finished change was lost.
- 100 houses with 25,600 colors, random or packed close, with 0, 1 or 256 kept. Each build took about 3 s.

### For the owner to decide
These aren't bugs, since the ticket, README.md or NOTES.md allows them, but each could hurt a user. The worst is first.

1. **`update` replaces a house without saying so.** With Aino in the town, `update our.town other.house` for a second child named AINO exits with 0, and the first house is gone, though the town may have had its only copy. An older file of Aino's own does the same. Should `update` say which houses it replaced, or save them?
2. **A kept color that no cube has gets no remark.** With windows of `#aaddff glass`, `--keep "#aaddff"` keeps the solid color. It exits with 0, and `show` prints both "#aaddff glass became #aaddee glass" and "keeps #aaddff solid". Should unused kept colors be marked?
3. **Building again forgets the kept colors and the limit, without saying so.** After `build a.house --colors 2 --keep red -o t`, a plain `build a.house -o t` has neither, so a saved door can vanish at the next `--colors`. Should it say so?
4. **A plan that only moves a house also undoes its turns.** After `turn z 90`, an update with just `at 5 5 0` turns the house back. Should it keep its turns if the plan gives none?
5. **Kept colors can leave no place for the other material.** This is the open question in NOTES.md. Two kept glass colors, `--colors 2` and a solid cube are refused with exit 1, and a message that says why. No town could meet the rules there, so refusing looks right.

Also, an earlier version of the program can't read a town that this one has saved, even with no kept colors. Its `build` then says "it holds something else, so remove it or choose another name", which is bad advice about a good town. A club with several computers should update them all at once.

### What's called proved
Three slips were planted in copies of the project. Each passed `stet prove`, and was caught by `stet test`:
- `anywhere` puts a house at 0 0 0, and not in a free place.
- `update` refuses a list of kept colors that's longer than the limit, even if no cube has them.
- Ties between pairs of colors don't go by the colors' values, so the order of the houses can matter.

README.md now lists these three jobs as only tested. It also no longer says that `remove` leaves the other houses "just as they were", since their colors in the town can change.

## 2027-01-09, at 189e445 (a second look, where the first review didn't go)
**One bug was found. It loses a house, but only with unlucky timing.**

### Bug: `update` overwrites a town that was replaced while it ran
**Input.** Make old.house (`house Aino`, `color R red`, `| R`), new.house (the same with `| RRRR`) and any eino.house. The empty plan from a pipe just keeps the update running for a second.

    town build old.house eino.house -o our.town
    town build new.house eino.house -o newer.town
    (sleep 1; mv newer.town our.town) | town update our.town --plan /dev/stdin

**The right answer.** Aino still has her 4 cubes afterwards, whether the update is refused or is made on the newer town. She would if the `mv` came wholly before or after it. A town may have the only copy of a house, and rule 14 in NOTES.md says that each house's latest version can be lifted. `remove` does refuse when this happens to it, with exit 1.

**What it did.** It exits with 0 and no warning, and `show` says "Aino: 1 cube". The newer town is gone.
- The same happens with `cp`, as when someone brings the town from another computer.
- It also happens with `rm our.town; town build new.house eino.house -o our.town` in place of the `mv`. Both runs exit with 0 and the build is undone, though README.md says that runs on one town take turns.
- It needs no pipe. In a town of 101 houses and about 25,600 colors, `update our.town eino.house` took 4.5 s, and a `mv` after 1 s was lost. With the four example houses an update takes about 2 ms, so a small club would rarely meet it. It was only seen when another program replaced or removed the file.

### What else was tried, on the built program
- All five commands that save, with a kill or a disk error injected at each file call, in 2,583 runs. No file was left half written, no house was lost, and running the command again always finished the job.
- 987 pairs of builds, updates and removals, with the first held up at each open, lock, sync and rename, over a town, an empty file, no file and a dangling link. Each pair gave what one of its two orders gives. A run that waited two minutes for its turn finished, and removals aimed at each other's towns didn't hang.
- 400 pictures with glass and solid cubes, parsed as XML and compared with lines of sight at 40,000 points, including sides and what shows through glass. The example town looks right when its polygons are painted. No browser was used.
- 10,000 garbled drawings and 10,000 garbled plans, and about 60 odd names, colors and numbers. None caused a crash, and each garbled drawing that was accepted lifted out unchanged.
- Options in odd orders and forms, file names of 255 bytes or not in UTF-8, and closed or full standard streams.
- Parts nested 200,000 deep, a house of 4 million cubes, and 2,000 houses that all ask for `anywhere`. The slowest command took 5 s.

### For the owner to decide
These aren't bugs, but each could hurt a user. The worst is first.

1. **A refusal advises removing the very file that it protects.** `remove our.town Aino -o our.town`, `draw our.town -o our.town` and a `lift` onto Aino's newer house all say "it holds something else, so remove it or choose another name". A child who obeys deletes the town, or her newer house. Should it say what the file holds?
2. **One wrong bit locks every house in.** With a town's last byte changed, `lift` says that it's damaged, and `build` gives the advice above. Should README.md advise keeping copies?
3. **A second `--plan` silently replaces the first.** `build … --plan aino.txt --plan eino.txt` exits with 0 and ignores Aino's `at`, while repeats of `--keep` add up. Should it be a wrong command line?
4. **Names that look alike can differ.** With a zero-width space pasted after "Aino", `update` adds a second house that prints as Aino too. `house Aino # my house` also makes a newcomer, named by all of that. And a name with a no-break space works in a drawing, but `lift` doesn't find it when it's pasted from there.
