# town
`town` is a command for a code club in which each child builds a house from colored cubes. It puts everybody's houses together into one town, and draws a picture of it. The town can grow from week to week, and any house can be lifted out again just as its child made it.

It works with four kinds of file.
- A **drawing** is a text in which a child describes a house, with a letter for each cube.
- A **house** is the binary file that `make` makes from a drawing. It has the child's name, colors and cubes.
- A **plan** is a text that says where houses stand and how they're turned. You can do without one.
- A **town** is the binary file that `build` makes from houses. It holds every house and its place, and one palette of colors for them all. If the houses have too many colors, similar ones are merged.

## From drawings to a town
The folder examples/ has four drawings and a plan. Run `stet build` in this folder, which writes the program to tmp/main. Then copy it to a new folder to work in:

```sh
mkdir tmp/club
cp tmp/main tmp/club/town
cd tmp/club
```

**1. Make a house from each drawing.**

```sh
for child in aino eino helmi vaino; do ./town make ../../examples/$child.txt -o $child.house; done
```

Each line that it prints ends with the house's width, depth and height:

```text
Aino: 122 cubes, 3 parts, 5 colors, 8 x 6 x 8
Eino: 153 cubes, 3 parts, 6 colors, 6 x 6 x 15
Helmi: 90 cubes, 1 part, 5 colors, 6 x 5 x 4
Väinö: 74 cubes, 1 part, 4 colors, 8 x 4 x 5
```

**2. Build the town.** The plan places Eino's and Väinö's houses, and the other two line up on a street. This town may have 16 colors.

```sh
./town build *.house --plan ../../examples/plan.txt --colors 16 -o our.town
```

It prints where each house stands, and what became of the colors:

```text
Aino: 122 cubes, 8 x 6 x 8, at 0 10 0
Eino: 153 cubes, 6 x 6 x 15, at 0 0 0
Helmi: 90 cubes, 6 x 5 x 4, at 10 10 0
Väinö: 74 cubes, 4 x 8 x 5, at 11 0 0
20 colors, merged into 16
```

`./town show our.town` prints that again at any time, and also lists each color that changed.

**3. Draw a picture.** Afterwards, open our.svg in a browser.

```sh
./town draw our.town -o our.svg
```

```text
439 cubes drawn
```

**4. Lift a house out.** The town still has it afterwards. The new file is the very same as the one that went in, with Väinö's own colors and without the plan's turns.

```sh
./town lift our.town Väinö -o lifted
cmp lifted vaino.house && echo "They're the same."
```

```text
Väinö: 74 cubes, 1 part, 4 colors, 8 x 4 x 5
They're the same.
```

**Keep a copy of your town.** It may hold the only copy of a child's house. The program refuses a damaged file, so one damaged byte locks every house in.

**Use the same version on every computer.** This version reads the houses and towns of earlier ones, but an earlier version may not read a town that this one saved.

## Drawing a house

    # A line that begins with # is a comment.
    house Aino
    color R red
    color w #aaddff glass

    | RRRR RwwR RRRR
    | R..R R..R RRRR

    part porch
      turn z 90
      move 4 0 0
      | RR ww
      part lamp
        cube w at 0 0 2
      end
    end

x runs east, y south and z up. Rows go from north to south, and the layers stand side by side, with the bottom one first.

| Line | What it does |
|-|-|
| `house NAME` | It says whose house this is. Each house in a town needs its own name. |
| `color LETTER COLOR` | It names one of up to 256 colors, written as in CSS: `red`, `#ff0000` or `rgb(255, 0, 0)`. Add `glass` to see through it. |
| `\| …` | It adds a row of cubes. A dot is an empty cell. |
| `cube LETTER at X Y Z` | It adds a single cube. |
| `part NAME` … `end` | These enclose a part, which may have parts inside it. They go wherever it goes. |
| `turn AXIS DEGREES` | It turns the part clockwise, as seen from the east (x), the south (y) or above (z). |
| `mirror AXIS` | It swaps east with west (x), south with north (y) or up with down (z). |
| `move X Y Z` | It moves the part within its parent. |

Turns and mirrors happen in the order that they're written, and on the spot: the box around the part's cubes keeps its bottom north-west corner. Dots at its edges aren't in that box. A part can't have two cubes in one cell, and two parts can't share a cell.

## Planning a town

    house Aino
      mirror x
      turn z 90
      at 10 0 0

`at` is the bottom north-west corner of the box around the house. In `build`, houses without one, or all of them if there's no `--plan`, line up along streets south of the rest. A house may reach over another, but if two want the same cell, each collision is listed and no town is written.

A line that says `anywhere` takes the place of `at`, and asks `update` for a free place. In `build` it's the same as no `at`.

## A club's week
A new build may move every house. `update` and `remove` change a town in its own file, and leave the other houses where they are. Both print the whole new town, and a refusal leaves it as it was. This week goes on from the example above, and only shows what Friday's command prints.

```sh
# Monday: Onni joins, and gets a free place.
printf 'house Onni\ncolor G green\n| GG\n' > onni.txt
./town make onni.txt -o onni.house > /dev/null
./town update our.town onni.house > /dev/null

# Tuesday: he adds a floor. The new version stands where the old one did.
printf 'house Onni\ncolor G green\n| GG GG\n' > onni.txt
./town make onni.txt -o onni.house > /dev/null
./town update our.town onni.house > /dev/null

# Wednesday: Helmi turns her house and asks for a new place, and the town gets more colors.
printf 'house Helmi\nturn z 90\nanywhere\n' > wednesday.txt
./town update our.town --plan wednesday.txt --colors 20 > /dev/null

# Friday: Eino leaves, and takes his house along.
./town remove our.town Eino -o eino.left
```

```text
Aino: 122 cubes, 8 x 6 x 8, at 0 10 0
Helmi: 90 cubes, 5 x 6 x 4, at 14 10 0
Väinö: 74 cubes, 4 x 8 x 5, at 11 0 0
Onni: 4 cubes, 2 x 1 x 2, at 10 17 0
15 colors, none changed
```

## Saving a door
A town has up to 256 colors, or as few as 2 with `--colors`. With only six, Aino's brown door vanishes into her red wall:

```sh
./town build aino.house eino.house helmi.house vaino.house --colors 6 -o small.town > /dev/null
./town show small.town | grep '#6b4226'
```

```text
#6b4226 solid became #b5342a solid
```

A color that's given with `--keep` is a **kept color**, and never changes. To save the door, keep its color and the wall's. It takes both, since the wall would turn brown if only the door's color were kept.

```sh
./town update small.town --keep "#6b4226" --keep "#b5342a" > /dev/null
./town show small.town | tail -n 2
```

```text
keeps #6b4226 solid
keeps #b5342a solid
```

## What's proved, and what's only tested
The compiler has checked each proved rule for every possible input. A tested rule has only been tried on examples and on generated inputs. `stet prove` checks the proofs, and `stet test --scripts` runs the tests, including the examples on this page.

### Proved
**Where the cubes go**
- Turning, mirroring or moving a shape never bends it or puts two of its cubes in one cell, whatever its width.
- Each block of a house ends up where its part, and then each part around that, carries it. Parts turn on the spot, at any depth.
- A house in a town has the shape that its child built, turned as planned, with its corner at its `at`. If it's built without an `at`, it stands on the ground, with at least two empty cells between it and every other house.
- A town that's built has one cube for each cube of each house.

**Which towns are built**
- `build` only reports a collision if a house's own parts, or two houses with an `at`, want the same cell. Houses on the streets never collide.
- In `build`, houses that don't collide and have different names always make a town, if there's room on the grid and their kept colors fit. That's proved when they all have an `at`, or when no `at` is over a billion cells east or south, and their widths, depths and streets add up to a billion cells at most.

**Changing a town**
- In an update, no house moves or turns unless the plan names it, and each keeps its position in the list. One that's named gets just the plan's turns. It moves to its `at`, and keeps its corner if it has neither that nor `anywhere`.
- After an update, each house that was given lifts out as it was given, and each other house as it was before.
- A house that gets a free place stands on the ground, with two empty columns or rows between it and every other house, and is never the cause of a collision.
- The search for a free place finds the best one: the smallest square, then the northmost, then the westmost. How `update` uses that search is only tested.
- Taking a house out moves, turns or loses no other house, keeps the limit and the kept colors, and never makes a town that would be refused. The colors are merged afresh, so other houses may look different.
- A changed town has the palette that `build` gives the same houses, in the same order, with the same limit and kept colors.

**Colors**

These hold for every town that's built or changed.
- A town never has more colors than its limit. Each is a color that some child gave a cube.
- Glass stays glass, and solid stays solid. No color changes if they all fit.
- If they don't fit, the palette is filled with different colors, and each cube gets the closest of them, glass for glass and solid for solid.
- A cube of a kept color has just that color.
- Merging only refuses kept colors if the limit is too small. There has to be a place for each kept color that a cube has, and at least one for each material in use, glass or solid. So it never refuses if none is kept, or if all the colors fit.

**Files**
- Each house lifts out of its town unchanged.
- Whatever house or town a command saves, its bytes are accepted when they're read again, and give the same house or town.
- The check that guards a town's file only lets it be replaced if every child who had a house in it still has one, apart from the one that `remove` is taking out. It never refuses a built or updated town that has them all.
- `remove` only saves the town after it has saved the house that's leaving.
- `update` and `remove` only save a town to the file that they read, and only after a check that it still holds the very same bytes. That the check is made at the last moment is only tested.

**Where the proofs stop.** They start from the parts and places that were read from a drawing or a plan, and end at a list of cubes or a file's bytes. They're about calls that finish, so it's only tested that the program never crashes. src/shapes.stet, src/house_shape.stet and src/town_shape.stet say what they mean by a shape and its place.

### Checked on every run
Whenever a house or a town is made or read, the program checks that no cube overwrites another and that the houses' names differ. It also checks that a town from a file has a color for each cube. These checks are proved to refuse just what breaks those rules. A town from a file is also refused if it has more colors than its limit, or changes a kept color.

### Only tested
- Tests check that each command passes on what it was given, such as `--colors` and `--keep`, and saves the answer that it got. That includes refusing a second `--plan`, reading a `--keep` or the spaces in a name, and that an `update` without `--keep` passes on the town's own list.
- Tests cover reading drawings and plans, including which way each `turn` and `mirror` goes, which names `make` refuses, and which line fills a cell twice. Generated houses with nested parts go through `make`, `build`, `lift` and `draw`, and are compared with a slow model that turns each cube by hand.
- Pictures of generated scenes are compared with what lines of sight would meet. No test opens one in a browser.
- A slow model checks which pairs of colors are merged and which color stays, with kept colors or without, and the measure of how close two colors are. Tests also check that the order of the houses never changes a color, and that the houses in earlier versions' towns get the same colors today.
- Tests cover the order of the houses on the streets, and which names count as the same.
- Generated series of updates and removals are compared with a slow model that tries every cell. That checks that newcomers with no `at` and houses with `anywhere` get the best free places, and in which order. Tests also check that an update is never refused without cause, whether for a name, a collision, the grid's edge or its kept colors.
- Getting the bytes to the disk and back is only tested. The tests cover that each save checks the file that it replaces, which other files may be replaced, and that runs on one town take turns. They save through crashes, beside another run and beside a program that replaces the town. They also check that damaged files are refused, and that earlier versions' files are read with the right color limit and no kept colors.
- Tests cover the reports and messages, including who is named in a collision or as about to be lost, and what a protected file is said to hold.

## The fine print
NOTES.md has the smaller rules that aren't given here.

### Exit codes and options
The exit code is 1 if something was refused, and 2 for a wrong command line or a file that can't be read or written. `build` and `update` take one `--plan`, and a second is a wrong command line.

### Which files are replaced
`make` only replaces a house with the same name, `build` only a town, and `draw` only a picture. `lift` and `remove` never replace a house that differs, since it may be newer. A refusal says whether the file holds a town, somebody's house or something else. The layout of house and town files is in src/model_file.stet.

A town may have the only copy of a house, so `build` only replaces one if it's given a house for every name in it, whatever their case. Otherwise it says whose houses would be lost, and leaves the town as it was. The houses may have changed, and so may their order, the plan, `--colors` and `--keep`, and newcomers may join. To leave a house out on purpose, use `remove`, or build to another file.

### Names
One name means one child. The program can't tell a namesake's house from a new version, so `make`, `build` and `update` take it for a new version, and replace the other child's house. Two children with one name should use different ones, such as "Aino K." and "Aino M.".

So that one child doesn't turn into two, `make` refuses a `house` line that has `#` as a word by itself, or a name with one of the invisible characters U+00AD, U+200B, U+2060 and U+FEFF. "Aino #2" and emoji are good names. Other look-alikes are different names, such as Aino with a Latin A and with a Cyrillic one. Plans, `lift` and `remove` can still name a saved house whose name `make` would refuse. `lift` and `remove` read the spaces in a name as a drawing does, so it can be pasted from there.

### Updates and removals
- A newcomer joins the end of the town's list. A new version keeps its house's corner, turns and position in the list. If it grows into a neighbor it's refused, so give it an `at` or `anywhere`.
- The plan may name any house in the town, or a newcomer. That house gets just the turns and mirrors that are written there, so repeat those that it should keep. Without `at` or `anywhere` it keeps its corner.
- Newcomers with no `at`, and houses with `anywhere`, get free places last, in the list's order. A free place is on the ground, and no farther west or north than the houses that are standing. Seen from above, it has two empty columns or rows between it and each of them. The house takes the one that fits in the smallest square from the town's north-west corner, then the northmost, then the westmost.
- `remove` saves the house as `lift` does, and only then takes it out. The last house can't be removed.

### Colors
If the cubes have more colors than the town's limit, the two most similar are merged into the one with more cubes, until they fit. Two kept colors are never merged, and in any other pair a kept color is the one that stays. Each cube then gets the closest color that's left, glass for glass and solid for solid.

- A town remembers its `--colors` until `update --colors` or a new build changes it. Its colors are always those that `build` would give the same houses, limit and kept colors, so merged colors come back once they fit.
- `build` and `update` take `--keep` any number of times. A color is written as in a drawing, such as `--keep red` or `--keep "#aaddff glass"`, with quotes if it has a `#` or a space. `show` lists the kept colors last.
- A cube of a kept color always has just that color, and other cubes may be given it too. A kept color that no cube has takes no place in the palette until a house brings it.
- A town remembers its kept colors through `update` and `remove`. An `update` with `--keep` replaces the whole list, and `--keep none` by itself empties it. `build` keeps only the colors that it's given.
- A town is refused if its cubes have more kept colors than its limit. So is one whose kept colors fill the limit and leave no place for its glass, or for its solid cubes.

### Runs at the same time
Runs that change one town at the same time take turns, so two children who join at once both get in.

Programs such as `cp`, `mv` and `rm` don't take turns. If the town's file no longer holds just what `update` or `remove` read, or is gone, they leave it as they find it, and say "it was changed meanwhile, so run this again". `remove` may have saved its house by then. One limit remains: they take their last look just before they put the new file in place, and a change that comes in the instant between is still lost. So don't copy over a town while a command is changing it.
