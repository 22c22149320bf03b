# town
Builds one town out of children's cube houses. It places the houses, finds collisions, and merges similar colors until they fit one palette. Any house can be lifted out of the town again.

Build it with `stet build`, which writes tmp/main. Then, from this folder:

    cd tmp
    cp main town
    for child in aino eino helmi vaino; do ./town make ../examples/$child.txt -o $child.house; done
    ./town build *.house --plan ../examples/plan.txt --colors 16 -o our.town
    ./town show our.town               # the houses, and the colors that changed
    ./town draw our.town -o our.svg    # a picture to open in a browser
    ./town lift our.town Väinö -o lifted
    cmp lifted vaino.house             # the very same file

`make` only replaces a house with the same name, `build` a town and `draw` a picture. `lift` never replaces a house that differs, since it may be newer. The exit code is 1 if something was refused, and 2 for a wrong command line or a file that can't be read or written. Houses and towns are binary files, whose layout is in src/model_file.stet.

A town may have the only copy of a house, so `build` only replaces one if it's given a house for every name in it, whatever their case. Otherwise it says whose houses would be lost, and leaves the town as it was. The houses may have changed, and so may their order, the plan and `--colors`, and newcomers may join. To leave a house out on purpose, build to another file, or remove the old town first.

One name means one child. The program can't tell a namesake's house from a new version, so `make` and `build` take it for a new version, and replace the other child's house. Two children with one name should use different ones, such as "Aino K." and "Aino M.".

## Drawing a house

    # A line that begins with # is a comment.
    house Aino
    color R red
    color w #aaddff glass

    | RRRR RwwR RRRR
    | R..R R..R RRRR

    part porch
      turn z 90
      move 4 0 0
      | RR ww
      part lamp
        cube w at 0 0 2
      end
    end

x runs east, y south and z up. Rows go from north to south, and the layers stand side by side, with the bottom one first.

| Line | Meaning |
|-|-|
| `house NAME` | Whose house it is. Each house in a town needs its own name. |
| `color LETTER COLOR` | One of up to 256 colors, written as in CSS: `red`, `#ff0000` or `rgb(255, 0, 0)`. Add `glass` to see through it. |
| `\| …` | A row of cubes. A dot is an empty cell. |
| `cube LETTER at X Y Z` | A single cube. |
| `part NAME` … `end` | A part, which may have parts inside it. They go wherever it goes. |
| `turn AXIS DEGREES` | Turns the part clockwise, as seen from the east (x), the south (y) or above (z). |
| `mirror AXIS` | Swaps east with west (x), south with north (y) or up with down (z). |
| `move X Y Z` | Moves the part within its parent. |

Turns and mirrors happen in the order that they're written, and on the spot: the box around the part's cubes keeps its bottom north-west corner. Dots at its edges aren't in that box. Two parts can't share a cell.

## Planning a town

    house Aino
      mirror x
      turn z 90
      at 10 0 0

`at` is the bottom north-west corner of the box around the house. Houses without one, or all of them if there's no `--plan`, line up along streets south of the rest. A house may reach over another, but if two want the same cell, each collision is listed and no town is written.

A town has up to 256 colors, or as few as 2 with `--colors`. If the cubes have more, the two most similar are merged into the one with more cubes, until they fit. Each cube then gets the closest color that's left, glass for glass and solid for solid.

## What's proved
**Where the cubes go**
- Turning, mirroring or moving a shape never bends it or puts two of its cubes in one cell, whatever its width.
- Each block of a house ends up where its part, and then each part around that, carries it. Parts turn on the spot, at any depth.
- A house in a town has the shape that its child built, turned as planned, with its corner at its `at`. Without an `at` it stands on the ground, with at least two empty cells between it and every other house.
- A town that's built has one cube for each cube of each house.

**Which towns are built**
- A collision is only reported if a house's own parts, or two houses with an `at`, want the same cell. Houses on the streets never collide.
- Houses that don't collide and have different names always make a town, if there's room on the grid. That's proved when they all have an `at`, or when no `at` is over a billion cells east or south, and their widths, depths and streets add up to a billion cells at most.

**Colors**
- A town has no more colors than were allowed. Each is a color that some child gave a cube.
- Glass stays glass, and solid stays solid. No color changes if they all fit.
- If they don't fit, the palette is filled with different colors, and each cube gets the closest of them, glass for glass and solid for solid.

**Files**
- Each house lifts out of its town unchanged.
- Whatever house or town a command saves, its bytes are accepted when they're read again, and give the same house or town.
- The check that's made before a house or a town replaces a town only passes if every name that could be lifted from the old file can be lifted from the new one. It always passes a newly built town that has all the old one's names.

**Where the proofs stop.** They start from the parts and placements that were read from a drawing or a plan, and end at a list of cubes or a file's bytes. They're about calls that finish, so that the program never crashes is only tested. src/shapes.stet, src/house_shape.stet and src/town_shape.stet say what they mean by a shape and its place.

**Checked on every run:** that no cube overwrites another and that the houses' names differ, whenever a house or a town is made or read, and that a town from a file has a color for each cube. These checks are proved to refuse just what breaks those rules.

**Only tested**
- That each command passes on what it was given, such as `--colors`, and saves the answer that it got.
- Reading drawings and plans, including which way each `turn` and `mirror` goes. Generated houses with nested parts go through `make`, `build`, `lift` and `draw`, and are compared with a slow model that turns each cube by hand.
- The picture. Generated scenes are compared with what lines of sight would meet. No test opens it in a browser.
- Which colors are kept, and the measure of how close two colors are, against a slow model.
- The order of the houses on the streets, and which names count as the same.
- Getting the bytes to the disk and back: that each save checks the file that it replaces, which other files may be replaced, saving through crashes or beside another run, refusing damaged files, and reading the first version's files.
- The reports and messages, including who is named in a collision or as about to be lost.
