# After You, Penguin Lines

A sprite maker for penguins who would rather not dive first. Give it a seed and a head count, and it
draws a colony, animates its cowardly shuffle, and maps who slipped behind whom as a subway.

    stet build                 # writes tmp/main
    tmp/main 7 6               # seed 7, six penguins, saved in colony/
    tmp/main 42 16 -o crowd    # the largest colony, saved in crowd/

The head count is from 2 to 16. Open `map.svg` and `loop.svg` in a browser first.

| File | What it is |
|-|-|
| `map.svg` | The ledge at each stop, down the page, with a line for each bird, an interchange at each swap and a branch to the sea. Point at an interchange to see who slipped behind whom. |
| `moves.svg` | Every bird's moves, labeled. |
| `loop.svg`, `ending.svg` | The shuffle and the other ending, animated. |
| `moves-clean` | A row of 40 x 40 sprites for each bird, four for each move: wait, waddle, excuse, getaway, peek, startle, dive and swim. |
| `map-clean` | The map's frames in one column: the loop's stops, its first stop again, and the branch's four. |
| `loop-clean`, `ending-clean` | Every frame, in reading order, at 130 ms each. Each row of 12 begins with a frame that's on the map. To play the ending, cut to it after the loop's first row. |

Each clean sheet comes as SVG and as PPM, with no lines, margins or gaps, and the program prints its
cell size. The SVG is transparent. The PPM has `#e4f2f7` behind it, which no sprite uses.

## What's proved
For every seed and head count:
- At each stop, every bird has a place to itself. Before the next it stays put or swaps with the bird
  beside it, and the last stop leads to the first in the same way.
- Every bird is at the edge for exactly three stops.
- No bird moves more than three pixels between frames of the loop, or from its last frame to its
  first. At a stop, each is exactly in its place.
- In the other ending, all but one bird step back one place, in step. They stay on the ice, and that
  one ends in the sea.
- Given a bird's position in each frame, its line passes through them all, and runs only straight
  down or at 45 degrees. The swaps found between two frames are just the pairs that changed order.

## What's only tested
The proofs are about positions. Putting those on the page is tested, by reading the saved pictures back:
- Each line on the map runs through its own bird, each swap has one ring where the two lines cross,
  and one branch leaves the loop for the sea.
- The map, the animations and the clean sheets have the same frames, pixel for pixel, and the sheets
  cut apart on their grids. Sprites fit their cells on the most extreme builds.
- Every bird is at the edge for as many frames, and slips behind every other bird exactly once.
- Names, colors and excuses aren't shared, and the same seed gives the same files.

That no sprite is placed across the side of its cell is also checked each time a sheet is drawn.
