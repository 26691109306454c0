# After You, Penguin Lines

A sprite maker for penguins who would rather not dive first. Give it a seed and a head count, and it
draws a colony, animates its cowardly shuffle, and maps who slipped behind whom as a subway.

    stet build                 # writes tmp/main
    tmp/main 7 6               # seed 7, six penguins, saved in colony/
    tmp/main 42 16 -o crowd    # the largest colony, saved in crowd/

The seed is from 0 to 2^64 - 1, and the head count from 2 to 16. Open `map.svg` and `loop.svg` in a
browser first.

| File | What it is |
|-|-|
| `map.svg` | The ledge at each stop, down the page, with a line for each bird, an interchange at each swap and a branch to the sea. Point at an interchange to see who slipped behind whom. |
| `moves.svg` | Every bird's moves, labeled. |
| `loop.svg`, `ending.svg` | The shuffle and the other ending, animated. |
| `moves-clean` | A row of 40 x 40 sprites for each bird, four for each move: wait, waddle, excuse, getaway, peek, startle, dive and swim. |
| `map-clean` | The map's frames in one column: the loop's stops, its first stop again, and the branch's four. |
| `loop-clean`, `ending-clean` | Every frame, in reading order, at 130 ms each. Each row of 12 begins with a frame that's on the map. To play the ending, cut to it in place of the loop's row for the fork, which is the second unless you choose a diver. |

Each clean sheet comes as SVG and as PPM, with no lines, margins or gaps, and the program prints its
cell size. The SVG is transparent. The PPM has `#e4f2f7` behind it, which no sprite uses unless
you give a bird that very code.

The source of any of the SVGs can be pasted into one web page. Their ids end in a 63-bit fingerprint
of the colony's sprites, so two colonies don't get mixed up.

## Casting your own colony

    tmp/main 7 6 --print-cast > cast.txt       # saves no pictures; edit this file
    tmp/main 7 6 --cast cast.txt --diver Dot   # Dot gets wet, and not the first bird

A cast is UTF-8 text with a line for each bird, in turn order: `name, color, excuse, headwear`.

    Zoë, blue
    Dot, , tea
    ,
    , red, moonwalk, crest
    Ann, #00205b

A name has up to 20 code points, with no commas or control characters, and none of the
text-direction controls U+202A to U+202E and U+2066 to U+2069. `--help` lists the other words. In
names and words, A to Z match a to z. Spaces around fields, blank lines, Windows line ends and a
leading byte-order mark are ignored.

Names are compared in Unicode's composed form (NFC), in the file and for `--diver`, so `Zoë` is one
name whether its `ë` is one code point or two. It's still counted, printed and drawn as written.
Other look-alikes count as different names, such as `Ann` with a Latin A and with a Cyrillic one.

On the posters, a name is set smaller if it has to be, and keeps to its room. It isn't stretched if
it's in the letters, accents and everyday punctuation of Latin, Greek, Cyrillic, Hebrew, Arabic,
Armenian, Georgian, Chinese, Japanese or Korean, or in common signs and emoji. The width of any
other character isn't known, so a name that has one is squeezed or stretched to a length that fits.
That goes for other scripts, such as Devanagari and Thai, for ready-made ligatures such as U+FB01
and U+FDFD, for the rarest letters and marks, and for most arrows, shapes and mathematical signs.
src/type_widths.stet has the exact ranges.

A color is one of 16 words, or a code: `#` and exactly six hex digits for red, green and blue, in
capitals or small letters. It's printed in small letters. The bird and its line are exactly that
color.

A color is pale if 3 x red + 6 x green + blue is 2,100 or more, which none of the 16 is. A pale color
has a thin dark edge on the two posters, `map.svg` and `moves.svg`, and its branch has a dark core
where others have a white one. Sprites, animations and clean sheets have no edges.

The colors that you give are obeyed however close they are, even if their lines can't be told apart.
Only an exact repeat is refused, as `#e32630` is after `red`.

A field that's empty or left off is open, as are the birds after the last line. It keeps its value
in the plain colony, which the seed and the count give alone, unless the file gives that name, color
or excuse to another bird. Those who lost out then take, in turn order, the plain colony's first
value that nobody has. Bodies and places are always the seed's.

In filling open colors, a code counts as the nearest of the 16, if that's at most 70 away. So beside
`#da291c`, the seed gives nobody red. Distance is the square root of the summed squares of the
differences in red, green and blue, and a tie goes to the first in the help.

With `--diver`, the other ending forks at the middle stop of that bird's turn, and a line such as
`Dot dives from stop 5` follows the cast in the summary.

A file that can't be read or isn't UTF-8 is refused with exit code 2, before anything is saved. So
is a diver who isn't in the final cast. So are these, by the number of the first line at fault: over
four fields, a bad name, an unknown word, a name, color or excuse that an earlier line has, and a
bird beyond the head count.

## What's proved
The proofs are about what the program works out: who is in the colony, and each bird's place and
pose in each frame. Turning that into pictures and printed text is only tested. That includes what
a sprite looks like, what color is painted, and which frames and lines go in which picture.

For every seed, head count, cast and diver:
- **The cast.** No two penguins share a name, a color or an excuse. `Dot` and `dot` count as one
  name, as do the two spellings of `Zoë`, and `red` and `#e32630` count as one color. Each bird's
  sprites are drawn from that penguin and its own excuse.
- **Your own cast.** Whatever was read from the file is obeyed, and an open field keeps its plain
  value unless another bird was given it, or a code that counts as it. Nobody's body or place at any
  stop changes. The station in the middle of a turn is named for that bird's final excuse, and the
  others keep their names.
  Cutting the file into fields, reading its names and words, which files are refused, and which
  spare value goes to a bird who lost out are only tested.
- **Codes.** A color field is read as a code if it's `#` and six hex digits, and never otherwise.
  The code is the number that those digits spell. A bird has a code only if one was read for it, so
  the seed never gives one. No open color is one that another bird's code counts as. The distance
  between two colors, which that relies on, is only tested. None of the 16 is pale.
- **The diver.** A name is refused if nobody has it, and never otherwise. The bird with that name
  becomes the diver, and nothing else about the colony changes.
- **The shuffle.** At each stop, every bird stands exactly in a place of its own. Before the next it
  stays put or swaps with the bird beside it, and the last stop leads to the first in the same way.
  In no frame of the loop is a bird off the ice, or at the same spot as another.
- **The edge.** Every bird is at the edge for three stops. It stands there for exactly 28 of the
  loop's frames, and is the nearest to the sea for as many frames as any other bird. It peeks, makes
  its excuse and then its getaway.
- **The seam.** The loop's last frame leads into its first as any frame leads into the next. No bird
  moves more than three pixels a frame, and the waves move on every third frame. Each move but
  waiting runs from its first pose to its last, with none skipped or held for more than three
  frames. A waiting bird keeps the same rhythm between any two stops.
- **The other ending.** Its first four frames are the loop's, from the middle stop of the diver's
  turn, and its waves keep the loop's beat. Then all but the diver step back one place together, by
  their getaways, and stay there on the ice, waiting or peeking. The diver is left at the edge,
  never moves inland, goes at most eight pixels further out in a frame, and ends up swimming. It's
  on the ice up to the brink, and beyond that it's diving or swimming.
- **The map's frames.** They're every 12th frame of the loop and of the ending. Showing only these
  hides no swap in the loop: two birds who are in the same order at one stop and the next keep that
  order in between.
- **The map's lines.** Each passes through its bird's place in every row, at the level of the ice,
  and runs only straight down or at 45 degrees. The swaps found between two rows are exactly the
  pairs that changed order. Putting a ring at each swap is only tested, and so are the two ends of
  the branch: its link across the page from the loop, and its run down into the sea.
- **The sheets of frames.** Each cell has its own frame's ledge and all of its birds, in that
  frame's poses and places, and nothing else. Each bird's 40 x 40 square is wholly inside the cell.

The proofs trust src/stage.stet for where the places and the brink are, and rely on the claims of
the `random` and `unicode` libraries. They don't rule out a panic.

## What's only tested
- **Saved seeds.** Four seeds give the colonies that they always have, at every head count, and one
  more is written out in full. Two runs with the same seed save the same files. Six runs without
  the casting options match checksums of all that they printed and saved before there were any.
  Two runs with a cast of color words match checksums from before there were codes. Both leave out
  the fingerprints in the SVGs' ids.
- **Sharing a page.** Among all the SVGs of two colonies that differ in seed, head count, cast or
  diver, each id means one drawing, and the style sheets are all the same.
- **The cast file.** How it's read, each refusal and its line, the words in the help, and who gets
  which spare value. A printed cast, fed back, gives the same colony and the same files. Refusals
  and `--print-cast` make no folder. Every character is tried in a name.
- **Wearing a code.** With 16 birds in codes, all 12 pictures are the ones that color words give,
  with each color and its shade repainted, and nothing else changed but the pale ones' edges and
  cores. The codes include black, white and the colors of the backgrounds.
- **Pale colors.** Every line, tick, key entry and bar in a bird's color has an edge just if that's
  pale, for generated colors and those on each side of the limit.
- **Names on the posters.** Each is written as it was given, and its room ends before the next
  sprite, the key's next column and the side of the page. Where Chromium is installed, it measures
  some 5,000 names in Liberation Sans and DejaVu Sans: each keeps to its room, and none in usual
  characters is stretched. A font that's wider than DejaVu Sans could overrun, and none for Chinese,
  Japanese or Korean has been tried. A name with an unusual character relies on the viewer obeying
  SVG's `textLength`, as browsers do.
- **The drawing.** Every pose fits its cell on all 1,080 builds. In one colony of 16, each bird
  wears its own color and no other in every pose, and the sprites match a checksum of ones that were
  looked over. The words for each excuse are pinned too. No two excuses look alike. The sea's four
  phases join up, and the places are on the ice.
- **The map's page,** which is read back. Each line has its bird's color and runs through it, each
  swap has one ring where the two lines cross, and one branch leaves the loop for the sea, at the
  diver's fork. The key gives each color its own bird, and each station's name is beside its own
  ledge. The ledges and the lines are all on the page, even for the last bird's branch, with the
  lines over the ice and under the rings and the birds.
- **The chart of moves,** likewise. Each bird's poses are on the page, with its own name, excuse and
  color.
- **The files,** for 2, 3 and 16 birds, with the first, a middle and the last bird diving. The map,
  the animations and the clean sheets have the same frames, pixel for pixel, the chart and its clean
  sheet have the same sprites, and the sheets cut apart on their grids. In the saved loop nothing
  jumps and everyone has 28 frames at the edge. The saved ending starts one stop before the fork,
  and the others move in step. The animations' CSS is compared as text, and no test plays it.
- Every bird slips behind every other exactly once. It backs away by its getaway, and waddles
  forward.
- The arguments and their ranges in the help, the exit codes, and what's left in the folder when a
  save fails.

## What's checked as it runs
The program stops with a panic, before it saves anything, if a sprite is missing, a sprite or a prop
is placed off its canvas, a sheet's last row isn't full, a line would have to cross more than one
place between two rows, or there's no spare value for a bird who lost out.
