# After You, Penguin Lines

This is a sprite maker for penguins who would rather not dive first. Give it a seed and a head
count, and it draws a colony, animates its cowardly shuffle, and maps who slipped behind whom as a
subway. One branch line shows the other ending, in which everyone steps back except the diver.

## Making a colony

Build the program, and run it with a seed from 0 to 2^64 - 1 and a head count from 2 to 16.

    stet build
    tmp/main 7 3

It saves 12 pictures in `colony/`, or in the folder that you name with `-o`. It introduces the
birds, and then lists the files.

    Sven, in violet, is absorbed in its feet
    Hattie, in red, bows the next bird forward
    Wilf, in blue, moonwalks

Open `colony/map.svg` and `colony/loop.svg` in a browser first.

| File | What it shows |
|-|-|
| `map.svg` | The ledge at each stop runs down the page, with a line for each bird and a branch to the sea. Point at an interchange to see who slipped behind whom. |
| `moves.svg` | Every bird's moves are labeled. |
| `loop.svg`, `ending.svg` | The shuffle and the other ending are animated. |
| `moves-clean` | Each bird has a row of 40 x 40 sprites, with four for each move: wait, waddle, excuse, getaway, peek, startle, dive and swim. |
| `map-clean` | The map's frames are in one column: the loop's stops, its first stop again, and the branch's four. |
| `loop-clean`, `ending-clean` | Every frame is there in reading order, to be played for 130 ms. Each row of 12 begins with a frame that's on the map. |

The clean sheets are for cutting apart. They have no lines, margins or gaps, and the program prints
their cell sizes. Each comes as a transparent SVG, and as a PPM with `#e4f2f7` behind it, which no
sprite uses unless you give a bird that color.

## Casting your own colony

A cast file is UTF-8 text with a line for each bird, in the order of their turns at the edge. A line
has up to four fields: `name, color, excuse, headwear`.

    cat > cast.txt <<END
    Zoë, blue
    Dot, , tea
    ,
    , #00205b, moonwalk, crest
    END
    tmp/main 7 5 --cast cast.txt --diver Dot

A name has up to 20 code points. A color is one of 16 words, or a code, which is `#` and six hex
digits for red, green and blue. `tmp/main --help` lists the words for colors, excuses and headwear.
No two birds may have the same name, color or excuse.

A field that's empty or left off is open, as are the birds after the last line. An open field keeps
its value in the plain colony, which the seed and the head count give alone, unless the file gives
that name, color or excuse to another bird. Those who lost out then take, in turn order, the plain
colony's first value that nobody has. Bodies and places are always the seed's.

The first bird dives, unless `--diver` names another. The ending forks at the middle stop of the
diver's turn, and with `--diver` the summary gives that stop, as in `Dot dives from stop 5`.

`--print-cast` saves no pictures, and prints the cast with every field filled in, for you to edit.

    tmp/main 7 5 --cast cast.txt --print-cast > full-cast.txt

A mistake is refused with exit code 2 before anything is saved, and one in the cast is reported by
the number of the first line at fault.

## Limits

- The files are replaced one at a time, so a failed, interrupted or simultaneous save can leave two
  colonies in one folder.
- A cast file has no comments, quotes or size limit. A no-break space, or a byte-order mark after
  the start, is part of a name.
- Changing the head count changes the open fields, so start from a printed cast to keep them.
- Printing a cast onto its own file loses it, because the shell empties the file first.

## Finer points

**The file.** Spaces around fields, blank lines, Windows line ends and a leading byte-order mark are
ignored. In names, words and codes, A to Z match a to z.

**Names.** `Zoë` is one name whether its `ë` is one code point or two, but `É` and `é` differ. On
the posters, `map.svg` and `moves.svg`, a long name is set smaller. One with an unusual character,
such as a Devanagari or Thai letter, may be squeezed or stretched to fit.

**Colors.** The colors that you give are obeyed however close they are, and only an exact repeat is
refused. When open colors are filled, a code counts as the nearest of the 16 if it's close, so
beside `#da291c` the seed gives nobody red. A pale color gets a thin dark edge on the posters.

NOTES.md has the exact rules.

## What's proved

These hold for every seed, head count, cast and diver.

- **The cast.** No two penguins share a name, a color or an excuse. Whatever was read from the file
  is obeyed, and an open field keeps its plain value unless another bird was given it, or a code
  that counts as it. No open color is a code, or one that another bird's code counts as. Casting
  changes nobody's body or place.
- **The diver.** The bird with the name that you give dives, and a name that nobody has is refused.
- **The loop.** It has no seam. Nobody jumps, leaves the ice or shares a spot, and every bird spends
  equally long at the edge.
- **The other ending.** It forks from the loop in the diver's turn. All the others step back
  together and stay on the ice, and the diver ends up swimming.
- **The map.** Its frames are every 12th of the loop and the ending, which hides no swap in the
  loop. Each line passes through its bird in every row, straight down or at 45 degrees, and the
  swaps that are found are exactly the pairs that changed order.
- **The sheets of frames.** Each cell has its own frame's ledge and birds, with each bird wholly
  inside it.

The proofs are about who is in the colony, and each bird's place and pose in each frame. They trust
src/stage.stet for where the places are, and the claims of the `random` and `unicode` libraries.
They don't rule out a panic. `stet prove --list-claims` lists every claim.

## What's only tested

- Turning the frames into pictures and text is only tested. That includes the sprites, the colors
  that are painted, the pale edges, the rings at the swaps, the two ends of the branch, and which
  frames and lines go in which file. No test plays the animations.
- So are reading the cast file, which files are refused, the distance between two colors, which
  spare value a bird gets, and that a printed cast gives the same files.
- Checksums test that some saved seeds and casts give what they always have.
- Names are measured in Chromium, if it's installed, in Liberation Sans and DejaVu Sans. A wider
  font could overrun, and none for Chinese, Japanese or Korean has been tried.
- The arguments, the exit codes, failed saves and SVGs that share a web page are tested too.

A few things are checked as the program runs. It panics before it saves anything if a sprite is
missing or off its canvas, a sheet's last row isn't full, a line would have to cross more than one
place between two rows, or there's no spare value for a bird who lost out.

To check a change, run `stet prove --thorough` and then `stet test --thorough --scripts`.
