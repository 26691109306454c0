# Notes

## Rules that must always hold
1. The loop has no seam: its last frame leads into its first as any frame leads into the next.
   That goes for the birds' places, their poses and the sea.
2. Every penguin spends equally long at the edge.
3. Nobody jumps or shares a place. A penguin stays put, or swaps with the one beside it.
4. The map matches the frames: each line runs through its own penguin in every frame, there's an
   interchange at every swap and nowhere else, and each station's name is beside its own stop.
5. In the other ending, everyone steps back at once except the diver, whose line ends in the sea.
   It forks at the middle stop of the diver's turn, in the map, the animation and the clean sheets
   alike, and the whole branch is on the page.
6. The clean sheets have no lines, and cut apart on an even grid without cutting a penguin.
7. No two penguins share a name, a color or an excuse. Names are compared in NFC, in which A to Z
   then match a to z. Two colors are the same if their red, green and blue are, whether each is a
   word or a code. Nor is an open color one that another bird's code counts as: the nearest of the
   16, if that's at most 70 away.
8. A penguin has the same name, the same excuse and exactly the same color in every picture, SVG
   and PPM alike, on its line, in the map's key and in what's printed.
9. A name appears as it was written, and never runs into a sprite or another label, or off the
   page. It may be set smaller, but is never stretched, unless it has an unusual character.
10. A seed and a head count always give the same plain colony, in later versions too, and the same
    run always gives the same bytes.
11. Whatever the cast file gives is obeyed, and a bird has a code only if the file gives it one. No
    cast or diver moves anyone in the loop, or changes a body.
12. A printed cast, fed back with the same seed, head count and diver, saves the same files.
13. A refusal, such as of a wrong argument, exits with 2, prints only to standard error, and makes
    no folder.
14. On the posters, whatever is painted in a pale color has a thin dark edge, sprites aside, and a
    branch never looks like its own main line. No other color, and no other picture, has an edge.
15. Every SVG looks the same beside any others in one web page as it does alone.

## Other rules

### The cast file
- A line that has only commas isn't blank. It's a bird whose fields are all open.
- A tab around a field counts as a space. Every other kind of space is part of a name.
- A name can't have a control character (U+0000 to U+001F, or U+007F to U+009F) or a text-direction
  control (U+202A to U+202E, or U+2066 to U+2069). So a tab inside one is refused, and so is a
  carriage return that isn't part of a Windows line end.
- A name's length is counted as it was written. Look-alikes that NFC doesn't join are different
  names, such as `Ann` with a Latin A and with a Cyrillic one.
- A line is at fault if it has over four fields, a bad name, an unknown word, or a name, color or
  excuse that an earlier line has, or if it's a bird beyond the head count.
- A file that can't be read or isn't UTF-8 is refused too. So is a `--diver` who isn't in the final
  cast, even with `--print-cast`, which doesn't say who dives.
- If the first bird's name begins with U+FEFF, the printed cast has a byte-order mark before it, so
  that the name is read back whole.

### Colors
- A code is printed in small letters, and still as a code if it's exactly one of the 16.
- The distance between two colors is the square root of the summed squares of their differences in
  red, green and blue. If two of the 16 are as near to a code, it counts as the first in the help.
- A color is pale if 3 x red + 6 x green + blue is 2,100 or more, which none of the 16 is. A pale
  branch has a dark core, where others have a white one.

### The pictures
- In a plain colony, the moonwalk, the bow and the feet are cast before any other excuse, so one of
  three or more has them all. A cast file can leave them out.
- A bird's turn at the edge is three stops long. It peeks, makes its excuse and then its getaway.
  Every bird slips behind every other exactly once.
- The station in the middle of a bird's turn is named after its final excuse. The others keep the
  names that the seed gives them.
- The ending's animation plays the stop before the fork, then the ending, and then starts over.
  `ending-clean` has just the ending, which takes the place of `loop-clean`'s row for the fork.
- The usual characters are the letters, accents and everyday punctuation of Latin, Greek, Cyrillic,
  Hebrew, Arabic, Armenian, Georgian, Chinese, Japanese and Korean, and common signs and emoji.
  src/type_widths.stet has the exact ranges. A name with any other is given a length that fits,
  which relies on the viewer obeying SVG's `textLength`, as browsers do.
- XML can't hold U+FFFE or U+FFFF, so in a name on a poster each is shown as U+FFFD.
- Each id in an SVG ends in a 63-bit fingerprint of the colony's sprites.

### Saving
- The output folder is made if it's missing. If a picture's name in it is a symbolic link, that's
  left alone and the save fails.
- The exit code is 1 if a picture can't be saved, and those that were saved before it stay. If
  they're all saved but the summary can't be printed, it's 101, or 141 for a closed pipe.
