# Reviews

## 2027-01-06, after color codes (c90cb51)

**No bug found.**

### What I tried
- 4,000 random casts against a model written from the tickets, with words, codes, near-codes, odd
  names, both line ends and byte-order marks. The casts and the refused lines all agreed, and each
  printed cast came back the same when it was fed in.
- Every head count with every diver (135 runs), in random codes and with names that look like
  markup. Every SVG parses, each sprite wears its own code and no other, each PPM has every code,
  each line runs through its bird, and the rings are just where lines cross.
- In Chromium: I looked at three maps and a chart of moves, with Arabic, Hebrew, Cyrillic, emoji and
  piled accents. About 1,400 names of 4 to 20 characters stay in their room on both posters, in
  DejaVu Sans and Liberation Sans. A loop of 16 birds and an ending step through every frame.
- Cast files that are cut short, in UTF-16, 50 MB long, piped in, behind a link or the program's own
  summary. Odd arguments and divers' names, links in and to the output folder, a full standard
  output, and two runs into one folder. The largest colony takes 0.4 s.

### For the owner to decide
None of these is a bug. Each ends with exit code 0 and no warning, unless it says otherwise.
1. **The seed can give another bird what looks like your color.** With `7 3` and the cast
   `Ann, #e32631`, Hattie keeps `red`, which is `#e32630`, so their lines can't be told apart. The
   user didn't choose Hattie's color. Only an exact match counts as a repeat.
2. **A code can vanish.** `#f3f8fa` is the posters' paper, so that bird's line, key entry and bar
   can't be seen against it, and `#ffffff`, a likely team color, is barely seen. `#e4f2f7` is the
   PPM's background, so keying that out takes the scarf too. The ticket leaves this to the user.
3. **A folder can end up with two colonies.** `1 16` and `2 16`, run at once into one folder, left
   six files of each. A failed save (exit code 1) stops partway too. Replacing the files one at a
   time is settled, but README.md doesn't warn of it.
4. **What looks like a comment or a blank line can be a bird.** `# my team`, or a line with only a
   no-break space, becomes a name and moves everyone after it on by a turn. A spreadsheet's quotes
   and semicolons stay in the name, as in `"Ann";red`.
5. **Names can look the same, or be garbled.** `Zoë` with one code point for the `ë` and `Zoë` with
   two are both accepted. A name with an unclosed right-to-left override (`Ann `, U+202E, `neB`)
   draws the key's word "line" into itself, and reads `Ann enil Ben`.
6. **The cast file has no size limit.** `--cast /dev/zero` ran until it was killed (exit code 137).

## 2027-01-06, a second look at the same code (2d148c4)

**No bug found.** I looked where the review above didn't, and its six points still stand.

### What I tried
- Today's program against older builds, for 450 random colonies across all head counts. Plain runs
  match the build from before casting (57cc2eb), byte for byte. Runs with a cast of color words and
  a diver match the one from before codes (69e6716).
- In those 450 plain colonies, each ring names the two birds who swap at that stop in the saved
  loop, the right way round. Each bird slips behind each other once, and all lead for 36 frames.
- 4,800 birds in codes, from 300 seeds. Each shows its code in all 32 poses.
- In Chromium: the clean SVGs of 2, 5 and 16 birds are drawn just as their PPMs, pixel for pixel.
  Nothing covers any of the largest map's 240 rings from the pointer. Four frames of a loop, shrunk
  to odd sizes in an `<img>`, show nothing of their neighbors.
- Also there, in Liberation Sans and DejaVu Sans: at every head count, no station, excuse or heading
  runs into the label beside it or off the page's side. 8,646 names, each one of 2,853 characters
  alone or repeated up to 20 times, keep their text and stay in their room on both posters.
- Sixty runs sent SIGKILL, SIGINT or SIGTERM around the time that they saved over another colony.
  Every picture was whole, old or new, and the next run cleared away any temporary file. In 29, the
  folder held some of each colony, as in point 3 above.
- Odd spellings of a seed, repeated options, folder names with dots or that aren't UTF-8, and casts
  with a header row, tabs for commas or bare carriage returns.

I had no other browser or SVG editor, no Gill Sans, and no font for Chinese, Japanese or Indic names.

### For the owner to decide
None of these is a bug. Each ends with exit code 0 and no warning, unless it says otherwise.
1. **Two colonies pasted into one web page get mixed up.** With the source of `loop.svg` from `0 2`
   and then from `5 5` in one HTML page, the second shows the first's two birds in place of its own
   first two, and the first's short ledge, so three birds stand on air. In an `<img>` it's right.
2. **Some names are stretched, though they'd fit as they are.** On the chart of moves in Liberation
   Sans, `O’Neill` with a curly apostrophe is 1.4 times its natural width, `Işıl` 1.6 times, and a
   short Arabic or Hebrew name can be over twice. The map's key does it too. They can still be
   read, but the ticket and README.md say only that a name may be set smaller.
3. **Adding a bird recasts the others.** With the names `Ann`, `Ben` and `Cy` alone in a cast, going
   from `7 3` to `7 4` changes Cy's color, two excuses and all the headwear. Starting from a printed
   cast keeps those, but README.md doesn't say that it's needed.
4. **Joining two cast files can hide a character in a name.** If the second begins with a byte-order
   mark, its first name keeps it. Two birds can then both appear as `Ann`. If that name is `Ben`,
   `--diver Ben` is refused (exit code 2) with "nobody in the cast is called Ben".
5. **Filling in a cast in place loses it.** In `7 3 --cast cast.txt --print-cast > cast.txt`, the
   shell empties the file first, as it would for any command. An empty cast is allowed, so the file
   ends up with the plain colony, and no error points to the loss.
