# Reviews

## 2027-01-06, after color codes (c90cb51)

**No bug found.**

### What I tried
- 4,000 random casts against a model written from the tickets, with words, codes, near-codes, odd
  names, both line ends and byte-order marks. The casts and the refused lines all agreed, and each
  printed cast came back the same when it was fed in.
- Every head count with every diver (135 runs), in random codes and with names that look like
  markup. Every SVG parses, each sprite wears its own code and no other, each PPM has every code,
  each line runs through its bird, and the rings are just where lines cross.
- In Chromium: I looked at three maps and a chart of moves, with Arabic, Hebrew, Cyrillic, emoji and
  piled accents. About 1,400 names of 4 to 20 characters stay in their room on both posters, in
  DejaVu Sans and Liberation Sans. A loop of 16 birds and an ending step through every frame.
- Cast files that are cut short, in UTF-16, 50 MB long, piped in, behind a link or the program's own
  summary. Odd arguments and divers' names, links in and to the output folder, a full standard
  output, and two runs into one folder. The largest colony takes 0.4 s.

### For the owner to decide
None of these is a bug. Each ends with exit code 0 and no warning, unless it says otherwise.
1. **The seed can give another bird what looks like your color.** With `7 3` and the cast
   `Ann, #e32631`, Hattie keeps `red`, which is `#e32630`, so their lines can't be told apart. The
   user didn't choose Hattie's color. Only an exact match counts as a repeat.
2. **A code can vanish.** `#f3f8fa` is the posters' paper, so that bird's line, key entry and bar
   can't be seen against it, and `#ffffff`, a likely team color, is barely seen. `#e4f2f7` is the
   PPM's background, so keying that out takes the scarf too. The ticket leaves this to the user.
3. **A folder can end up with two colonies.** `1 16` and `2 16`, run at once into one folder, left
   six files of each. A failed save (exit code 1) stops partway too. Replacing the files one at a
   time is settled, but README.md doesn't warn of it.
4. **What looks like a comment or a blank line can be a bird.** `# my team`, or a line with only a
   no-break space, becomes a name and moves everyone after it on by a turn. A spreadsheet's quotes
   and semicolons stay in the name, as in `"Ann";red`.
5. **Names can look the same, or be garbled.** `Zoë` with one code point for the `ë` and `Zoë` with
   two are both accepted. A name with an unclosed right-to-left override (`Ann `, U+202E, `neB`)
   draws the key's word "line" into itself, and reads `Ann enil Ben`.
6. **The cast file has no size limit.** `--cast /dev/zero` ran until it was killed (exit code 137).
