// These tests run the real main on a simulated machine.
import server/scenarios { main_host, read_file, read_file_bytes, run_command, write_file }
import ./bodies { Headwear }
import ./colors { NamedColor }
import ./excuses { Excuse }

fn with_tool(scene: fn()) { scenarios.run(main, autostart: false, scene) }

fn has_made_a_folder() -> Bool { main_host().edit_disk(disk => disk.folders.has("colony")) }

// The end of the summary, without its last newline.
fn file_list(birds: Int, map_rows: Int, loop_rows: Int, width: Int) -> Text {
  """
    map.svg           who slipped behind whom
    moves.svg         every bird's moves
    loop.svg          the shuffle, animated
    ending.svg        the other ending, animated
    moves-clean.svg   32 x {birds} cells of 40 x 40
    moves-clean.ppm   32 x {birds} cells of 40 x 40
    map-clean.svg     1 x {map_rows} cells of {width} x 54
    map-clean.ppm     1 x {map_rows} cells of {width} x 54
    loop-clean.svg    12 x {loop_rows} cells of {width} x 54
    loop-clean.ppm    12 x {loop_rows} cells of {width} x 54
    ending-clean.svg  12 x 4 cells of {width} x 54
    ending-clean.ppm  12 x 4 cells of {width} x 54
    """
}

// ---- The summary

test "it introduces the colony" with scenarios {
  with_tool(() => {
    run = run_command("7 3")
    expect run.exit_code == 0
    expect run.stdout.count("moonwalks") == 1
    expect run.stdout.lines()[..4] == [
      "Sven, in violet, is absorbed in its feet",
      "Hattie, in red, bows the next bird forward",
      "Wilf, in blue, moonwalks",
      "",
    ]
  })
}

// sheet.tests pins this colony's sprites, and each of these lines was checked against them by eye.
test "each of the 16 excuses is described as it's acted" with scenarios {
  set_time_limit(120s)
  with_tool(() => {
    expect run_command("42 16").stdout.lines()[..17] == [
      "Clive, in brown, moonwalks",
      "Kip, in mint, sleepwalks, allegedly",
      "Sven, in pink, comes over all faint",
      "Yuki, in claret, backs up to get the view in",
      "Zelda, in orange, gets carried away",
      "Vera, in cyan, really has to take this call",
      "Ursula, in teal, is just finishing the crossword",
      "Xavier, in gold, sneezes, with recoil",
      "Fergus, in magenta, can't swim so soon after tea",
      "Agnes, in violet, is absorbed in its feet",
      "Gus, in red, says: look, a whale!",
      "Pip, in olive, bows the next bird forward",
      "Hattie, in green, is just tidying up",
      "Rita, in blue, dives, but the wrong way",
      "Wilf, in lime, thinks it looks wet out",
      "Dot, in lilac, is only a parcel",
      "",
    ]
  })
}

test "the largest seed gives a colony too" with scenarios {
  with_tool(() => {
    run = run_command("18446744073709551615 2 -o art/birds")
    expect (run.exit_code, run.stderr) == (0, "")
    expect run.stdout == """
      Olga, in magenta, is absorbed in its feet
      Ursula, in cyan, bows the next bird forward

      {file_list(birds: 2, map_rows: 11, loop_rows: 6, width: 148)}

      """
  })
}

test "the summary gives a code in small letters" with scenarios {
  with_tool(() => {
    write_file("cast.txt", "Ann, #00205B, tea\nBen, green\nCy, #c8102e\n")
    run = run_command("7 3 --cast cast.txt --diver cy")
    expect (run.exit_code, run.stderr) == (0, "")
    expect run.stdout == """
      Ann, in #00205b, can't swim so soon after tea
      Ben, in green, bows the next bird forward
      Cy, in #c8102e, moonwalks
      Cy dives from stop 8

      {file_list(birds: 3, map_rows: 14, loop_rows: 9, width: 175)}

      """
  })
}

// ---- Saving

test "the pictures go in colony/, or in the folder that's named" with scenarios {
  with_tool(() => {
    expect run_command("7 2").exit_code == 0
    expect run_command("7 2 -o art/birds").exit_code == 0
    expect read_file_bytes("colony/moves-clean.ppm") is some(sheet) and sheet.starts_with("P6\n")
    expect read_file_bytes("art/birds/moves-clean.ppm") == read_file_bytes("colony/moves-clean.ppm")
  })
}

test "the pictures of the seed that's given replace those in the folder" with scenarios {
  with_tool(() => {
    write_file("colony/notes.txt", "mine")
    expect run_command("8 3").exit_code == 0
    expect run_command("7 2").exit_code == 0
    for picture in album.pictures(Colony(7, 2)) {
      expect read_file_bytes("colony/{picture.file_name}") == picture.contents
    }

    expect read_file("colony/notes.txt") == "mine"
  })
}

test "a folder that can't be made is reported, and nothing is listed as saved" with scenarios {
  with_tool(() => {
    write_file("taken", "a file")
    run = run_command("7 2 -o taken")
    expect (run.exit_code, run.stdout) == (1, "")
    expect run.stderr.starts_with("penguins: \"taken")
  })
}

test "a picture that can't be saved is reported, and those before it stay" with scenarios {
  with_tool(() => {
    write_file("colony/loop.svg/inside", "loop.svg is a folder")
    run = run_command("7 2")
    expect (run.exit_code, run.stdout) == (1, "")
    expect run.stderr.starts_with("penguins: \"colony/loop.svg\"")
    expect read_file("colony/map.svg") is some(map) and map.ends_with("</svg>\n")
  })
}

// ---- The cast

test "--print-cast prints only the cast, even with a diver, and saves nothing" with scenarios {
  with_tool(() => {
    run = run_command("7 6 --print-cast {each("", "--diver dot", "-o colony")}")
    expect (run.exit_code, run.stderr) == (0, "")
    expect run.stdout == """
      Sven, red, balloon, tuft
      Hattie, blue, bow, bobble
      Wilf, magenta, moonwalk, crest
      Zelda, gold, faint, bare
      Dot, cyan, phone, cap
      Xavier, violet, feet, tuft

      """

    expect not has_made_a_folder()
    expect run_command("7 2").exit_code == 0 and has_made_a_folder()
  })
}

test "the open fields come from the plain colony" with scenarios {
  with_tool(() => {
    write_file("cast.txt", "Zoë, BLUE\n\n dot , , Tea\n,\n, red, moonwalk, crest\n")
    run = run_command("7 6 --cast cast.txt --print-cast")
    expect (run.exit_code, run.stderr) == (0, "")
    expect run.stdout == """
      Zoë, blue, balloon, tuft
      dot, gold, tea, bobble
      Wilf, magenta, bow, crest
      Zelda, red, moonwalk, crest
      Sven, cyan, phone, cap
      Xavier, violet, feet, tuft

      """
  })
}

test "--print-cast prints a code in small letters, and fills open fields as ever" with scenarios {
  with_tool(() => {
    (arguments, cast_text, printed) = each(
      (
        "7 3",
        "Ann, #00205B, tea\nBen,\t#FfB81c \n",
        "Ann, #00205b, tea, bobble\nBen, #ffb81c, bow, cap\nWilf, blue, moonwalk, tuft\n",
      ),
      (
        "7 3",
        ", #5c068c\n,\n, red\n",
        "Sven, #5c068c, feet, bobble\nHattie, violet, bow, cap\nWilf, red, moonwalk, tuft\n",
      ),
      (
        "1 2 --diver '#FF0000'",
        "#1, #000000\n#ff0000\n",
        "#1, #000000, bow, tuft\n#ff0000, gold, feet, cap\n",
      ),
    )

    write_file("cast.txt", cast_text)
    run = run_command("{arguments} --cast cast.txt --print-cast")
    expect (run.exit_code, run.stdout, run.stderr) == (0, printed, "")
  })
}

test "the seed gives nobody a color that another bird's code counts as" with scenarios {
  with_tool(() => {
    (arguments, cast_text, printed) = each(
      (
        "7 3",
        "Ann, #da291c\n",
        "Ann, #da291c, feet, bobble\nHattie, violet, bow, cap\nWilf, blue, moonwalk, tuft\n",
      ),
      // This is exactly 70 from blue, and the next is 71.
      (
        "7 3",
        "Ann, #161ae0\n",
        "Ann, #161ae0, feet, bobble\nHattie, red, bow, cap\nWilf, violet, moonwalk, tuft\n",
      ),
      (
        "7 3",
        "Ann, #1619e0\n",
        "Ann, #1619e0, feet, bobble\nHattie, red, bow, cap\nWilf, blue, moonwalk, tuft\n",
      ),
      // This is as near to violet as to blue, which comes first.
      (
        "7 3",
        ",\n, #494ad2\n",
        "Sven, violet, feet, bobble\nHattie, #494ad2, bow, cap\nWilf, red, moonwalk, tuft\n",
      ),
      // Zelda loses gold, and passes over red as a spare.
      (
        "7 6",
        ", #ff0000\n, gold\n",
        "Sven, #ff0000, balloon, tuft\nHattie, gold, bow, bobble\nWilf, magenta, moonwalk, crest\n"
          + "Zelda, blue, faint, bare\nDot, cyan, phone, cap\nXavier, violet, feet, tuft\n",
      ),
      // What the file gives is obeyed, however close.
      (
        "7 3",
        "Ann, #da291c\nBen, red\nCy, #e32631\n",
        "Ann, #da291c, feet, bobble\nBen, red, bow, cap\nCy, #e32631, moonwalk, tuft\n",
      ),
    )

    write_file("cast.txt", cast_text)
    run = run_command("{arguments} --cast cast.txt --print-cast")
    expect (run.exit_code, run.stdout, run.stderr) == (0, printed, "")
  })
}

test "a no-break space, or a byte-order mark after the start, is part of a name" with scenarios {
  with_tool(() => {
    write_file("cast.txt", "\n\u{feff}Ann\r\nBen  Lee\u{a0}\r\n")
    run = run_command("7 3 --cast cast.txt --print-cast")
    expect (run.exit_code, run.stderr) == (0, "")
    expect run.stdout == """
      \u{feff}\u{feff}Ann, violet, feet, bobble
      Ben  Lee\u{a0}, red, bow, cap
      Wilf, blue, moonwalk, tuft

      """
  })
}

// ---- The diver

test "the diver is announced after the cast, with the stop where it leaves the loop"
    with scenarios {
  with_tool(() => {
    run = run_command("7 3 --diver Hattie")
    expect (run.exit_code, run.stderr) == (0, "")
    expect run.stdout == """
      Sven, in violet, is absorbed in its feet
      Hattie, in red, bows the next bird forward
      Wilf, in blue, moonwalks
      Hattie dives from stop 5

      {file_list(birds: 3, map_rows: 14, loop_rows: 9, width: 175)}

      """
  })
}

test "naming the first bird as the diver adds the line, and changes no picture" with scenarios {
  with_tool(() => {
    expect run_command("7 2 --diver sVEN").stdout.lines()[2] == "Sven dives from stop 2"
    for picture in album.pictures(Colony(7, 2)) {
      expect read_file_bytes("colony/{picture.file_name}") == picture.contents
    }
  })
}

test "a cast and a diver work together" with scenarios {
  with_tool(() => {
    write_file("cast.txt", "\u{feff}Mum & <Dad>, cyan, warmup, bobble\r\nO'Neil, blue\r\n")
    run = run_command("3 4 --cast cast.txt --diver pip")
    expect (run.exit_code, run.stderr) == (0, "")
    expect run.stdout == """
      Mum & <Dad>, in cyan, dives, but the wrong way
      O'Neil, in blue, bows the next bird forward
      Hattie, in gold, thinks it looks wet out
      Pip, in red, moonwalks
      Pip dives from stop 11

      {file_list(birds: 4, map_rows: 17, loop_rows: 12, width: 202)}

      """
  })
}

test "any name in the file can be the diver's" with scenarios {
  with_tool(() => {
    name = each("-x", "--help", "Zoë", "\u{10fe80}")
    write_file("cast.txt", "\n,\n{name}")
    typed = system.decode_file_name(name)
    run = run_command("7 2 --cast cast.txt --diver {typed}")
    expect run.stdout.lines()[2] == "{name} dives from stop 5"
  })
}

test "the diver is found by either spelling, and is printed as the file has it" with scenarios {
  with_tool(() => {
    (written, typed) = each(("Zoe\u{308}", "zo\u{eb}"), ("Zo\u{eb}", "ZOe\u{308}"))
    write_file("cast.txt", "Ann\n{written}\n")
    run = run_command("7 3 --cast cast.txt --print-cast --diver {typed}")
    expect (run.exit_code, run.stderr) == (0, "")
    expect run.stdout
      == "Ann, violet, feet, bobble\n{written}, red, bow, cap\nWilf, blue, moonwalk, tuft\n"
    expect run_command("7 2 --cast cast.txt --diver {typed}").stdout.lines()[2]
      == "{written} dives from stop 5"
  })
}

test "É and é tell two divers apart, however they're spelled" with scenarios {
  with_tool(() => {
    write_file("cast.txt", "E\u{301}va\ne\u{301}va\n")
    run = run_command("7 3 --cast cast.txt --diver \u{e9}VA")
    expect (run.exit_code, run.stderr) == (0, "")
    expect run.stdout == """
      E\u{301}va, in violet, is absorbed in its feet
      e\u{301}va, in red, bows the next bird forward
      Wilf, in blue, moonwalks
      e\u{301}va dives from stop 5

      {file_list(birds: 3, map_rows: 14, loop_rows: 9, width: 175)}

      """
  })
}

// ---- The help

test "the help lists every word that a cast can use" with scenarios {
  with_tool(() => {
    help = run_command("--help").stdout.words().list().join(" ")
    expect help.contains("Colors: {NamedColor.all.map(color => color.name).join(", ")} ")
    expect help.contains("Excuses: {Excuse.all.map(excuse => excuse.word).join(", ")} ")
    expect help.contains("Headwear: {Headwear.all.map(headwear => headwear.word).join(", ")} ")
  })
}

test "the help shows a code that a cast can use" with scenarios {
  with_tool(() => {
    example = "Ann, #00205b, tea"
    expect run_command("--help").stdout.contains(example)
    expect cast_file.parse(example, 2)[0].route == :code(0x00205b)
  })
}

// Reads "from LOW to HIGH" in an operand's line of the help.
fn range_in(help: Str, operand: Str) -> (i128, i128)? {
  line = try help.lines().first_where(each => each.starts_with("  {operand} "))
  (low, rest) = (try line.cut_text(" from ").1).cut_text(" to ")
  high = (try rest).cut(';').0
  (i128(try low.to_u64()), i128(try high.to_u64()))
}

test "each number is accepted in just the range that the help gives" with scenarios {
  set_time_limit(120s)
  with_tool(() => {
    operand = each("SEED", "COUNT")
    (low, high) = range_in(run_command("--help").stdout, operand) else {
      panic("the help gives no range")
    }

    (value, exit_code) = each((low - 1, 2), (low, 0), (high, 0), (high + 1, 2))
    arguments = if operand == "SEED" { "{value} 2" } else { "7 {value}" }
    expect run_command(arguments).exit_code == exit_code
  })
}

// ---- Refusals

// Runs a command that has to be refused, and returns what it says.
fn refusal(arguments: Str) -> Text {
  run = run_command(arguments)
  expect (run.exit_code, run.stdout) == (2, "")
  expect not has_made_a_folder()
  run.stderr
}

test "a missing or malformed number is refused" with scenarios {
  with_tool(() => {
    expect run_command(each("", "7", "x 3", "-1 3", "7 three", "7 3 3")).exit_code == 2
  })
}

test "a head count out of range is refused" with scenarios {
  with_tool(() => {
    run = run_command("7 {each(-1, 0, 1, 17)}")
    expect run.exit_code == 2
    expect run.stderr.contains("a colony has from 2 to 16 penguins")
  })
}

test "a seed that's too large is sent to a help that gives the largest" with scenarios {
  with_tool(() => {
    run = run_command("18446744073709551616 2")
    expect (run.exit_code, run.stderr) == (2, "penguins: SEED is out of range (see --help)\n")
    expect run_command("--help").stdout.contains("18446744073709551615")
  })
}

test "a cast that's missing, a folder or not UTF-8 is refused" with scenarios {
  with_tool(() => {
    write_file("folder/inside", "")
    write_file("latin1.txt", ['Z', 'o', 0xeb])
    file = each("missing.txt", "folder", "latin1.txt")
    expect refusal("7 3 --cast {file}").starts_with("penguins: --cast: \"{file}\": ")
  })
}

test "a mistake in the cast is refused by its line" with scenarios {
  with_tool(() => {
    (arguments, cast_text, message) = each(
      ("7 3", "Ann, teal\n\nBen, Teal\nCy, mauve\n", "line 3: an earlier bird has that color"),
      ("7 3", "Ann, red\n,\nCy, #E32630\n", "line 3: an earlier bird has that color"),
      ("1 2 --print-cast", "Ann\nBen\nCy\n", "line 3: the colony has only 2 birds"),
      (
        "1 2",
        "Éléonore de Châtenay\nBartholomew Fitzroy X\n",
        "line 2: a name has at most 20 characters",
      ),
      ("1 2 --diver Nobody", "Ann, mauve", "line 1: unknown color \"mauve\" (see --help)"),
      ("1 2", "A\u{1b}nn", "line 1: a name can't have a control character"),
      ("1 2", ",,,,", "line 1: a bird has at most four fields: name, color, excuse, headwear"),
      (
        "7 3 --print-cast",
        "Ann, red, tea, cap\nBen, blue, nap, cap,\n",
        "line 2: a bird has at most four fields: name, color, excuse, headwear",
      ),
    )

    write_file("cast.txt", cast_text)
    expect refusal("{arguments} --cast cast.txt") == "penguins: --cast: {message}\n"
  })
}

test "a malformed code is refused by its line, as an unknown color" with scenarios {
  with_tool(() => {
    (arguments, cast_text, line, word) = each(
      ("7 3", "Ann, #00205b\n\nBen, #fc0\n", 3, "#fc0"),
      ("7 3 --print-cast", "Ann, 00205b\n", 1, "00205b"),
      ("7 3 --print-cast", "Ann, teal\nBen, #+0205b\n", 2, "#+0205b"),
      ("1 2", "Ann, #00205b80\n", 1, "#00205b80"),
    )

    write_file("cast.txt", cast_text)
    expect refusal("{arguments} --cast cast.txt")
      == "penguins: --cast: line {line}: unknown color \"{word}\" (see --help)\n"
  })
}

test "a name can't be given twice by spelling its accent another way" with scenarios {
  with_tool(() => {
    write_file("cast.txt", "Zo\u{eb}\nBen\nzoe\u{308}\n")
    expect refusal("7 3 --cast cast.txt")
      == "penguins: --cast: line 3: an earlier bird has that name\n"
  })
}

test "a name that would turn the words after it around is refused by its line" with scenarios {
  with_tool(() => {
    write_file("cast.txt", "Cy\nAnn \u{202e}neB\n")
    expect refusal("7 3 --cast cast.txt")
      == "penguins: --cast: line 2: "
        + "a name can't have a text-direction control (U+202A to U+202E, or U+2066 to U+2069)\n"
  })
}

test "a diver who isn't in the cast is refused by name" with scenarios {
  with_tool(() => {
    name = each("Dot", "Sve", "O'Neil & Zoë", "-x", "")
    expect refusal("7 3 --diver \"{name}\" {each("", "--print-cast")}")
      == "penguins: --diver: nobody in the cast is called {name}\n"
  })
}

test "a diver who has been recast is refused" with scenarios {
  with_tool(() => {
    write_file("cast.txt", "Ann\n")
    expect refusal("7 3 --cast cast.txt --diver Sven")
      == "penguins: --diver: nobody in the cast is called Sven\n"
  })
}
