// penguins SEED COUNT [-o FOLDER] [--cast FILE] [--diver NAME] [--print-cast]
//
// Saves a colony's pictures, and prints who's in it and what was saved.
import cli
import io
import system
import ./album { Picture }
import ./cast_file
import ./colony { Colony }
import ./ending
import ./timetable { HeadCount }

// Makes a colony of pixel penguins, none of whom wants to dive first.
//
// A cast file has a line for each bird, in turn order: name, color, excuse, headwear.
// The seed fills in whatever is empty or left off. A name has up to 20 characters.
//
// Colors: red, blue, green, gold, magenta, orange, cyan, violet, lime, brown, teal,
// pink, claret, mint, olive, lilac
// A color may also be a code of # and six hex digits, as in: Ann, #00205b, tea
//
// Excuses: moonwalk, bow, feet, phone, nap, newspaper, whale, faint, sneeze, parcel,
// balloon, umbrella, tea, broom, camera, warmup
//
// Headwear: bare, tuft, crest, bobble, cap
//
data Options {
  seed: u64,              // from 0 to 18446744073709551615; the same one gives the same colony
  head_count: HeadCount,  // how many penguins, from 2 to 16
  out: cli.File?,         // the folder to save the pictures in (default: colony)
  cast: cli.File?,        // a cast file, to choose names, colors, excuses and headwear
  diver: cli.AnyText?,    // who dives in the other ending (default: the first bird)
  print_cast: Bool,       // save nothing, and print the cast as a file to edit
}

Options is cli.Cli {
  seed as "SEED",
  head_count as "COUNT",
  out as "-o --out FOLDER",
  cast as "--cast FILE",
  diver as "--diver NAME"
}

type NoSuchDiver { name: Text }

fn chosen_colony(options: Options) -> Colony {
  cast_text = if options.cast?.path() is some(path) { io.read_text(path) } else { "" }
  roles = cast_file.parse(cast_text, options.head_count)
  colony = Colony(options.seed, options.head_count).recast(roles)
  name = options.diver?.text() else return colony

  // An argument comes with escapes for bytes that aren't UTF-8, and for the private-use characters
  // that those escapes are made of. A name in the cast file has none, so they're undone here.
  colony.with_diver(system.raw_name_bytes(name)) else fail NoSuchDiver { name }
}

fn save(pictures: [Picture], folder: Path) {
  io.make_folders(folder)
  for picture in pictures { io.save("{folder}/{picture.file_name}", picture.contents) }
}

fn print_summary(colony: Colony, pictures: [Picture], names_the_diver: Bool) {
  for penguin in colony.penguins {
    Console.print("{penguin.name}, in {penguin.route.spelling()}, {penguin.excuse.description}")
  }

  if names_the_diver {
    diver = colony.penguins[colony.diver]
    Console.print("{diver.name} dives from stop {ending.fork_stop(colony.diver) + 1}")
  }

  Console.print("")
  for picture in pictures {
    Console.print("{picture.file_name.pad_end(18)}{picture.description}")
  }
}

fn main() -> u8 {
  options = cli.read<Options>("penguins") catch e { return cli.report(e) }
  colony = chosen_colony(options) catch e {
    return io.report(2, match e {
      io.Error(reason) => "penguins: --cast: {reason}"
      cast_file.Mistake(mistake) => {
        problem = system.unquoted_line(mistake.problem.message())
        "penguins: --cast: line {mistake.line_number}: {problem}"
      }
      NoSuchDiver(diver) => {
        "penguins: --diver: nobody in the cast is called {system.unquoted_line(diver.name)}"
      }
    })
  }

  if options.print_cast {
    // `print` ends the last line itself.
    Console.print(cast_file.write(colony.penguins).trim_suffix("\n"))
    return 0
  }

  pictures = album.pictures(colony)
  folder: Path = options.out?.path() else "colony"
  save(pictures, folder) catch e { return io.report(1, "penguins: {e}") }
  print_summary(colony, pictures, names_the_diver: options.diver is not none)
  0
}
