// penguins SEED COUNT [-o FOLDER]
//
// Saves a colony's pictures, and prints who's in it and what was saved.
import cli
import io
import ./album { Picture }
import ./colony { Colony }
import ./timetable { HeadCount }

// Makes a colony of pixel penguins, none of whom wants to dive first.
data Options {
  seed: u64,              // from 0 to 18446744073709551615; the same one gives the same colony
  head_count: HeadCount,  // how many penguins, from 2 to 16
  out: cli.File?,         // the folder to save the pictures in (default: colony)
}

Options is cli.Cli {
  seed as "SEED", head_count as "COUNT", out as "-o --out FOLDER"
}

fn save(pictures: [Picture], folder: Path) {
  io.make_folders(folder)
  for picture in pictures { io.save("{folder}/{picture.file_name}", picture.contents) }
}

fn print_summary(colony: Colony, pictures: [Picture]) {
  for penguin in colony.penguins {
    Console.print("{penguin.name}, in {penguin.route.name}, {penguin.excuse.description}")
  }

  Console.print("")
  for picture in pictures {
    Console.print("{picture.file_name.pad_end(18)}{picture.description}")
  }
}

fn main() -> u8 {
  options = cli.read<Options>("penguins") catch e { return cli.report(e) }
  colony = Colony(options.seed, options.head_count)
  pictures = album.pictures(colony)
  folder: Path = options.out?.path() else "colony"
  save(pictures, folder) catch e { return io.report(1, "penguins: {e}") }
  print_summary(colony, pictures)
  0
}
