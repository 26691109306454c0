// penguins SEED COUNT
import cli
import ./colony { Colony }
import ./timetable { HeadCount }

// Makes a colony of pixel penguins, none of whom wants to dive first.
data Options {
  seed: u64,              // any whole number from 0 up; the same one gives the same colony
  head_count: HeadCount,  // how many penguins, from 2 to 16
}

Options is cli.Cli { seed as "SEED", head_count as "COUNT" }

fn main() -> u8 {
  options = cli.read<Options>("penguins") catch e { return cli.report(e) }
  for penguin in Colony(options.seed, options.head_count).penguins {
    Console.print("{penguin.name}, in {penguin.route.name}, {penguin.excuse.description}")
  }

  0
}
