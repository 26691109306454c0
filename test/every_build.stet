// Draws every pose on every build that a colony can have, which is too many for an ordinary test.
import cores
import ./cell_border { touches_a_side }
import /src/bodies { Build }
import /src/colony { Colony, Penguin }
import /src/excuses { Excuse }
import /src/moves { Move }
import /src/puppet

// There are 6 widths, 6 heights, 2 heads, 3 beaks and 5 kinds of headwear.
const build_count = 6 * 6 * 2 * 3 * 5

fn builds_in_colonies() -> List<Build> {
  var builds = List<Build>()
  for seed in 0..3000 {
    for penguin in Colony(u64(seed), 5).penguins { builds.push_unique(penguin.build) }
  }

  builds
}

fn misfits(build: Build) -> List<Text> {
  var found = List<Text>()
  for excuse in Excuse.all {
    penguin = Penguin { name: "Test", route: :named(:red), excuse, build }
    for move in Move.all {
      is_shared = move is not :excuse | :getaway
      if is_shared and excuse != :bow { continue }
      for phase, pose in moves.poses(move, excuse) {
        if touches_a_side(puppet.draw(penguin, pose)) {
          found.push("{excuse} {move} {phase} doesn't fit on {build}")
        }
      }
    }
  }

  found
}

fn main() -> u8 {
  builds = builds_in_colonies()
  var problems = cores.map(builds, build => misfits(build)).flat_map(found => found)
  if builds.size != build_count {
    problems.push("found {builds.size} builds, not {build_count}")
  }

  for problem in problems { Console.print(problem) }
  if problems.is_empty() { 0 } else { 1 }
}
