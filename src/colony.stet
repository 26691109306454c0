// The cast: what each penguin is called, how it looks and how it gets out of going first.
import random
import ./stations
import ./timetable { HeadCount, Timetable }

pub type Colony {
  pub readonly seed: u64,
  pub readonly penguins: List<Penguin>,
  pub readonly timetable: Timetable,
  pub readonly station_names: List<Text>,
  pub readonly diver: Size = 0,  // the bird who gets wet in the other ending
}
  claim @diver < @penguins.size
  claim @penguins.size == @timetable.head_count
  claim @station_names.size == @timetable.stops.size
  // No two penguins share a name, a color or an excuse.
  claim every b in 0..@penguins.size {
    every a in 0..b { can_be_told_apart(@penguins[a], @penguins[b]) }
  }

spec fn can_be_told_apart(a: Penguin, b: Penguin) -> Bool {
  a.name != b.name and a.route.color != b.route.color and a.excuse != b.excuse
}

pub data Penguin { name: Text, route: Route, excuse: Excuse, build: Build }

// The first colors are the easiest to tell apart, so a small colony draws from those alone.
pub table Route | color: u32 {
  red           | 0xe32630
  blue          | 0x1660e0
  green         | 0x119c3f
  gold          | 0xf7c400
  magenta       | 0xe028b8
  orange        | 0xff7a0d
  cyan          | 0x0fc0e8
  violet        | 0x7d32d1
  lime          | 0x92d40f
  brown         | 0x9c5a1a
  teal          | 0x00807f
  pink          | 0xff82ae
  claret        | 0x96104a
  mint          | 0x25dba0
  olive         | 0x7d8200
  lilac         | 0xa58cff
}

const clearest_routes = 8

// `word` is how a cast file spells it.
pub table Excuse | word: Str   | description: Str {
  moonwalk       | "moonwalk"  | "moonwalks"
  bow            | "bow"       | "bows the next bird forward"
  feet           | "feet"      | "is absorbed in its feet"
  phone          | "phone"     | "really has to take this call"
  nap            | "nap"       | "sleepwalks, allegedly"
  newspaper      | "newspaper" | "is just finishing the crossword"
  whale          | "whale"     | "says: look, a whale!"
  faint          | "faint"     | "comes over all faint"
  sneeze         | "sneeze"    | "sneezes, with recoil"
  parcel         | "parcel"    | "is only a parcel"
  balloon        | "balloon"   | "gets carried away"
  umbrella       | "umbrella"  | "thinks it looks wet out"
  tea            | "tea"       | "can't swim so soon after tea"
  broom          | "broom"     | "is just tidying up"
  camera         | "camera"    | "backs up to get the view in"
  warm_up        | "warmup"    | "dives, but the wrong way"
}

// The moonwalk, the bow and the feet are cast before any other excuse.
const classic_excuses = 3

// A body's measurements, in pixels.
pub data Build {
  half_width: F64,
  half_height: F64,
  head_radius: F64,
  beak_length: F64,
  headwear: Headwear,
}

pub table Headwear | word: Str {
  bare             | "bare"
  tuft             | "tuft"
  crest            | "crest"
  bobble_hat       | "bobble"
  cap              | "cap"
}

const names: List<Text> = [
  "Agnes", "Barnaby", "Clive", "Dot", "Edna", "Fergus", "Gus", "Hattie", "Ivor", "Juno", "Kip",
  "Lenny", "Mabel", "Norris", "Olga", "Pip", "Quentin", "Rita", "Sven", "Tilly", "Ursula", "Vera",
  "Wilf", "Xavier", "Yuki", "Zelda",
]

// The penguins are listed in the order of their turns at the edge.
pub fn Colony.new(seed: u64, head_count: HeadCount) -> Colony {
  claim result.seed == seed and result.penguins.size == head_count and result.diver == 0

  var rng = random.new(seed)
  cast = rng.sample(names, head_count)
  routes = rng.sample(Route.all[..max(head_count, clearest_routes)], head_count)
  excuses = cast_excuses(head_count, edit rng)
  hats = rng.sample(Headwear.all, Headwear.all.size)

  // The lists have no repeats, so nor does a sample of one.
  prove every b in 0..head_count {
    every a in 0..b { cast[a] != cast[b] }
  }

  prove every b in 0..head_count {
    every a in 0..b { routes[a] != routes[b] }
  }

  var penguins = List<Penguin>()
  for bird in 0..head_count {
    invariant penguins.size == bird
    invariant every at, penguin in penguins {
      penguin.name == cast[at] and penguin.route == routes[at] and penguin.excuse == excuses[at]
    }

    build = random_build(hats[bird % hats.size], edit rng)
    penguins.push(Penguin { name: cast[bird], route: routes[bird], excuse: excuses[bird], build })
  }

  timetable = Timetable.shuffled(head_count, edit rng)
  Colony { seed, penguins, timetable, station_names: stations.name_stops(excuses, edit rng) }
}

// Returns none if nobody has that name.
pub fn Colony.with_diver(self, name: [u8]) -> Colony? {
  claim (result is none) == every penguin in @penguins { not is_called(penguin, name) }
  claim if result is some(chosen) {
    is_called(chosen.penguins[chosen.diver], name)
      and identical(chosen, Colony { ..self, diver: chosen.diver })
  }

  diver = try @penguins.find_where(penguin => penguin.name.equals_no_case_ascii(name))
  Colony { ..self, diver }
}

spec fn is_called(penguin: Penguin, name: [u8]) -> Bool {
  penguin.name.bytes.equals_no_case_ascii(name)
}

fn cast_excuses(head_count: HeadCount, edit rng: random.Rng) -> List<Excuse> {
  claim result.size == head_count
  claim every b in 0..result.size {
    every a in 0..b { result[a] != result[b] }
  }

  var excuses = rng.sample(Excuse.all[..classic_excuses], head_count)
  excuses.append(rng.sample(Excuse.all[classic_excuses..], head_count - excuses.size))
  prove every b in 0..excuses.size {
    every a in 0..b { excuses[a] != excuses[b] }
  }

  rng.shuffle(edit excuses)
  excuses
}

fn random_build(headwear: Headwear, edit rng: random.Rng) -> Build {
  Build {
    half_width: F64(rng.between(11, 16)) / 2.0,
    half_height: F64(rng.between(13, 18)) / 2.0,
    head_radius: F64(rng.between(10, 11)) / 2.0,
    beak_length: F64(rng.between(2, 4)),
    headwear,
  }
}
