// A colony: who its penguins are, where they stand at each stop, and which of them dives.
part recasting

import random
import ./bodies { Build, Headwear, random_build }
import ./casting
import ./colors { NamedColor, Route, counts_as, look_alike_or_itself }
import ./excuses { Excuse, random_excuses }
import ./naming { is_same_name, key_of, name_key, stock_names }
import ./roles { Role, are_compatible }
import ./stations
import ./timetable { HeadCount, Timetable }

pub type Colony {
  pub readonly seed: u64,
  pub readonly penguins: List<Penguin>,
  pub readonly timetable: Timetable,
  pub readonly station_names: List<Text>,
  pub readonly diver: Size = 0,  // the bird who gets wet in the other ending
}
  claim @diver < @penguins.size
  claim @penguins.size == @timetable.head_count
  claim @station_names.size == @timetable.stops.size
  // No two penguins share a name, a color or an excuse.
  claim are_all_different(@penguins)

spec fn are_all_different(penguins: [Penguin]) -> Bool {
  every b in 0..penguins.size {
    every a in 0..b { can_be_told_apart(penguins[a], penguins[b]) }
  }
}

spec fn can_be_told_apart(a: Penguin, b: Penguin) -> Bool {
  not is_same_name(a.name, b.name) and a.route.color() != b.route.color() and a.excuse != b.excuse
}

pub data Penguin { name: Text, route: Route, excuse: Excuse, build: Build }

// The penguins are listed in the order of their turns at the edge.
pub fn Colony.new(seed: u64, head_count: HeadCount) -> Colony {
  claim result.seed == seed and result.penguins.size == head_count and result.diver == 0

  // A seed alone never gives a code.
  claim every penguin in result.penguins { penguin.route is :named(_) }

  var rng = random.new(seed)
  names = rng.sample(stock_names, head_count)
  worn = rng.sample(NamedColor.all[..max(head_count, colors.clearest_colors)], head_count)
  excuses = random_excuses(head_count, edit rng)
  hats = rng.sample(Headwear.all, Headwear.all.size)

  // The lists have no repeats, so nor does a sample of one.
  prove every b in 0..head_count {
    every a in 0..b { not is_same_name(names[a], names[b]) }
  }

  prove every b in 0..head_count {
    every a in 0..b { worn[a] != worn[b] }
  }

  var penguins = List<Penguin>()
  for bird in 0..head_count {
    invariant penguins.size == bird
    invariant every at, penguin in penguins {
      penguin.name == names[at]
        and penguin.route == :named(worn[at])
        and penguin.excuse == excuses[at]
    }

    build = random_build(hats[bird % hats.size], edit rng)
    route = Route.named(worn[bird])
    penguins.push(Penguin { name: names[bird], route, excuse: excuses[bird], build })
  }

  timetable = Timetable.shuffled(head_count, edit rng)
  Colony { seed, penguins, timetable, station_names: stations.name_stops(excuses, edit rng) }
}

// Returns none if nobody has that name.
pub fn Colony.with_diver(self, name: [u8]) -> Colony? {
  claim (result is none) == every penguin in @penguins { not is_called(penguin, name) }
  claim if result is some(chosen) {
    is_called(chosen.penguins[chosen.diver], name)
      and identical(chosen, Colony { ..self, diver: chosen.diver })
  }

  wanted = name_key(try name.utf8())
  diver = try @penguins.find_where(penguin => name_key(penguin.name) == wanted)
  Colony { ..self, diver }
}

spec fn is_called(penguin: Penguin, name: [u8]) -> Bool {
  name.utf8() is some(text) and is_same_name(penguin.name, text)
}
