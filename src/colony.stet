// The cast: what each penguin is called, how it looks and how it gets out of going first.
import random
import ./bodies { Build, Headwear, random_build }
import ./casting
import ./colors { NamedColor, Route, counts_as, look_alike_or_itself }
import ./excuses { Excuse, random_excuses }
import ./naming { is_same_name, key_of, name_key, stock_names }
import ./roles { Role, are_compatible }
import ./stations
import ./timetable { HeadCount, Timetable }

pub type Colony {
  pub readonly seed: u64,
  pub readonly penguins: List<Penguin>,
  pub readonly timetable: Timetable,
  pub readonly station_names: List<Text>,
  pub readonly diver: Size = 0,  // the bird who gets wet in the other ending
}
  claim @diver < @penguins.size
  claim @penguins.size == @timetable.head_count
  claim @station_names.size == @timetable.stops.size
  // No two penguins share a name, a color or an excuse.
  claim every b in 0..@penguins.size {
    every a in 0..b { can_be_told_apart(@penguins[a], @penguins[b]) }
  }

spec fn can_be_told_apart(a: Penguin, b: Penguin) -> Bool {
  not is_same_name(a.name, b.name) and a.route.color() != b.route.color() and a.excuse != b.excuse
}

pub data Penguin { name: Text, route: Route, excuse: Excuse, build: Build }

// The penguins are listed in the order of their turns at the edge.
pub fn Colony.new(seed: u64, head_count: HeadCount) -> Colony {
  claim result.seed == seed and result.penguins.size == head_count and result.diver == 0

  // A seed alone never gives a code.
  claim every penguin in result.penguins { penguin.route is :named(_) }

  var rng = random.new(seed)
  names = rng.sample(stock_names, head_count)
  worn = rng.sample(NamedColor.all[..max(head_count, colors.clearest_colors)], head_count)
  excuses = random_excuses(head_count, edit rng)
  hats = rng.sample(Headwear.all, Headwear.all.size)

  // The lists have no repeats, so nor does a sample of one.
  prove every b in 0..head_count {
    every a in 0..b { not is_same_name(names[a], names[b]) }
  }

  prove every b in 0..head_count {
    every a in 0..b { worn[a] != worn[b] }
  }

  var penguins = List<Penguin>()
  for bird in 0..head_count {
    invariant penguins.size == bird
    invariant every at, penguin in penguins {
      penguin.name == names[at]
        and penguin.route == :named(worn[at])
        and penguin.excuse == excuses[at]
    }

    build = random_build(hats[bird % hats.size], edit rng)
    route = Route.named(worn[bird])
    penguins.push(Penguin { name: names[bird], route, excuse: excuses[bird], build })
  }

  timetable = Timetable.shuffled(head_count, edit rng)
  Colony { seed, penguins, timetable, station_names: stations.name_stops(excuses, edit rng) }
}

// The roles are in turn order, and the birds after the last one are open.
pub fn Colony.recast(self, roles: [Role]) -> Colony {
  proved require roles.size <= @penguins.size, are_compatible(roles)

  // Whatever a role gives is obeyed.
  claim every bird, role in roles { plays(result.penguins[bird], role) }

  // An open field stays as it was, unless a role gives that value to another bird.
  claim every bird, penguin in result.penguins {
    keeps_the_rest(@penguins[bird], penguin, roles.get(bird) else Role {}, roles)
  }

  // No open color is one that another bird's code counts as.
  claim every bird, penguin in result.penguins {
    if roles.get(bird)?.route is none and penguin.route is :named(open) {
      every role in roles {
        role.route is not some(:code(code)) or not counts_as(code, open)
      }
    }
  }

  // An open color is never made into a code, even if another bird's code has taken it.
  claim if every penguin in @penguins { penguin.route is :named(_) } {
    every bird, penguin in result.penguins {
      penguin.route is :named(_) or roles.get(bird)?.route == penguin.route
    }
  }

  // Nobody moves, and nobody's body changes.
  claim result.timetable == @timetable and result.seed == @seed and result.diver == @diver
  claim every bird, penguin in result.penguins {
    identical(penguin.build, Build { ..@penguins[bird].build, headwear: penguin.build.headwear })
  }

  // The station in the middle of a turn follows the bird's excuse, and the others keep their names.
  claim every stop, name in result.station_names {
    if stop % 3 == 1 {
      name == stations.landmark(result.penguins[stop / 3].excuse)
    } else {
      name == @station_names[stop]
    }
  }

  all_roles = List.filled_by(@penguins.size, bird => roles.get(bird) else Role {})
  plain_names = @penguins.map(penguin => keyed(penguin.name))
  given_names = all_roles.map(role => role.name.map(name => keyed(name)))
  names = casting.share_out(plain_names, given_names, name => name.key)
  routes = casting.share_out(
    @penguins.map(penguin => penguin.route),
    all_roles.map(role => role.route),
    route => look_alike_or_itself(route.color()),
  )
  excuses = casting.share_out(
    @penguins.map(penguin => penguin.excuse),
    all_roles.map(role => role.excuse),
    excuse => excuse,
  )

  prove every bird, name in plain_names {
    name.written == @penguins[bird].name and name.key == key_of(name.written)
  }

  prove every bird, given in given_names {
    given?.written == all_roles[bird].name
      and (given is not some(name) or name.key == key_of(name.written))
  }

  prove plain_names.all_distinct(name => name.key)
  prove casting.has_no_repeats(given_names, name => name.key)
  prove names.all_distinct(name => name.key)
  prove every name in names { name.key == key_of(name.written) }
  prove casting.has_no_repeats(all_roles.map(role => role.route), route => route.color())
  prove routes.all_distinct(route => route.color())
  prove excuses.all_distinct(excuse => excuse)
  prove every named: NamedColor { look_alike_or_itself(named.color) == named.color }
  prove every bird, route in routes {
    all_roles[bird].route is not none or every role in roles {
      role.route is not some(given)
        or look_alike_or_itself(given.color()) != look_alike_or_itself(route.color())
    }
  }

  penguins = List.filled_by(@penguins.size, bird => {
    plain = @penguins[bird].build
    build = Build { ..plain, headwear: all_roles[bird].headwear else plain.headwear }
    Penguin { name: names[bird].written, route: routes[bird], excuse: excuses[bird], build }
  })

  Colony { ..self, penguins, station_names: stations.follow_excuses(@station_names, excuses) }
}

data KeyedName { written: Text, key: Text }

fn keyed(name: Str) -> KeyedName {
  claim result.written == name and result.key == key_of(name)

  KeyedName { written: name, key: name_key(name) }
}

spec fn plays(penguin: Penguin, role: Role) -> Bool {
  (role.name is none or role.name == penguin.name)
    and (role.route is none or role.route == penguin.route)
    and (role.excuse is none or role.excuse == penguin.excuse)
    and (role.headwear is none or role.headwear == penguin.build.headwear)
}

spec fn keeps_the_rest(was: Penguin, now: Penguin, own: Role, roles: [Role]) -> Bool {
  is_name_taken = any role in roles { role.name is some(name) and is_same_name(name, was.name) }

  is_route_taken = any role in roles {
    role.route is some(route)
      and look_alike_or_itself(route.color()) == look_alike_or_itself(was.route.color())
  }

  is_excuse_taken = any role in roles { role.excuse == was.excuse }
  (own.name is not none or is_name_taken or now.name == was.name)
    and (own.route is not none or is_route_taken or now.route == was.route)
    and (own.excuse is not none or is_excuse_taken or now.excuse == was.excuse)
    and (own.headwear is not none or now.build.headwear == was.build.headwear)
}

// Returns none if nobody has that name.
pub fn Colony.with_diver(self, name: [u8]) -> Colony? {
  claim (result is none) == every penguin in @penguins { not is_called(penguin, name) }
  claim if result is some(chosen) {
    is_called(chosen.penguins[chosen.diver], name)
      and identical(chosen, Colony { ..self, diver: chosen.diver })
  }

  wanted = name_key(try name.utf8())
  diver = try @penguins.find_where(penguin => name_key(penguin.name) == wanted)
  Colony { ..self, diver }
}

spec fn is_called(penguin: Penguin, name: [u8]) -> Bool {
  name.utf8() is some(text) and is_same_name(penguin.name, text)
}
