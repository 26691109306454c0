// Gives a colony's birds the roles that a cast asks for, and fills in what it leaves open.
part of colony

// The roles are in turn order, and the birds after the last one are open.
pub fn Colony.recast(self, roles: [Role]) -> Colony {
  proved require roles.size <= @penguins.size, are_compatible(roles)

  // Whatever a role gives is obeyed.
  claim every bird, role in roles { plays(result.penguins[bird], role) }

  // An open field stays as it was, unless a role gives that value to another bird.
  claim every bird, penguin in result.penguins {
    keeps_the_rest(@penguins[bird], penguin, roles.get(bird) else Role {}, roles)
  }

  // No open color is one that another bird's code counts as.
  claim every bird, penguin in result.penguins {
    if roles.get(bird)?.route is none and penguin.route is :named(open) {
      every role in roles {
        role.route is not some(:code(code)) or not counts_as(code, open)
      }
    }
  }

  // An open color is never made into a code, even if another bird's code has taken it.
  claim if every penguin in @penguins { penguin.route is :named(_) } {
    every bird, penguin in result.penguins {
      penguin.route is :named(_) or roles.get(bird)?.route == penguin.route
    }
  }

  // Nobody moves, and nobody's body changes.
  claim result.timetable == @timetable and result.seed == @seed and result.diver == @diver
  claim every bird, penguin in result.penguins {
    identical(penguin.build, Build { ..@penguins[bird].build, headwear: penguin.build.headwear })
  }

  // The station in the middle of a turn follows the bird's excuse, and the others keep their names.
  claim every stop, name in result.station_names {
    if stop % 3 == 1 {
      name == stations.landmark(result.penguins[stop / 3].excuse)
    } else {
      name == @station_names[stop]
    }
  }

  all_roles = List.filled_by(@penguins.size, bird => roles.get(bird) else Role {})
  names = share_names(@penguins, all_roles)
  routes = share_routes(@penguins, all_roles)
  excuses = share_excuses(@penguins, all_roles)

  // A named color is its own look-alike, which ties what `share_routes` claims to `counts_as`.
  prove every named: NamedColor { look_alike_or_itself(named.color) == named.color }

  penguins = List.filled_by(@penguins.size, bird => {
    plain = @penguins[bird].build
    build = Build { ..plain, headwear: all_roles[bird].headwear else plain.headwear }
    Penguin { name: names[bird].written, route: routes[bird], excuse: excuses[bird], build }
  })

  Colony { ..self, penguins, station_names: stations.follow_excuses(@station_names, excuses) }
}

spec fn plays(penguin: Penguin, role: Role) -> Bool {
  (role.name is none or role.name == penguin.name)
    and (role.route is none or role.route == penguin.route)
    and (role.excuse is none or role.excuse == penguin.excuse)
    and (role.headwear is none or role.headwear == penguin.build.headwear)
}

spec fn keeps_the_rest(was: Penguin, now: Penguin, own: Role, roles: [Role]) -> Bool {
  is_name_taken = any role in roles { role.name is some(name) and is_same_name(name, was.name) }

  is_route_taken = any role in roles {
    role.route is some(route)
      and look_alike_or_itself(route.color()) == look_alike_or_itself(was.route.color())
  }

  is_excuse_taken = any role in roles { role.excuse == was.excuse }
  (own.name is not none or is_name_taken or now.name == was.name)
    and (own.route is not none or is_route_taken or now.route == was.route)
    and (own.excuse is not none or is_excuse_taken or now.excuse == was.excuse)
    and (own.headwear is not none or now.build.headwear == was.build.headwear)
}

// `share_out` compares each name with the others many times, and a key takes some work to make. So
// each is made once, and goes along with the name as it was written.
data KeyedName { written: Text, key: Text }

fn keyed(name: Str) -> KeyedName {
  claim result.written == name and result.key == key_of(name)

  KeyedName { written: name, key: name_key(name) }
}

// This and the next two each share out one field, and take a role for every bird.
fn share_names(penguins: [Penguin], roles: [Role]) -> List<KeyedName> {
  proved require roles.size == penguins.size, are_all_different(penguins), are_compatible(roles)
  claim every b in 0..result.size {
    every a in 0..b { not is_same_name(result[a].written, result[b].written) }
  }

  plain = penguins.map(penguin => keyed(penguin.name))
  given = roles.map(role => role.name.map(name => keyed(name)))
  casting.share_out(plain, given, name => name.key)
}

fn share_routes(penguins: [Penguin], roles: [Role]) -> List<Route> {
  proved require roles.size == penguins.size, are_all_different(penguins), are_compatible(roles)
  claim result.size == penguins.size and result.all_distinct(route => route.color())

  // An open color is one of the plain ones.
  claim every bird, route in result {
    roles[bird].route is not none or any penguin in penguins { penguin.route == route }
  }

  // It doesn't count as the same as any color that was given.
  claim every bird, route in result {
    roles[bird].route is not none or every role in roles {
      role.route is not some(given)
        or look_alike_or_itself(given.color()) != look_alike_or_itself(route.color())
    }
  }

  casting.share_out(
    penguins.map(penguin => penguin.route),
    roles.map(role => role.route),
    route => look_alike_or_itself(route.color()),
  )
}

fn share_excuses(penguins: [Penguin], roles: [Role]) -> List<Excuse> {
  proved require roles.size == penguins.size, are_all_different(penguins), are_compatible(roles)
  claim result.all_distinct(excuse => excuse)

  casting.share_out(
    penguins.map(penguin => penguin.excuse),
    roles.map(role => role.excuse),
    excuse => excuse,
  )
}
