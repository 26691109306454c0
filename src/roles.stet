// What a cast asks for each bird, before the seed fills in the rest.
import ./bodies { Headwear }
import ./colors { Route }
import ./excuses { Excuse }
import ./naming { is_same_name }

// Whatever is none is left open.
pub data Role {
  name: Text? = none,
  route: Route? = none,
  excuse: Excuse? = none,
  headwear: Headwear? = none,
}

// Whether the roles can all be obeyed.
pub spec fn are_compatible(roles: [Role]) -> Bool {
  every b in 0..roles.size {
    every a in 0..b { not clash(roles[a], roles[b]) }
  }
}

pub spec fn clash(a: Role, b: Role) -> Bool {
  (a.name is some(one) and b.name is some(other) and is_same_name(one, other))
    or (a.route is not none and a.route?.color() == b.route?.color())
    or (a.excuse is not none and a.excuse == b.excuse)
}
