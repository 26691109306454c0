// The names that a seed draws from, and when two names count as the same.
import unicode

pub const stock_names: List<Text> = [
  "Agnes", "Barnaby", "Clive", "Dot", "Edna", "Fergus", "Gus", "Hattie", "Ivor", "Juno", "Kip",
  "Lenny", "Mabel", "Norris", "Olga", "Pip", "Quentin", "Rita", "Sven", "Tilly", "Ursula", "Vera",
  "Wilf", "Xavier", "Yuki", "Zelda",
]

// Two names are the same just if these are equal. A name is still kept as it was written.
pub fn name_key(name: Str) -> Text { unicode.nfc(name).lower_ascii() }

// Names are compared in their composed form, in which A to Z then match a to z.
pub spec fn is_same_name(a: Str, b: Str) -> Bool { key_of(a) == key_of(b) }

// The claims use this and not `name_key`, so that a slip there can't change them too.
pub spec fn key_of(name: Str) -> [u8] { unicode.nfc_spec(name).lower_ascii() }
