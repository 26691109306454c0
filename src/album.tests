// Any of the SVGs can be pasted into one web page, and these tests check that none changes another.
import ./bodies { Headwear }
import ./colors { ColorCode, Route }
import ./excuses { Excuse }
import ./roles { Role }
import ./sample_colonies { with_diver }
import ./tracing { attribute, tags }

// The sprites and ledges that a picture defines, as each one's id and what it draws.
fn stamps_in(source: Str) -> List<(Str, Str)> {
  source.split_text("<g id='").list()[1..].map(rest => {
    (rest.cut('\'').0, rest.cut('>').1?.cut_text("</g>").0 else panic("a group has an end"))
  })
}

fn animated_loop(colony: Colony) -> Text {
  picture = pictures(colony).first_where(each => each.file_name == "loop.svg") else panic("no loop")
  picture.contents.utf8_lossy()
}

test "a loop that's pasted after another colony's still has its own birds and ledge" {
  (first, second) = (animated_loop(Colony(0, 2)), animated_loop(Colony(5, 5)))
  taken = stamps_in(first).map(((id, _)) => id)
  expect taken.size > 0
  expect stamps_in(second).count(((id, _)) => taken.has(id)) == 0
}

// The ways in which a second colony can differ from the first, one at a time.
type Difference =
  | seed(u64)
  | head_count
  | color(Route)
  | excuse(Excuse)
  | headwear(Headwear)
  | diver

fn differing(plain: Colony, difference: Difference) -> Colony {
  match difference {
    :seed(seed) => Colony(seed, 2)
    :head_count => Colony(plain.seed, 3)
    :color(route) => plain.recast([Role {}, Role { route }])
    :excuse(excuse) => plain.recast([Role {}, Role { excuse }])
    :headwear(headwear) => plain.recast([Role {}, Role { headwear }])
    :diver => with_diver(plain, 1)
  }
}

// Ids and style sheets are all that pictures in one page share.
fn expect_no_mix_up(seed: u64, difference: Difference) {
  plain = Colony(seed, 2)
  var page = Map<Text, Text>(), styles = Set<Text>()
  for picture in pictures(plain) + pictures(differing(plain, difference)) {
    if not picture.file_name.ends_with(".svg") { continue }
    source = picture.contents.utf8_lossy()
    stamps = stamps_in(source)
    expect source.count(" id=") == stamps.size
    for (id, drawing) in stamps { expect page.get_or_insert(id, drawing) == drawing }

    own = Set.of(stamps.map(((id, _)) => "#{id}"))
    expect source.count("href=")
      == tags(source, "use ").count(tag => own.has(attribute(tag, "href")))
    styles.extend(tags(source, "style").map(tag => copy tag))
  }

  expect styles.size == 1
}

test "in a page of any two colonies' pictures, each id means one drawing" (
  seed: u64,
  difference: Difference,
) {
  set_time_limit(120s)
  expect_no_mix_up(seed, difference)
}

test "two casts aren't mixed up even if they differ by the least bit of one color" {
  set_time_limit(120s)
  near = Colony(7, 2).penguins[1].route.color() ^ each(0x1, 0x100, 0x10000)
  expect_no_mix_up(7, :color(:code(ColorCode(near))))
}
