import ./sample_colonies { with_long_names }
import ./tracing { held_labels, is_on_page, is_under, labels, marks, page_end, spot_of, tags }

test "the chart shows each pose of each bird once, after the name of its move" {
  colony = Colony(9, 3)
  source = draw(colony, Atlas(colony))
  for bird, penguin in colony.penguins {
    expect source.count(">{penguin.name}<") == 1
    for move in Move.all {
      expect source.contains(">{move}</text>\n<use href='#bird{bird}-{move}-0_")
      for phase in 0..4 {
        expect source.count("href='#bird{bird}-{move}-{phase}_") == 1
      }
    }
  }
}

test "each bird's poses stand in order on its own color, level with its own name and excuse" {
  set_time_limit(120s)
  colony = Colony(9, each(2, 16))
  source = draw(colony, Atlas(colony))
  (writing, rails) = (labels(source), marks(source))
  for bird, penguin in colony.penguins {
    first = spot_of(tags(source, "use href='#bird{bird}-")[0])
    beside = writing.filter(each => each.x < first.x and first.y < each.y < first.y + 56.0)
    expect beside.map(each => each.words) == [penguin.name, penguin.excuse.description]
    underline = rails.filter(rail => rail.x < first.x and rail.y == first.y + 38.0)
    expect underline.map(rail => rail.color) == [penguin.route.color()]

    for move in Move.all {
      poses = tags(source, "use href='#bird{bird}-{move}-").map(tag => spot_of(tag))
      start = poses[0]
      expect poses.map(pose => (pose.x - start.x, pose.y - start.y))
        == [(0.0, 0.0), (40.0, 0.0), (80.0, 0.0), (120.0, 0.0)]
      under = rails.filter(rail => rail.x == start.x and rail.y == start.y + 38.0)
      expect under.map(rail => rail.color) == [penguin.route.color()]
      caption = writing.filter(each => each.x == start.x and 40.0 < each.y - start.y < 56.0)
      expect caption.map(each => each.words) == [move.name]
    }
  }
}

test "every pose and its caption are wholly on the page, over the paper" {
  set_time_limit(120s)
  colony = Colony(9, each(2, 16))
  source = draw(colony, Atlas(colony))
  end = page_end(source)
  for pose in tags(source, "use") { expect is_on_page(spot_of(pose), 40.0, 56.0, end) }
  expect is_under(source, "rect", "use")
}

test "a long name ends before the first sprite" {
  colony = with_long_names(Colony(9, 2))
  source = draw(colony, Atlas(colony))
  expect held_labels(source).size == 2
  for (_, end) in held_labels(source) {
    expect tags(source, "use").all(pose => end < spot_of(pose).x)
  }
}
