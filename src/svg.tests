import ./colony { Colony }
import ./film

test "a run of one color is one box, and a transparent pixel is left out" {
  var canvas = Canvas(4, 2)
  for (x, y) in [(0, 0), (1, 0), (3, 0)] { canvas.paint(x, y, 0x0000ff) }
  canvas.paint(2, 1, 0xff0000)
  expect pixels(canvas).map(path => copy path.text()) == [
    "<path fill='#0000ff' d='M0 0H2v1H0zM3 0H4v1H3z'/>",
    "<path fill='#ff0000' d='M2 1H3v1H2z'/>",
  ]
}

test "the animation steps through every frame, and defines every stamp that it uses" {
  colony = Colony(1, 2)
  source = animation("", sheet.of_frames(2, film.main_loop(colony.timetable), 12), Atlas(colony))
  expect source.contains("--travel: {-72 * 54}px; animation: play {72 * 130}ms steps(72) infinite")
  expect source.count("href='#ledge") == 72
  for rest in source.split_text("href='#").list()[1..] {
    expect source.count("<g id='{rest.cut('\'').0}'") == 1
  }
}
