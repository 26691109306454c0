// Writes scenes as SVG. Each stamp's pixels are written once, and then used wherever it's placed.
import markup
import ./canvas { Canvas, Color }
import ./palette
import ./sheet { Atlas, Scene, Sheet, Stamp }

const frame_ms = 130
const animation_zoom = 4

pub fn hex(color: Color) -> Text { "#{color.hex(6)}" }

// Pictures that are pasted into one web page share their ids, so each ends in its atlas's
// fingerprint. `place` spells these out too, since a `use` can't be given its address as text.
fn id(stamp: Stamp, atlas: Atlas) -> Text {
  match stamp {
    :sprite(bird, move, phase) => "bird{bird}-{move}-{phase}_{atlas.fingerprint}"
    :ledge(waves) => "ledge{waves}_{atlas.fingerprint}"
  }
}

// Returns a path for each color, made of the runs of that color in each row.
pub fn pixels(canvas: Canvas) -> List<Html> {
  var runs = Map<Color, Text>()
  for y in 0..canvas.height {
    var start = 0
    for end in 1..=canvas.width {
      pixel = canvas.pixel(start, y)
      if end < canvas.width and canvas.pixel(end, y) == pixel { continue }
      if pixel is some(color) {
        runs.get_or_insert(color, "").add("M{start} {y}H{end}v1H{start}z")
      }

      start = end
    }
  }

  var paths = List<Html>()
  for color, outline in runs { paths.push("<path fill='{hex(color)}' d='{outline}'/>") }
  paths
}

// Defines the stamps that these scenes use.
pub fn definitions(scenes: [Scene], atlas: Atlas) -> Html {
  var seen = Set<Stamp>(), groups = List<Html>()
  for scene in scenes {
    for placement in scene { seen.add(placement.stamp) }
  }

  for stamp in seen {
    paths = pixels(atlas.canvas(stamp))
    groups.push("<g id='{id(stamp, atlas)}' shape-rendering='crispEdges'>{paths}</g>\n")
  }

  "<defs>\n{groups}</defs>\n"
}

// Draws a scene with its top left corner at x and y.
pub fn place(scene: Scene, atlas: Atlas, x: Int, y: Int) -> Html {
  var uses = List<Html>()
  for placement in scene {
    (left, top) = (x + placement.corner.x, y + placement.corner.y)
    uses.push(match placement.stamp {
      :sprite(bird, move, phase) => {
        "<use href='#bird{bird}-{move}-{phase}_{atlas.fingerprint}' x='{left}' y='{top}'/>"
      }
      :ledge(waves) => "<use href='#ledge{waves}_{atlas.fingerprint}' x='{left}' y='{top}'/>"
    })
  }

  "{uses}\n"
}

// The picture is `width` by `height` in sprite pixels, each of which is `zoom` pixels on screen.
pub fn document(title: Str, width: Int, height: Int, zoom: Int, body: Html) -> Text {
  file: Html = """
    <svg xmlns='http://www.w3.org/2000/svg' width='{width * zoom}' height='{height * zoom}' viewBox='0 0 {width} {height}'>
    <title>{title}</title>
    {body}</svg>

    """

  file.xml()
}

// A sheet at its true size, with nothing behind its cells.
pub fn clean(title: Str, grid: Sheet, atlas: Atlas) -> Text {
  var body = definitions(grid.cells, atlas)
  for index, scene in grid.cells {
    corner = grid.corner(index)
    body.add(place(scene, atlas, corner.x, corner.y))
  }

  document(title, grid.width(), grid.height(), 1, body)
}

// Plays a sheet's cells in order, forever. They're stacked in a strip, which is pulled up past a
// window one cell high.
pub fn animation(title: Str, grid: Sheet, atlas: Atlas) -> Text {
  (width, height) = (grid.cell_width, grid.cell_height)
  count = grid.cells.size
  var strip = List<Html>()
  for index, scene in grid.cells { strip.push(place(scene, atlas, 0, index * height)) }
  body: Html = """
    {definitions(grid.cells, atlas)}
    <style>@keyframes play \{ to \{ transform: translateY(var(--travel)) } }</style>
    <rect width='{width}' height='{height}' fill='{hex(palette.sky)}'/>
    <svg width='{width}' height='{height}'>
    <g style='--travel: {-count * height}px; animation: play {count * frame_ms}ms steps({count}) infinite'>
    {strip}</g></svg>

    """

  document(title, width, height, animation_zoom, body)
}
