// The water at the end of the branch line, which fills the rest of the map's right-hand column.
import markup
import random
import ./canvas { Point }
import ./palette
import ./props { Prop }
import ./svg { hex }

const shades = 6

// The terminus needs this much clear water, and so does the whale.
const clearance = 50

pub fn draw(seed: u64, corner: Point, width: Int, height: Int) -> Html {
  var drawn = List<Html>()
  for shade in 1..shades {
    // Each of these darkens everything from its top down.
    top = clearance + (height - clearance) * (shade - 1) / (shades - 1)
    drawn.push("<rect y='{top}' width='{width}' height='{height - top}' opacity='0.17'/>\n")
  }

  var rng = random.new(seed)
  for y in clearance..height - 2 * clearance by 45 {
    drawn.push(shoal(rng.between(10, width - 80), y + rng.below(20), edit rng))
  }

  // So there really was one.
  if height > 2 * clearance { drawn.push(creature(:whale, width / 2 - 26, height - 40, 4)) }

  """
    <rect class='sea' x='{corner.x}' y='{corner.y}' width='{width}' height='{height}' fill='{hex(palette.deep_water)}'/>
    <g transform='translate({corner.x} {corner.y})' shape-rendering='crispEdges'>
    {drawn}</g>

    """
}

fn shoal(x: Int, y: Int, edit rng: random.Rng) -> Html {
  var fishes = List<Html>()
  for nth in 0..rng.between(1, 5) {
    fishes.push(creature(:fish, x + 14 * nth, y + nth % 2 * 12 + rng.below(6), 2))
  }

  Html.join(fishes)
}

fn creature(prop: Prop, x: Int, y: Int, scale: Int) -> Html {
  "<g transform='translate({x} {y}) scale({scale})'>{svg.pixels(prop.draw(palette.water))}</g>\n"
}
