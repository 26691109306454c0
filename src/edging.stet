// On the two posters, a thin dark edge sets a pale color off from the paper and the ice.
//
// An edge goes under its shape and reaches beyond it, so it covers none of the color.
import markup
import ./canvas { Color }
import ./colors
import ./palette
import ./svg { hex }

const edge_width = 0.75

// Returns none for a color that needs no edge.
fn edge_color(color: Color) -> Color? {
  if colors.is_pale(color) { palette.ink } else { none }
}

// An outline that's filled with a bird's color.
pub data Bar { outline: Text, color: Color }

pub fn Bar.draw(self) -> Html { "{@edge()}{@fill()}" }

pub fn Bar.fill(self) -> Html { "<path fill='{hex(@color)}' d='{@outline}'/>\n" }

// This is empty unless the color is pale.
pub fn Bar.edge(self) -> Html {
  dark = edge_color(@color) else return ""
  "<path fill='none' stroke='{hex(dark)}' stroke-width='{2.0 * edge_width}' d='{@outline}'/>\n"
}

// The edge of a polyline that's `width` wide. This is empty unless the color is pale.
pub fn line_edge(points: Str, width: Int, color: Color) -> Html {
  dark = edge_color(color) else return ""
  edged_width = F64(width) + 2.0 * edge_width
  """
    <polyline fill='none' stroke='{hex(dark)}' stroke-width='{edged_width}' stroke-linejoin='round' points='{points}'/>

    """
}

// The color down the middle of a hollow line. White wouldn't show in a pale one.
pub fn core_color(color: Color) -> Color { edge_color(color) else palette.white }
