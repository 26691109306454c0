// On the two posters, a thin dark edge sets a pale color off from the paper and the ice.
//
// An edge goes under its shape and reaches beyond it, so it covers none of the color.
import markup
import ./canvas { Color }
import ./colors
import ./palette
import ./svg { hex }

pub const edge_width = 0.75

// Fills an outline with a bird's color, over its edge if it needs one.
pub fn bar(outline: Str, color: Color) -> Html {
  "{edge(outline, color)}<path fill='{hex(color)}' d='{outline}'/>\n"
}

// This is empty unless the color is pale.
pub fn edge(outline: Str, color: Color) -> Html {
  if not colors.is_pale(color) { return "" }
  "<path fill='none' stroke='{hex(palette.ink)}' stroke-width='{2.0 * edge_width}' d='{outline}'/>\n"
}
