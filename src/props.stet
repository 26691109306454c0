// The small things that penguins hold, and the marks that appear over their heads.
import ./canvas { Canvas, Color }
import ./palette

// In the art, a slash starts a new row, a dot is transparent and each letter is one of `paint`'s.
pub table Prop | art: Str {
  alarm        | "rr/rr/rr/rr/../rr"
  puzzle       | ".kkk./k...k/...k./..k../...../..k.."
  sweat        | ".b./.b./bbb/bbb"
  fish         | "..ggg..g/.gkgggg./..ggg..g"
  ripple       | ".wwww..........wwww./w...wwwwwwwwwwww...w"
  splash       | "b....b........b....b/.....w........w...../.bw..bw......wb..wb./..bw..bw....wb..wb../...bwwbww..wwbwwb.../..wwwwwwwwwwwwwwww.."
}

table paint(letter: u8, route: Color) -> Color? {
  '.' | _ => none
  'r' | _ => route
  'd' | _ => palette.shaded(route)
  'k' | _ => palette.ink
  'w' | _ => palette.white
  'g' | _ => palette.steel
  'b' | _ => palette.water
  't' | _ => palette.cardboard
  'n' | _ => palette.shaded(palette.cardboard)
  _   | _ => panic("the art only uses these letters")
}

pub fn Prop.draw(self, route: Color) -> Canvas {
  rows = @art.split('/').list()
  var canvas = Canvas(rows[0].size, rows.size)
  for y, row in rows {
    for x, letter in row.bytes { canvas.paint(x, y, paint(letter, route)) }
  }

  canvas
}

test "every prop is a rectangle of known letters" {
  prop = each(Prop.all)
  expect prop.art.split('/').all(row => row.size == prop.draw(0).width)
}
