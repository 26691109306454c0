// The small things that penguins hold, and the marks that appear over their heads.
import ./canvas { Canvas, Color }
import ./colors
import ./palette

pub type Prop =
  | alarm
  | puzzle
  | sweat
  | fish
  | ripple
  | splash
  | note
  | dots
  | snore
  | stars
  | puff
  | whoosh
  | flash
  | phone
  | newspaper
  | whale
  | parcel
  | balloon
  | umbrella
  | cup
  | steam
  | broom
  | camera

// Spaces and line breaks separate the rows. A dot is transparent, and `paint` has the other
// letters.
table art(prop: Prop) -> Str {
  :alarm     => "rr rr rr rr .. rr"
  :puzzle    => ".kkk. k...k ...k. ..k.. ..... ..k.."
  :sweat     => ".b. .b. bbb bbb"
  :fish      => "..ggg..g .gkgggg. ..ggg..g"
  :ripple    => ".wwww..........wwww. w...wwwwwwwwwwww...w"
  :note      => "..rr. ..r.r ..r.. rrr.. rr..."
  :dots      => ".ggggggg. gwwwwwwwg gwkwkwkwg gwwwwwwwg .ggggggg. ....g...."
  :snore     => "rrrr ..r. .r.. rrrr"
  :stars     => ".r....... rrr....r. .r....rrr .......r."
  :puff      => "..b..b b..... ..bb.b b..... ..b..b"
  :whoosh    => "gggg. ..... .gggg ..... ggg.."
  :flash     => "y..y..y .y.y.y. ..yyy.. yyywyyy ..yyy.. .y.y.y. y..y..y"
  :phone     => "dddd dbbd dbbd dbbd dddd dddd"
  :cup       => "rnnnr.. rrrrrrr rwwwr.r rrrrrrr .rrr... ggggg.."
  :steam     => ".g.. g..g .g.g ..g."
  :camera    => ".kk..gg. rrrrrrrr rrrkkrrr rrkbwkrr ggkbbkgg gggkkggg"
  :splash    => splash
  :newspaper => newspaper
  :whale     => whale
  :parcel    => parcel
  :balloon   => balloon
  :umbrella  => umbrella
  :broom     => broom
}

const splash = """
  b....b........b....b
  .....w........w.....
  .bw..bw......wb..wb.
  ..bw..bw....wb..wb..
  ...bwwbww..wwbwwb...
  ..wwwwwwwwwwwwwwww..
  """

const newspaper = """
  gggggg.gggggg
  gwwwwwgwwwwwg
  gwkkkwgwkwkwg
  gwwwwwgwwkwwg
  gwgggwgwkwkwg
  gwwwwwgwwwwwg
  gwgggwgwgggwg
  gwwwwwgwwwwwg
  ggggggggggggg
  """

const whale = """
  ...b.b.......
  ....b........
  ..dddd....d.d
  .dddddd....d.
  ddwddddddddd.
  ddddddddddd..
  .gggggggg....
  """

const parcel = """
  nnnnnnnndddnnnnnnnnn
  ntttttttrrrttttttttn
  ntttttttrrrttttttttn
  nttkttttrrrttttttttn
  ntkkktttrrrttttttttn
  nttkttttrrrttttttttn
  drrrrrrrrrrrrrrrrrrd
  drrrrrrrrrrrrrrrrrrd
  ntttttttrrrttttttttn
  ntttttttrrrtwwwwwwtn
  ntttttttrrrtwggggwtn
  ntttttttrrrtwwwwwwtn
  ntttttttrrrttttttttn
  nnnnnnnndddnnnnnnnnn
  """

const balloon = """
  ..rrr..
  .rrrrr.
  rrwrrrr
  rwrrrrr
  rrrrrrd
  rrrrrrd
  .rrrrd.
  ..rdd..
  ...d...
  ...k...
  ...k...
  ...k...
  ...k...
  ...k...
  ...k...
  """

const umbrella = """
  .........k.........
  .....rrrwwwrrr.....
  ...rrrrwwwwwrrrr...
  .rrrrrrwwwwwrrrrrr.
  rrrrrrwwwwwwwrrrrrr
  dd.dddgggkgggddd.dd
  .........k.........
  .........k.........
  .........k.........
  .........k.........
  .........k.........
  .........k.........
  .........k.........
  .........k.........
  .........k.........
  ........kk.........
  """

const broom = """
  n........
  n........
  .n.......
  .n.......
  ..n......
  ..n......
  ...n.....
  ...n.....
  ....n....
  ...rrrr..
  ...yyyyy.
  ..yytyyty
  ..ytyytyy
  """

table paint(letter: u8, route: Color) -> Color? {
  '.' | _ => none
  'r' | _ => route
  'd' | _ => colors.shaded(route)
  'k' | _ => palette.ink
  'w' | _ => palette.white
  'g' | _ => palette.steel
  'b' | _ => palette.water
  'y' | _ => palette.straw
  't' | _ => palette.cardboard
  'n' | _ => colors.shaded(palette.cardboard)
  _   | _ => panic("the art only uses these letters")
}

pub fn Prop.draw(self, route: Color) -> Canvas {
  rows = art(self).words().list()
  var canvas = Canvas(rows[0].size, rows.size)
  for y, row in rows {
    for x, letter in row.bytes { canvas.paint(x, y, paint(letter, route)) }
  }

  canvas
}

test "every prop is a rectangle of known letters" {
  prop = each(Prop.all)
  expect art(prop).words().all(row => row.size == prop.draw(0).width)
}
