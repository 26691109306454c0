// A cast as text, with a line for each bird in turn order: name, color, excuse, headwear.
import ./colony { Penguin }

pub fn write(penguins: [Penguin]) -> Text {
  var text = ""
  for penguin in penguins {
    Penguin { name, route, excuse, build } = penguin
    text.add("{name}, {route.name}, {excuse.word}, {build.headwear.word}\n")
  }

  text
}
