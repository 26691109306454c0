// Has Chromium set names in a narrow font and a wide one, and measure them.
//
// Every name must keep to its room, and one in usual characters must have its natural width.
import exec
import io
import markup
import random
import unicode
import /src/lettering { fitted_label }
import /src/svg

const measure: [u8] = embed "measure_names.js"

// The first and last characters of each run. Names are drawn from one alphabet at a time.
const alphabets: List<List<Text>> = [
  [" ~", "\u{a0}ſ", "ʹʿ", "‐‧", "‹›"],
  ["ƀʯ", "Ḁỿ"],
  ["az", "\u{300}\u{328}"],
  ["Άώ"],
  ["ͰϿ", "ἀῼ"],
  ["Ѐџ"],
  ["Ѡԯ"],
  ["את", "\u{5b0}\u{5c7}", "װ\u{05f4}", "\u{200e}\u{200f}"],
  ["ءي", "،،", "؛؛", "؟؟", "\u{64b}\u{652}", "٠٭", "\u{200c}\u{200d}"],
  ["ٮە", "۰۹"],
  ["Ա֊", "Ⴀჿ"],
  ["₠₿", "℀⅏", "☀➿", "🌀🙏"],
  ["ぁヿ", "一丏", "가갏"],
]

const unusual: List<Text> = ["\u{fdfd}", "\u{2e3b}", "\u{1242b}", "‱", "ஔ", "⟿"]

fn characters(runs: [Text]) -> List<Char> {
  var found = List<Char>()
  for run in runs {
    [first, last] = run.char_list()[..] else panic("a run has two ends")
    for code in Int(first)..=Int(last) {
      if Char.of(u32(code)) is some(each) and unicode.category(each) != :unassigned {
        found.push(each)
      }
    }
  }

  found
}

// Each character is tried as often as a name can have it, and then in mixtures of every length.
fn usual_names() -> List<Text> {
  var names: List<Text> = ["Elizabeth", "O’Neill", "Işıl", "דן", "Zoe\u{308}", "عبد الرحمن"]
  names.push("r’".repeat(10))  // A font may set these two further apart.
  var rng = random.new(1)
  for runs in alphabets {
    letters = characters(runs)
    for letter in letters { names.push("{letter}".repeat(20)) }
    for nth in 0..100 {
      names.push(rng.sample(letters, nth % 20 + 1).map(letter => "{letter}").join(""))
    }
  }

  names
}

// The names as they are on the sheet of moves, and in the map's key.
fn labels(names: [Text], kind: Str) -> Html {
  titles = names.map(name => fitted_label(name, 20, 50, :title, 106))
  entries = names.map(name => fitted_label("{name} line", 20, 50, :name, 110))
  "<g class='{kind} 106'>{titles}</g><g class='{kind} 110'>{entries}</g>"
}

fn main() -> u8 {
  browser: Command = "chromium --headless --no-sandbox --disable-background-networking --user-data-dir=profile --dump-dom names.html"
  exec.check_exists(browser) catch :missing {
    skip_file = Env.get("SKIP_FILE") else panic("there's no Chromium")
    io.save("{skip_file}", "there's no Chromium")
    return 0
  }

  usual = usual_names()
  others = unusual.flat_map(each => [each, "Ann {each}", each.repeat(20)])
  body: Html = "{labels(usual, "usual")}{labels(others, "unusual")}"
  picture = svg.document("Names", 200, 100, 2, body)
  page = concat(["<meta charset='utf-8'>", picture, "<script>", measure, "</script>"])
  io.save("names.html", page)

  found = exec.output(browser, timeout: 5m)
  if found.contains(">0 faults in {2 * (usual.size + others.size)} labels<") { return 0 }
  Console.print(found.first_bytes(8000))
  1
}
