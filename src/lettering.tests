import ./tracing { attribute, number }

fn fitted(words: Str) -> Text { fitted_label(words, 20, 100, :title, 106).into_text() }

test "a short name in Latin letters is an ordinary label" {
  name = each("Quentin", "Zoë", "O'Neil", "A & B")
  expect fitted(name) == label(name, 20, 100, :title).text()
}

test "a long name is set smaller, at its natural width" {
  (letter, size) = each(("W", 4.4), ("i", 13.2), ("É", 6.0), ("Щ", 3.7), ("企", 4.4), ("🐧", 3.7))
  tag = fitted(letter.repeat(20))
  expect number(attribute(tag, "font-size")) == size
  expect not tag.contains("textLength")
}

test "a long name in unusual characters is set smaller, and held to its room" {
  tag = fitted(each("\u{fdfd}".repeat(20), "W".repeat(19) + "\u{2e3b}"))
  expect 4.0 < number(attribute(tag, "font-size")) < 19.0
  expect 100.0 < number(attribute(tag, "textLength")) <= 106.0
  expect attribute(tag, "lengthAdjust") == "spacingAndGlyphs"
}

test "an accent beside a narrow letter is allowed for" {
  expect attribute(fitted(each("ľ", "l\u{30c}").repeat(10)), "font-size") == "14.7"
}

test "one character of unknown width is held to a length too" {
  expect number(attribute(fitted(each("\u{fdfd}", "\u{2e3b}", "\u{1242b}")), "textLength")) < 25.0
}

test "a name isn't stretched to make room for characters that take none" {
  expect not fitted("A" + "\u{200b}".repeat(5)).contains("textLength")
  expect number(attribute(fitted("\u{2e3b}" + "\u{200b}".repeat(5)), "textLength")) < 30.0
}

test "a pile of accents is set small enough to stay on its own line" {
  expect attribute(fitted("a" + "\u{301}".repeat(19)), "font-size") == "1.9"
}

test "a name is written as it is, with its run of spaces, and can't add markup" {
  expect fitted("<a>  & b").ends_with(" xml:space='preserve'>&lt;a&gt;  &amp; b</text>\n")
}

test "any words are given a size, and no more than their room" (words: Text) {
  source = fitted(words.first_bytes(25))
  tag = source.cut('>').0
  expect 0.0 < number(attribute(tag, "font-size")) <= 19.0
  if tag.contains("textLength") { expect 0.0 < number(attribute(tag, "textLength")) <= 106.0 }
}

test "a name isn't given a length that would stretch it, on either poster" {
  name = each("Elizabeth", "O’Neill", "Işıl", "דן")
  expect not fitted(name).contains("textLength")
  expect not fitted_label("{name} line", 20, 100, :name, 110).text().contains("textLength")
}
