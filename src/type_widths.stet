// The most room that words take in bold type, in ems.
//
// The viewer picks the font, so these allow for a wide face, such as DejaVu Sans.
// test/names_in_a_browser.stet checks them in Chromium.
import unicode

pub data Extent {
  ems: F64,
  is_guessed: Bool,   // whether there's an unusual character, so that `ems` may be too little
  most_accents: Int,  // on any one letter
}

pub fn measure(words: Str) -> Extent {
  var extent = Extent { ems: 0.0, is_guessed: false, most_accents: 0 }
  for glyph in unicode.graphemes(words) {
    known = widest_ems(glyph)
    extent.ems += known else guessed_ems(glyph)
    if known is none { extent.is_guessed = true }
    extent.most_accents = max(extent.most_accents, accent_count(glyph))
  }

  extent
}

fn widest_ems(glyph: Str) -> F64? {
  var ems = 0.0
  for character in unicode.nfc(glyph).chars { ems += try widest(character) }
  ems
}

// The guess goes by the columns that a terminal would give the glyph, and is what `widest` allows
// for a usual one of that kind. A wrong guess only squeezes or stretches the name.
fn guessed_ems(glyph: Str) -> F64 {
  match unicode.display_width(glyph) {
    0 => 0.1     // an accent, or something invisible
    1 => 0.88    // a capital letter
    else => 1.2  // a Chinese character
  }
}

fn accent_count(glyph: Str) -> Int {
  glyph.char_list().count(each => unicode.category(each) is :nonspacing_mark | :enclosing_mark)
}

// Returns none for an unusual character, which may be of any width.
fn widest(character: Char) -> F64? {
  if exception(character) is some(ems) { return ems }

  // An accent can widen a narrow letter, so of the exceptions only the wide ones carry over.
  base = unicode.nfd("{character}").char_list()[0]
  by_case = if unicode.is_lower(base) or base.is_digit() { 0.72 } else { 0.88 }
  if base is ' '..='~' { return max(by_case, exception(base) else by_case) }

  match character {
    // The plain alphabets
    '\u{a0}'..='\u{17f}' => by_case   // Latin
    '\u{384}'..='\u{3ce}' => by_case  // Greek
    '\u{400}'..='\u{45f}' => by_case  // Cyrillic
    '\u{5d0}'..='\u{5f4}' => 0.8      // Hebrew
    '\u{620}'..='\u{64a}' => 1.1      // Arabic

    // Accents and vowel points, and what joins letters or sets their direction
    '\u{300}'..='\u{34f}' | '\u{5b0}'..='\u{5bd}' | '\u{5c1}' | '\u{5c2}' => 0.1
    '\u{64b}'..='\u{655}' | '\u{670}' => 0.1
    '\u{61c}' | '\u{200b}'..='\u{200f}' | '\u{2060}' | '\u{feff}' => 0.1

    // Punctuation, digits, and rarer accents, which a font may show as boxes
    '\u{2b0}'..='\u{36f}' | '\u{591}'..='\u{5c7}' | '\u{60c}'..='\u{66d}' => 0.72
    '\u{6f0}'..='\u{6f9}' | '\u{2010}'..='\u{2027}' | '\u{2039}' | '\u{203a}' => 0.72
    '\u{2000}'..='\u{200a}' | '\u{202f}' | '\u{2032}'..='\u{2037}' => 1.1
    '\u{fe0e}' | '\u{fe0f}' => 0.72  // These can turn a sign into an emoji.

    // Chinese, Japanese and Korean, which are square
    '\u{3000}'..='\u{30ff}' | '\u{3400}'..='\u{9fff}' | '\u{ac00}'..='\u{d7a3}' => 1.2
    '\u{ff01}'..='\u{ff60}' => 1.2

    '\u{66e}'..='\u{6d5}' | '\u{750}'..='\u{77f}' => 1.45  // more Arabic
    '\u{1f1e6}'..='\u{1faff}' => 1.4                       // emoji

    // More Latin, Greek and Cyrillic, with Armenian and Georgian, and then signs
    '\u{180}'..='\u{58f}' | '\u{10a0}'..='\u{10ff}' | '\u{1e00}'..='\u{1fff}' => 1.7
    '\u{20a0}'..='\u{20bf}' | '\u{2100}'..='\u{214f}' | '\u{2600}'..='\u{27bf}' => 1.7
    else => none
  }
}

// Those that are much narrower than the others of their kind, and all that are wider.
fn exception(character: Char) -> F64? {
  match character {
    'i' | 'j' | 'l' | 'I' | ' ' | '.' | '\'' | 'ı' => 0.4
    'f' | 'r' | 't' | '-' | '‘' | '’' => 0.5
    'µ' | 'ħ' | 'μ' | 'π' | 'σ' | 'φ' | 'ψ' | 'д' | 'л' | 'м' | 'ц' | 'ъ' | 'ћ' => 0.88
    'ω' | 'ώ' | 'ы' | 'Ό' | 'Ώ' | 'Ђ' | 'Д' | 'Ц' | 'Ơ' | 'Ớ' | 'Ờ' | 'Ở' | 'Ỡ' | 'Ợ' => 0.96
    '©' | '®' | '¼' | '½' | '¾' | '—' | '―' | '…' | 'Ħ' | 'ŉ' | 'Ή' | 'Ύ' | 'Μ' => 1.1
    'М' | 'Ф' | 'Ъ' | 'Ы' | 'ж' | 'ф' | 'ш' | 'ю' | 'љ' | 'њ' => 1.1
    'm' | 'w' | 'M' | 'W' | '@' | '%' | 'Æ' | 'æ' | 'Œ' | 'œ' | 'Љ' | 'Њ' | 'Ю' | 'щ' => 1.2
    'Ж' | 'Ш' | 'Щ' => 1.4
    '😴' => 1.7

    // In Arabic, each is for the letter's widest form.
    '\u{622}' | '\u{623}' | '\u{625}' | '\u{627}' => 0.4  // alef
    '\u{629}' | '\u{62c}'..='\u{632}' | '\u{645}' | '\u{647}' | '\u{648}' => 0.8
    '\u{633}'..='\u{636}' | '\u{641}' => 1.45  // seen to dad, and feh
    else => none
  }
}
