fn letters(plain: Str, given: Str) -> Text {
  wishes = given.char_list().map(letter => if letter == '.' { none } else { some(letter) })
  share_out(plain.char_list(), wishes, letter => letter.lower_ascii())
    .map(letter => "{letter}")
    .join("")
}

// A dot is an open field.
test letters {
  "abcd", "...." => "abcd"
  "abcd", "a..." => "abcd"
  "abcd", "x..." => "xbcd"
  "abcd", "D..." => "Dbca"
  "abcd", "b.d." => "badc"
  "abcd", "..ba" => "cdba"
  "abcd", "x..b" => "xacb"
  "abcd", "dcba" => "dcba"
}

// A slow model of the rule for open fields, which shares no code with `share_out`.
fn share_out_slowly(plain: [Int], given: [Int?]) -> List<Int> {
  var now = Map<Int, Int>(), lost_out = List<Int>()
  for bird, wish in given {
    is_given_to_another = given.has(plain[bird])
    if wish is some(value) {
      now[bird] = value
    } else if is_given_to_another {
      lost_out.push(bird)
    } else {
      now[bird] = plain[bird]
    }
  }

  var spare = plain.filter(value => not now.values().has(value))
  for bird in lost_out { now[bird] = spare.remove(0) }
  List.filled_by(plain.size, bird => now.get(bird) else panic("bird {bird} has nothing"))
}

test "every way of giving six values to four birds matches the slow model" {
  plain: List<Int> = [2, 0, 3, 1]
  for way in 0..7.pow(4) {
    digits = List.filled_by(4, bird => way / 7.pow(bird) % 7)
    given = digits.map(digit => if digit == 6 { none } else { some(digit) })
    values = digits.filter(digit => digit != 6)
    if Set.of(values).size < values.size { continue }
    expect share_out(plain, given, value => value) == share_out_slowly(plain, given)
  }
}
