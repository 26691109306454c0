// Shares out something that no two birds may have in common, such as their names.
//
// Each list has an item for each bird, in turn order. Values are the same if their keys are.

// A bird has what it's given, or else its plain value if that wasn't given away. Those who lost out
// then each take the first plain value that nobody has.
pub fn share_out<T: Copy + Equal, K: Equal>(plain: [T], given: [T?], key: fn(T) -> K) -> List<T> {
  require given.size == plain.size
  claim result.size == plain.size

  claim every bird, wish in given {
    if wish is some(value) {
      result[bird] == value
    } else if is_held(given, plain[bird], key) {
      plain.has(result[bird])
    } else {
      result[bird] == plain[bird]
    }
  }

  claim if plain.all_distinct(key) and has_no_repeats(given, key) { result.all_distinct(key) }

  // No open bird has a value that was given away.
  claim every bird, wish in given { wish is not none or not is_held(given, result[bird], key) }

  // Two birds are alike only if both were given their values, or both have their plain ones.
  claim every b in 0..result.size {
    every a in 0..b {
      key(result[a]) != key(result[b])
        or (given[a] == result[a] and given[b] == result[b])
        or (plain[a] == result[a] and plain[b] == result[b])
    }
  }

  var held: List<T?> = List.filled_by(plain.size, bird => {
    if given[bird] is none and is_free(given, plain[bird], key) { plain[bird] } else { given[bird] }
  })

  spec kept = held
  for bird in 0..held.size {
    invariant every at in 0..held.size {
      if kept[at] is not none {
        held[at] == kept[at]
      } else if held[at] is some(value) {
        plain.has(value)
      }
    }

    invariant every at in 0..held.size {
      if kept[at] is none and held[at] is some(spare) {
        every other, each in held {
          other == at or each is not some(value) or key(value) != key(spare)
        }
      }
    }

    if held[bird] is none {
      held[bird] = plain.first_where(value => is_free(held, value, key))
    }
  }

  held.map(value => value else panic("there are as many plain values as birds"))
}

fn is_free<T, K: Equal>(held: [T?], value: T, key: fn(T) -> K) -> Bool {
  held.all(each => each is not some(other) or key(other) != key(value))
}

pub spec fn is_held<T: Exact, K: Exact>(held: [T?], value: T, key: fn(T) -> K) -> Bool {
  any each in held { each is some(other) and key(other) == key(value) }
}

pub spec fn has_no_repeats<T: Exact, K: Exact>(held: [T?], key: fn(T) -> K) -> Bool {
  every b in 0..held.size {
    every a in 0..b {
      if held[a] is some(one) and held[b] is some(other) { key(one) != key(other) }
    }
  }
}
