// `key` is what the keyboard's layout types, and `code` is the key's place.
fn shortcut(key: Str, code: Str) -> Shortcut? {
  var listener = Listener()
  find(edit listener, KeyEvent { key, code }, commands)
}

test "on a Colemak keyboard, the key that lowers the current doesn't start the job again" {
  expect shortcut("r", "KeyS") is none
  expect shortcut("r", "KeyR") == :start_again
}

test "on a Cyrillic keyboard, the shortcuts are where a US keyboard has them" {
  expect shortcut("з", "KeyP") == :pause
  expect shortcut("к", "KeyR") == :start_again
  expect shortcut("о", "KeyJ") == :board
  expect shortcut("ь", "KeyM") == :sound
  expect shortcut("д", "KeyL") == :take_load_again
  expect shortcut("x", "KeyP") is none
}

test "on a Dvorak keyboard, L goes by its letter and not by its place" {
  expect shortcut("l", "KeyP") == :take_load_again and shortcut("n", "KeyL") is none
}

fn with_each_modifier(key: Str, code: Str) -> List<Shortcut?> {
  plain = KeyEvent { key, code }
  [
    plain,
    KeyEvent { ..plain, shift: true },
    KeyEvent { ..plain, ctrl: true },
    KeyEvent { ..plain, alt: true },
    KeyEvent { ..plain, meta: true },
  ].map(event => {
    var listener = Listener()
    find(edit listener, event, commands)
  })
}

const us_letters = "ABCDEFGHIJKLMNOPQRSTUVWXYZ"

test "a letter of any other script, in any place, does what a US keyboard does there" {
  // These are Cyrillic, Greek, Hebrew, Arabic, Armenian, Georgian, Thai, Devanagari and Hangul,
  // with capitals, and with the vowel and tone signs that have keys of their own.
  typed = each("з", "З", "ї", "π", "Ρ", "פ", "ح", "պ", "პ", "พ", "\u{e48}", "ज", "\u{940}", "ㅔ")
  for place in us_letters.chars {
    code = "Key{place}"
    expect (code, with_each_modifier(typed, code))
      == (code, with_each_modifier("{place.lower_ascii()}", code))
  }
}

test "a Latin letter, a sign or a named key does the same in every place but the crane's" {
  typed =
    each("p", "R", "j", "m", "l", "é", "ı", "ß", "ọ", "µ", ";", "№", "\u{301}", "٣", "Dead", "")
  for place in us_letters.chars {
    if place is 'W' | 'S' { continue }
    expect (place, with_each_modifier(typed, "Key{place}"))
      == (place, with_each_modifier(typed, ""))
  }
}

test "a letter that isn't Latin does nothing where a US keyboard has no letter" {
  expect shortcut("ж", each("Semicolon", "BracketLeft", "Digit1", "")) is none
}
