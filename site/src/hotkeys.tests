// `key` is what the keyboard's layout types, and `code` is the key's place.
fn shortcut(key: Str, code: Str) -> Shortcut? {
  var listener = Listener()
  find(edit listener, KeyEvent { key, code }, commands)
}

test "on a Colemak keyboard, the key that lowers the current doesn't start the job again" {
  expect shortcut("r", "KeyS") is none
  expect shortcut("r", "KeyR") == :start_again
}

test "on a Cyrillic keyboard, the shortcuts are where a US keyboard has them" {
  expect shortcut("з", "KeyP") == :pause
  expect shortcut("к", "KeyR") == :start_again
  expect shortcut("о", "KeyJ") == :board
  expect shortcut("ь", "KeyM") == :sound
  expect shortcut("l", "KeyP") is none
}
