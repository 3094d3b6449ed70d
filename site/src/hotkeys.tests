// `key` is what the keyboard's layout types, and `code` is the key's place.
fn shortcut(key: Str, code: Str) -> Shortcut? {
  var listener = Listener()
  find(edit listener, KeyEvent { key, code }, commands)
}

test "on a Colemak keyboard, the key that lowers the current doesn't start the job again" {
  expect shortcut("r", "KeyS") is none
  expect shortcut("r", "KeyR") == :start_again
}
