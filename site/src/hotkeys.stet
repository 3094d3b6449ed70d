// The keys that do something once, unlike the crane's, which are held.
import browser
import unicode
import widgets/shortcuts { Command, Listener }
import ./controls

pub type Shortcut = drop | pause | start_again | take_load_again | board | sound

pub const commands = [
  Command { id: Shortcut.drop, label: "Drop", keys: "space" },
  Command { id: Shortcut.pause, label: "Pause", keys: "p" },
  Command { id: Shortcut.pause, label: "Pause", keys: "escape" },
  Command { id: Shortcut.start_again, label: "Start again", keys: "r" },
  Command { id: Shortcut.take_load_again, label: "Take this load again", keys: "l" },
  Command { id: Shortcut.board, label: "Job board", keys: "j" },
  Command { id: Shortcut.sound, label: "Sound", keys: "m" },
]

pub fn find(edit listener: Listener, event: KeyEvent, among: [Command<Shortcut>]) -> Shortcut? {
  // The crane's keys go by their place, and do nothing else whatever letter a layout puts there.
  claim if controls.works_the_crane(event) { result is none }

  if controls.works_the_crane(event) { return none }
  listener.press(in_latin(event), among)
}

// A key that types a letter of another script stands for the one in its place on a US keyboard.
fn in_latin(event: KeyEvent) -> KeyEvent {
  place = event.code.strip_prefix("Key") else return event
  if not event.key.chars.any(is_of_another_script) { return event }
  KeyEvent { ..event, key: place.lower_ascii() }
}

// Marks count as letters, since Hindi and Thai have vowels and tones on keys of their own.
fn is_of_another_script(typed: Char) -> Bool {
  (unicode.is_letter(typed) or unicode.mark_category(typed) is not none)
    and unicode.script(typed) is not (:latin | :common | :inherited)
}

// These keys open and close sheets, so a repeat would undo its own press. A sheet keeps its keys
// from the page's handler, and so they're stopped at the window, wherever the focus is.
pub fn ignore_repeats() {
  window.on_keydown(event => {
    if event.repeat and event.key is "Escape" | "Enter" | " " {
      event.prevent_default()
      event.stop_propagation()
    }
  }, capture: true)
}
