// Which of the flags' numbers the fader shows, and where. Places and widths are in thousandths of
// its length, so a number's own place is ten times that number.
import ./rules/chains { Flag }

// `place` is where its middle goes.
pub data Number { need: Int, place: Int, is_blue: Bool = false }

// The flags come with the highest first, and each number is `width` wide.
pub fn numbers(flags: [Flag], width: Size) -> List<Number> {
  // No number is partly covered, and none is shown twice.
  claim every i in 0..result.size {
    every j in 0..i { are_apart(result[i], result[j], width) }
  }

  claim every number in result {
    any flag in flags { flag.need == number.need }
  }

  claim if flags.first() is some(highest) {
    any number in result { number.need == highest.need }
  }

  claim if flags.first_where(flag => flag.piece.is_blue()) is some(blue) {
    any number in result { number.need == blue.need and number.is_blue }
  }

  // A number is left out only if it has no room.
  claim every flag in flags {
    any number in result {
      number.need == flag.need or (number.place - flag.need * 10).abs() < width
    }
  }

  highest = flags.first() else return []
  var shown = match flags.first_where(flag => flag.piece.is_blue()) {
    some(blue) => both(highest.need, blue.need, width)
    none => [in_place(highest.need)]
  }

  for flag in flags {
    number = in_place(flag.need)
    if shown.all(other => are_apart(number, other, width)) { shown.push(number) }
  }

  shown
}

fn in_place(need: Int) -> Number { Number { need, place: need * 10 } }

fn are_apart(a: Number, b: Number, width: Size) -> Bool {
  a.need != b.need and (a.place - b.place).abs() >= width
}

// These two always show. If they'd overlap they stand side by side, short of the fader's end.
fn both(highest: Int, blue: Int, width: Size) -> List<Number> {
  if blue == highest { return [Number { ..in_place(blue), is_blue: true }] }
  overlap = max(width - (highest - blue) * 10, 0)
  right = min(highest * 10 + overlap / 2, 1000)
  [
    Number { need: highest, place: right },
    Number { need: blue, place: min(blue * 10, right - width), is_blue: true },
  ]
}
