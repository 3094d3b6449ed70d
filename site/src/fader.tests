import ./rules/pieces { Percent, Piece }

// A number is this wide on a phone that's 390 pixels across.
const on_a_phone = 78

fn flags_at(clutter: [Int], blue: Int?) -> List<Flag> {
  var flags = clutter.map(need => Flag { piece: Piece { id: 1, kind: :cog }, need })
  if blue is some(need) {
    flags.push(Flag { piece: Piece { id: 0, kind: :hatchback, paint: :blue }, need })
  }

  flags.sorted_by(flag => -flag.need)
}

// Each number and its place, from left to right.
fn shown(clutter: [Int], blue: Int?, width: Size = on_a_phone) -> List<(Int, Int)> {
  numbers(flags_at(clutter, blue), width)
    .sorted_by(number => number.place)
    .map(number => (number.need, number.place))
}

test "equal numbers share a flag, which is blue if the blue one is among them" {
  expect shown([80, 80, 63, 63], 30) == [(30, 300), (63, 630), (80, 800)]
  expect numbers(flags_at([68], 68), on_a_phone) == [Number { need: 68, place: 680, is_blue: true }]
  expect shown([], none).is_empty()
}

test "in a crowd, the blue one's number and the highest show, and the rest as there's room" {
  expect shown([56, 60, 63], 55) == [(55, 550), (63, 630)]
  expect shown([56, 60, 63], 55, width: 30) == [(55, 550), (60, 600), (63, 630)]
  expect shown([56, 60, 63, 20], none) == [(20, 200), (63, 630)]
}

test "when the blue one's number and the highest would overlap, they stand side by side" {
  expect shown([56], 55) == [(55, 516), (56, 594)]
  expect shown([100], 99) == [(99, 922), (100, 1000)]
}

test "the numbers are in order along the fader, each near its own place" (
  clutter: [Percent],
  blue: Percent?,
  width: u8,
) {
  found = shown(clutter.map(need => Int(need)), blue.map(need => Int(need)), width: width)
  expect found == found.sorted()
  expect found.all(((need, place)) => place <= 1000 and (place - need * 10).abs() <= width)
}
