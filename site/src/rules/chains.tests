import ./pieces { Kind }

// Hangs each piece in turn at full current. Its id is its place in the list.
fn hung(pieces: [(Kind, Holder)]) -> Chains {
  var chains = Chains()
  chains.set_forces(100, 100)
  for id, (kind, holder) in pieces {
    if not chains.cling(Piece { id, kind }, holder) { panic("the {kind.noun} didn't cling") }
  }

  chains
}

fn ids(chains: Chains) -> List<Size> { chains.links.map(link => link.piece.id) }

// What each link needs for the weight that it has now.
fn needs(chains: Chains) -> List<Int> {
  chains.links.map(link => need(chains.links, link, chains.strain))
}

// A car, with a drum and a cog on it, and a spring dangling from the drum.
fn cluttered_car() -> Chains {
  hung([(:hatchback, :magnet), (:drum, :piece(0)), (:spring, :piece(1)), (:cog, :piece(0))])
}

test "a link needs current for all that hangs below it, in a field that fades down the chain" {
  chains = cluttered_car()

  // These are 950 kg on 2700, 105 kg on 169, 25 kg on 42 and 45 kg on 97.
  expect needs(chains) == [36, 63, 60, 47]
}

test "a slow dip sheds the weakest first, along with what hangs below it" {
  var chains = cluttered_car()
  steps: List<(Percent, List<Size>)> = [
    (63, [0, 1, 2, 3]),
    (62, [0, 3]),
    (47, [0, 3]),
    (46, [0]),
    (30, [0]),
    (29, []),
  ]
  for (current, left) in steps {
    chains.set_forces(current, 100)
    expect ids(chains) == left
  }
}

test "a sudden dip keeps a car that can hold once its clutter has gone" {
  var chains = cluttered_car()
  chains.set_forces(31, 100)
  expect ids(chains) == [0]
}

test "when two links tie, the piece that has hung longer goes, and takes the other with it" {
  var chains = hung([(:girder, :magnet), (:radiator, :piece(0))])
  expect needs(chains) == [20, 20]
  chains.set_forces(19, 100)
  expect ids(chains).is_empty()
}

test "a swing shakes off what held at rest" {
  var chains = cluttered_car()
  chains.set_forces(70, 100)
  expect ids(chains) == [0, 1, 2, 3]
  chains.set_forces(70, 120)
  expect ids(chains) == [0, 3]
}

test "when the top of a chain goes, all of it goes" {
  var chains = hung([(:spring, :magnet), (:drum, :piece(0)), (:spring, :piece(1)), (:cog, :magnet)])

  // The top spring has 130 kg on a strength of 150. The links below it need only 25 and 24.
  chains.set_forces(86, 100)
  expect ids(chains) == [3]
}

test "a piece doesn't cling if a link further up couldn't bear it" {
  var chains = hung([(:spring, :magnet), (:drum, :piece(0))])
  expect not chains.cling(Piece { id: 2, kind: :drum }, :piece(1))
  expect chains.cling(Piece { id: 2, kind: :spring }, :piece(1))
}

test "nothing clings twice, or to a piece that isn't hanging" {
  var chains = hung([(:drum, :magnet)])
  expect not chains.cling(Piece { id: 0, kind: :drum }, :magnet)
  expect not chains.cling(Piece { id: 1, kind: :cog }, :piece(7))
}

test "the magnet takes just the kinds that have iron" (kind: Kind) {
  var chains = hung([])
  expect chains.cling(Piece { id: 0, kind }, :magnet)
    == (kind is not (:tire | :crate | :boiler | :dinghy))
}

// The first current is what the piece needs on the magnet, and the second what a spring needs to
// hang from it.
test "each kind of steel lets go at its own current, and hands on its own share of the field" {
  figures: List<(Kind, Int, Int, Int)> = [
    (:hatchback, 800, 30, 47),
    (:sedan, 1000, 35, 47),
    (:van, 1300, 40, 50),
    (:managers_car, 1100, 43, 47),
    (:girder, 220, 15, 19),
    (:safe, 420, 47, 34),
    (:fridge, 130, 22, 28),
    (:washer, 110, 21, 28),
    (:drum, 80, 18, 21),
    (:radiator, 70, 18, 20),
    (:cog, 45, 17, 19),
    (:pipe, 35, 18, 19),
    (:spring, 25, 17, 19),
  ]
  expect figures.map(row => row.0) == Kind.all.filter(kind => kind.has_iron)
  for (kind, weight, flag, flag_below) in figures {
    (alone, pair) = (hung([(kind, :magnet)]), hung([(kind, :magnet), (:spring, :piece(0))]))
    expect (kind, kind.weight, needs(alone)[0], needs(pair)[1]) == (kind, weight, flag, flag_below)
  }
}

// Offers each piece to the magnet, or to one of the first four that hang, as its number says.
pub fn heaped(pieces: [(Kind, u8)], blue_id: Int? = none) -> Chains {
  var chains = hung([])
  for id, (kind, pick) in pieces {
    holder: Holder = if chains.links.get(pick % 4) is some(link) {
      :piece(link.piece.id)
    } else {
      :magnet
    }

    _ = chains.cling(Piece { id, kind, paint: if id == blue_id { :blue } else { :bare } }, holder)
  }

  chains
}

test "a sudden dip ends as a slow one does" (pieces: [(Kind, u8)], current: Percent) {
  var sudden = heaped(pieces)
  var slow = copy sudden
  for step in reverse current..=100 { slow.set_forces(step, 100) }
  sudden.set_forces(current, 100)
  expect ids(sudden) == ids(slow)
}

test "at any swing, a dip to a flag keeps its piece, and one percent less drops it" (
  pieces: [(Kind, u8)],
  strain: Strain,
) {
  var chains = heaped(pieces)
  chains.set_forces(100, strain)
  expect chains.flags().map(flag => flag.piece.id).sorted() == ids(chains)
  for flag in chains.flags() {
    var dipped = copy chains
    dipped.set_forces(flag.need, strain)
    expect dipped.holds(flag.piece.id)
    dipped.set_forces(flag.need - 1, strain)
    expect not dipped.holds(flag.piece.id)
  }
}
