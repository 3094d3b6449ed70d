import ../physics/body { Body }
import ../physics/vector { xy }
import ../rules/pieces { Kind }
import ./layout
import ./shapes

// A few pieces and a magnet, which starts at x = 3.
type Bench { pieces: List<Piece>, world: World, magnet: Magnet = Magnet {} }

fn bench(places: [(Kind, F64, F64)]) -> Bench {
  bodies = places.map(((kind, x, y)) => Body { ..shapes.body(kind), position: xy(x, y) })
  Bench {
    pieces: List.filled_by(places.size, id => Piece { id, kind: places[id].0 }),
    world: World {
      bodies: bodies + [crane.new_magnet()] + layout.bounds.map(Body.wall),
      cable: crane.new_cable(places.size),
    },
  }
}

fn Bench.step(edit self, height: F64, current: Percent) {
  crane.operate(edit @world, crane.levers_toward(@world, xy(3.0, height)))
  @world.step(@magnet.step(@pieces, edit @world, current))
}

// Spends five seconds taking the magnet to a height.
fn Bench.go(edit self, height: F64, current: Percent) {
  for _ in 0..300 { @step(height, current) }
}

fn Bench.airborne(self) -> List<Kind> {
  @pieces.filter(piece => @world.bodies[piece.id].position.y > 3.0).map(piece => piece.kind)
}

fn lifted(places: [(Kind, F64, F64)], current: Percent) -> Bench {
  var scene = bench(places)
  scene.go(0.0, current)
  scene.go(8.0, current)
  scene
}

test "a car comes up with enough current, and not with less" {
  expect lifted([(:hatchback, 3.3, 0.7)], 36).airborne() == [:hatchback]
  expect lifted([(:hatchback, 3.3, 0.7)], 29).airborne().is_empty()
}

test "a car that hangs at 30% clings only with 3% to spare" {
  expect lifted([(:hatchback, 3.3, 0.7)], 33).magnet.chains.holds(0)
  expect not lifted([(:hatchback, 3.3, 0.7)], 32).magnet.chains.holds(0)
}

test "a piece that has fallen can't cling again for three quarters of a second" {
  var scene = bench([(:hatchback, 3.3, 0.7)])
  scene.go(0.0, 50)
  scene.step(0.0, 0)
  for _ in 0..44 { scene.step(0.0, 50) }
  expect not scene.magnet.chains.holds(0)
  scene.step(0.0, 50)
  expect scene.magnet.chains.holds(0)
}

test "a piece that's dragged from its pin is torn off, with all that hangs below it" {
  (meters, left) = each((0.3, 2), (0.4, 0))
  var scene = lifted([(:washer, 3.0, 0.5), (:washer, 3.0, 1.5)], 80)
  for id in 0..2 { scene.world.bodies[id].position.y -= meters }
  scene.step(8.0, 80)
  expect scene.magnet.chains.links.size == left and scene.world.pins.size == left
}

test "a swing that adds half to the weight counts in full, unless it's only a jolt" {
  (steps, strain) = each((1, 107), (60, 150))
  var scene = bench([])

  // The magnet is 4.9 meters below the trolley, so this adds 4.9² / (9.8 × 4.9).
  scene.world.bodies[0].velocity = xy(4.91, 0.0)
  for _ in 0..steps { _ = scene.magnet.step([], edit scene.world, 50) }
  expect scene.magnet.chains.strain == strain
}

test "a chain grows as long as it can bear" {
  // The top pipe can bear 200 kg, which is five of these and not six.
  scene = lifted(List.filled_by(6, i => (Kind.pipe, 3.0, 0.13 + 0.26 * F64(i))), 100)
  expect scene.magnet.chains.links.map(link => link.chain.size) == [1, 2, 3, 4, 5]
}

test "a girder brings up the eight springs that it's lying on, and then the pipes under them" {
  pipes = List.filled_by(3, i => (Kind.pipe, 1.4 + 1.6 * F64(i), 0.13))
  springs = List.filled_by(8, i => (Kind.spring, 1.25 + 0.5 * F64(i), 0.66))
  scene = lifted(pipes + springs + [(Kind.girder, 3.0, 1.29)], 100)
  expect scene.magnet.chains.links.size == 12 and scene.airborne().size == 12
}

test "a hanging piece pulls on steel, with the strength of the link that they would make" {
  // The drum is 45 cm below the girder's end, where it gets 49% of 90% of its grip of 470 kg.
  var scene = bench([(:girder, 3.0, 6.975), (:drum, 5.0, 5.775)])
  scene.magnet.chains.set_forces(100, 100)
  expect scene.magnet.chains.cling(scene.pieces[0], :magnet)
  [tug] = field.tugs(scene.pieces, scene.world, scene.magnet.chains, [])
    else panic("there isn't one pull")
  expect tug.holder == :piece(0) and (tug.force / 9.8).is_near(207.27, 0.01)
}

test "clutter comes too, and a dip drops it and keeps the car" {
  var scene = lifted([(:hatchback, 3.3, 0.7), (:drum, 5.5, 0.53)], 80)
  expect scene.airborne() == [:hatchback, :drum]
  expect scene.magnet.chains.links[1].holder() == :piece(0)
  scene.go(8.0, 40)
  expect scene.airborne() == [:hatchback]
  scene.go(8.0, 0)
  expect scene.airborne().is_empty() and scene.world.pins.is_empty()
}

test "every kind with iron is pulled from a distance, and no other kind is" (kind: Kind) {
  var on = bench([(kind, 4.5, 0.8)]), off = bench([(kind, 4.5, 0.8)])
  on.go(2.6, 100)
  off.go(2.6, 0)
  expect (on.world.bodies[0] == off.world.bodies[0]) == not kind.has_iron
}

test "every piece of steel in a crowd is pulled toward the magnet, however many already hang" {
  // The pieces are in a ring around the magnet, and every kind is there twice.
  kinds = Kind.all[..] + Kind.all
  var scene = bench(List.filled_by(kinds.size, i => {
    place = xy(3.0, 7.5) + xy(3.5, 0.0).turned(F64(i) * 0.18)
    (kinds[i], place.x, place.y)
  }))

  steel = scene.pieces.filter(piece => piece.kind.has_iron)
  hanging = each(0..=steel.size)
  scene.magnet.chains.set_forces(100, 100)
  for piece in steel[..hanging] { expect scene.magnet.chains.cling(piece, :magnet) }

  forces = scene.magnet.step(scene.pieces, edit scene.world, 100)
  expect scene.magnet.tugs.map(tug => tug.piece) == steel[hanging..]
  for tug in scene.magnet.tugs {
    [pull] = forces.filter(force => force.body == tug.piece.id) else panic("it isn't pulled once")
    expect pull.force.dot(tug.from - pull.at) > 0.0
  }

  // Whatever pulls is pulled back just as hard.
  expect xy(forces.sum(each => each.force.x), forces.sum(each => each.force.y)).length() < 0.001
}

test "a row of loose pieces all move, and the crate among them doesn't" {
  places: List<(Kind, F64, F64)> = [
    (:spring, 0.5, 5.5), (:cog, 1.7, 5.5), (:drum, 3.0, 5.5), (:cog, 4.3, 5.5), (:spring, 5.5, 5.5),
    (:pipe, 0.9, 9.5), (:washer, 5.5, 9.5), (:crate, 5.5, 7.5),
  ]
  var on = bench(places), off = bench(places)
  on.step(7.5, 100)
  off.step(7.5, 0)
  for piece in on.pieces {
    body = on.world.bodies[piece.id]
    gain = body.velocity - off.world.bodies[piece.id].velocity
    expect if piece.kind.has_iron {
      gain.dot(xy(3.0, 7.5) - body.position) > 0.0
    } else {
      gain.length() == 0.0
    }
  }
}

test "the pull is half at 70 cm from the magnet's face, and is gone at five meters" {
  (gap, kilograms) = each((0.7, 294.0), (2.1, 49.2), (4.8, 0.75), (5.0, 0.0))

  // The fridge is 1.6 meters tall, with a grip of 600 kg. The magnet pulls from a height of 7.25.
  var scene = bench([(:fridge, 3.0, 7.25 - gap - 0.8)])
  _ = scene.magnet.step(scene.pieces, edit scene.world, 100)
  expect scene.magnet.tugs.sum(tug => tug.force / 9.8).is_near(kilograms, 0.01)
}

test "steel can't be carried off through something that has no iron" {
  expect lifted([(:radiator, 3.0, 0.35), (:crate, 3.0, 1.18)], 100).airborne().is_empty()
}

test "a piece in the mud takes 75%" {
  current: Percent = each(74, 75)
  var scene = bench([(:hatchback, 3.3, 0.7)])
  scene.world.bodies[0].freedom = :fixed
  scene.go(0.0, current)
  scene.go(8.0, current)
  expect scene.airborne().size == if current == 75 { 1 } else { 0 }
}

test "a light piece can be lifted off the roof of a car" {
  expect lifted([(:hatchback, 3.5, 0.7), (:washer, 3.0, 1.95)], 30).airborne() == [:washer]
}

test "a girder, which the field could lift, isn't carried off with a crate clamped on top" {
  var scene = bench([(:girder, 3.0, 0.23), (:crate, 3.0, 0.93)])
  scene.go(0.0, 100)
  expect scene.magnet.tugs.map(tug => tug.force < 220.0 * 9.8) == [true]
  scene.go(8.0, 100)
  expect scene.airborne().is_empty()
}

test "a car that the current can't quite take is pulled less than gravity pulls it" {
  var scene = bench([(:hatchback, 3.3, 0.7)])
  scene.go(0.0, 32)
  [tug] = scene.magnet.tugs else panic("the car isn't pulled")
  expect 0.0 < tug.force < 800.0 * 9.8 and scene.magnet.chains.links.is_empty()
}

test "the top of a chain falls with what's below it, though it could have held on alone" {
  var scene = lifted([(:washer, 3.0, 0.5), (:washer, 3.0, 1.5)], 80)
  expect scene.magnet.chains.links.map(link => link.chain.size) == [1, 2]

  // The upper one has 220 kg on a strength of 540, and the lower one 110 on 324.
  scene.go(8.0, 40)
  expect scene.airborne().is_empty()
}
