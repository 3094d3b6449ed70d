// One load of a night shift, and where it goes when it's tipped among what's already there.
import ../rules/pieces { Kind }
import ./area { Area }
import ./layout { wall_left }
import ./placement { Placement }
import ./shapes

// The pieces of a load are this far apart, which is near enough for the field to cross.
const spacing = 0.03

// The car is blue, and is tipped as near to `spot` as there's room. The first two pieces of clutter
// go at its ends.
pub data Load { car: Kind, clutter: List<Kind>, spot: F64 } where clutter.size >= 2

// A length of the ground.
data Stretch { left: F64, right: F64 }

// The car comes first. `lying` has the area of each piece that's in the yard.
pub fn Load.placements(self, lying: [Area]) -> List<Placement> {
  claim result.map(placement => placement.kind) == [@car] + @clutter
  claim every i, placement in result { (placement.paint == :blue) == (i == 0) }

  half = room_for(@car) / 2.0
  bare = bare_ground(lying)

  // It's best if the steel at the ends can stand on the ground too.
  in_mud = nearest_fit(bare, @spot, half + room_for(@clutter[0]), half + room_for(@clutter[1]))
    else nearest_fit(bare, @spot, half, half)
  x = in_mud else @spot
  car = Placement { kind: @car, x, paint: :blue, is_in_mud: in_mud is not none }
  [car] + set_beside(Stretch { left: x - half, right: x + half }, @clutter)
}

fn room_for(kind: Kind) -> F64 { area.around(shapes.body(kind)).size().x + spacing }

// The stretches left of the wall that have nothing on them or over them.
fn bare_ground(lying: [Area]) -> List<Stretch> {
  var found = List<Stretch>(), left = 0.0
  for piece in lying.filter(piece => piece.left < wall_left).sorted_by(piece => piece.left) {
    if left < piece.left { found.push(Stretch { left, right: piece.left }) }
    left = max(left, piece.right)
  }

  if left < wall_left { found.push(Stretch { left, right: wall_left }) }
  found
}

// The place nearest to `spot` that has this much bare ground to its left and to its right.
fn nearest_fit(bare: [Stretch], spot: F64, to_left: F64, to_right: F64) -> F64? {
  bare
    .filter(stretch => stretch.left + to_left <= stretch.right - to_right)
    .map(stretch => spot.clamp(stretch.left + to_left, stretch.right - to_right))
    .min_by(x => (x - spot).abs())
}

// Sets clutter out from a car's ends, to the left and the right in turn. Where the wall or the edge
// of the yard is in the way, a piece for that end goes on the car, and any other to the far side.
fn set_beside(car: Stretch, clutter: [Kind]) -> List<Placement> {
  claim result.map(placement => placement.kind) == clutter
  claim every placement in result { placement.paint == :bare }

  var taken = copy car, placed = List<Placement>()
  for i, kind in clutter {
    room = room_for(kind)
    (fits_left, fits_right) = (room <= taken.left, taken.right + room <= wall_left)
    goes_left = if i < 2 or fits_left == fits_right { i % 2 == 0 } else { fits_left }
    if goes_left {
      taken.left = max(taken.left - room, 0.0)
      placed.push(Placement { kind, x: taken.left + room / 2.0 })
    } else {
      taken.right = min(taken.right + room, wall_left)
      placed.push(Placement { kind, x: taken.right - room / 2.0 })
    }
  }

  placed
}
