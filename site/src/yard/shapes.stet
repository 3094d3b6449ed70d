// The solid outline of each kind of piece. Cars face right, and their outlines take in their
// wheels.
import ../physics/body { Body }
import ../physics/polygon { Polygon, box, through, wheel }
import ../rules/pieces { Kind }

pub fn outline(kind: Kind) -> List<Polygon> {
  match kind {
    :hatchback => [
      chassis(1.7, 0.8),
      through([(-1.7, 0.2), (0.8, 0.2), (0.3, 0.75), (-1.25, 0.75)]),
    ]
    :sedan | :managers_car => [
      chassis(2.05, 1.0),
      through([(-1.4, 0.2), (1.0, 0.2), (0.5, 0.72), (-0.95, 0.72)]),
    ]
    :van => [chassis(2.0, 1.4), through([(-2.0, 0.2), (1.4, 0.2), (0.9, 1.2), (-2.0, 1.2)])]
    :dinghy => [through([(-1.5, -0.45), (0.8, -0.45), (1.4, -0.1), (1.75, 0.5), (-1.65, 0.5)])]
    :girder => [box(4.2, 0.45)]
    :safe => [box(1.05, 1.15)]
    :fridge => [box(0.85, 1.6)]
    :washer => [box(0.95, 1.0)]
    :drum => [box(0.72, 1.05)]
    :radiator => [box(1.15, 0.7)]
    :cog => [wheel(0.42)]
    :pipe => [box(1.5, 0.26)]
    :spring => [box(0.42, 0.8)]
    :tire => [wheel(0.45)]
    :crate => [box(0.95, 0.95)]
    :boiler => [box(0.75, 1.25)]
  }
}

// A car below its windows. The hood slopes down from the foot of the windshield.
fn chassis(half_length: F64, windshield: F64) -> Polygon {
  through([
    (0.35 - half_length, -0.7), (half_length - 0.35, -0.7), (half_length, -0.4),
    (half_length, -0.02), (windshield, 0.2), (-half_length, 0.2), (-half_length, -0.4),
  ])
}

// The manager never sets the handbrake.
table friction(kind: Kind) -> F64 {
  :managers_car => 0.12
  :dinghy       => 0.3
  :tire         => 0.7
  else          => 0.45
}

pub fn body(kind: Kind) -> Body {
  Body(outline(kind), F64(kind.weight), friction: friction(kind))
}
