// Sparks, dust, and a crushed piece's last moments and price. None of it affects the game.
import browser
import math { tau }
import ../physics/vector { Vector, xy }
import ../physics/world { gravity }
import ../rules/pieces { Piece }
import ../rules/receipt
import ../yard/yard { Event, Yard }
import ./brush { Brush, alarm_red, amber, cream, ink, scatter }
import ./scrap

const most_sparks = 300
const chewing_seconds = 1.4
const price_seconds = 2.6

data Spark { position: Vector, velocity: Vector, color: Literal, size: F64, seconds_left: F64 }

data Crushing { piece: Piece, at: Vector, angle: F64, age: F64 = 0.0 }

// `seed` counts the sparks, so that each flies its own way.
pub type Effects { sparks: List<Spark> = [], crushings: List<Crushing> = [], seed: Int = 0 }

pub fn Effects.new() -> Effects { Effects {} }

pub fn Effects.add(edit self, event: Event, yard: Yard) {
  match event {
    :clung(at) => @burst(at, 8, 4.0, cream)
    :bumped(at, speed) => {
      color: Literal = if at.y < 0.1 { "#c9a080" } else { amber }
      @burst(at, speed.to_int_clamped(low: 1, high: 7), speed * 0.6, color)
    }
    :crushed(piece, at) => @crushings.push(Crushing { piece, at, angle: yard.body(piece).angle })
    :alarm => {}
  }
}

fn Effects.burst(edit self, position: Vector, count: Int, speed: F64, color: Literal) {
  for _ in 0..min(count, most_sparks - @sparks.size) {
    @seed += 3
    direction = xy(1.0, 0.0).turned((0.06 + scatter(@seed) * 0.38) * tau)
    velocity = direction * speed * (0.4 + scatter(@seed + 1) * 0.6)
    size = 0.06 + scatter(@seed + 2) * 0.12
    @sparks.push(Spark { position, velocity, color, size, seconds_left: 0.3 + speed * 0.07 })
  }
}

pub fn Effects.step(edit self, seconds: F64) {
  for edit spark in @sparks {
    spark.velocity.y -= gravity * seconds
    spark.position += spark.velocity * seconds
    spark.seconds_left -= seconds
  }

  for edit crushing in @crushings { crushing.age += seconds }
  @sparks.retain(spark => spark.seconds_left > 0.0)
  @crushings.retain(crushing => crushing.age < price_seconds)
  for crushing in @crushings.filter(crushing => crushing.age < chewing_seconds * 0.7) {
    mouth = xy(crushing.at.x + (scatter(@seed) - 0.5) * 1.6, -1.6)
    @burst(mouth, 1, 11.0, amber)
    @burst(mouth, 1, 9.0, scrap.color(crushing.piece))
  }
}

// The pieces shudder as they're drawn down between the rollers.
pub fn Effects.draw_crushings(self, brush: Brush) {
  for crushing in @crushings {
    progress = crushing.age / chewing_seconds
    if progress >= 1.0 { continue }
    shudder = (crushing.age * 60.0).sin() * 0.05
    brush.at(crushing.at + xy(shudder, -progress * 1.5), 0.0, () => {
      brush.pen.scale(1.0 - progress * 0.5, 1.0 - progress * 0.7)
      brush.pen.rotate(crushing.angle + shudder)
      scrap.draw(brush, crushing.piece)
    })
  }
}

pub fn Effects.draw_sparks(self, brush: Brush) {
  for spark in @sparks {
    brush.pen.global_alpha = min(spark.seconds_left * 5.0, 1.0)
    brush.box(spark.color, spark.position.x, spark.position.y, spark.size, spark.size)
  }

  brush.pen.global_alpha = 1
}

// Each piece's price floats up from the crusher, and fades.
pub fn Effects.draw_prices(self, brush: Brush) {
  for row, crushing in @crushings {
    brush.pen.global_alpha = min((price_seconds - crushing.age) * 2.0, 1.0)
    draw_price(brush, crushing.piece, xy(crushing.at.x, 2.6 + crushing.age * 0.5 + F64(row) * 1.0))
  }

  brush.pen.global_alpha = 1
}

fn draw_price(brush: Brush, piece: Piece, at: Vector) {
  brush.rounded(ink, at.x - 1.3, at.y - 0.42, 2.6, 0.84, 0.2)
  color = if piece.is_blue() { cream } else { alarm_red }
  brush.text(color, receipt.dollars(receipt.price(piece)), at, 0.66)
}
