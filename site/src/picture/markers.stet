// Markers at the sides of the canvas, which point to what's out of view.
import browser
import ../physics/vector { xy }
import ../yard/area { Area }
import ../yard/layout { pit_left, pit_right }
import ../yard/yard { Yard }
import ./brush { Brush, amber, cream, ink }
import ./machines { pit_wall }

// Each has a row of its own, in this order.
pub table Subject | label: Str      | color: Str {
  blue_one        | "Blue one"      | "#4aa3ff"
  managers_car    | "Manager's car" | cream
  crusher         | "Crusher"       | amber
}

pub table Side | outward: F64 {
  left         | -1.0
  right        | 1.0
}

pub data Marker { subject: Subject, side: Side, area: Area }

const marker_size = xy(5.0, 0.9)
const row_height = 1.0
const margin = 0.15

// The rows are in the sky above the gantry if the canvas reaches this high, and otherwise in the
// soil. No scrap lies in either.
const top_of_sky_rows = 17.0

pub fn lay_out(yard: Yard, view: Area) -> List<Marker> {
  top = if view.top >= top_of_sky_rows { top_of_sky_rows } else { 0.0 }
  Subject.all.filter_map(subject => {
    side = try side_beyond(view, try whereabouts(subject, yard))
    x = view.middle().x + side.outward * ((view.size().x - marker_size.x) / 2.0 - margin)
    y = top - margin - marker_size.y / 2.0 - row_height * F64(Int(subject))
    Marker { subject, side, area: Area(xy(x, y), marker_size) }
  })
}

// It's none for a piece that has been crushed.
fn whereabouts(subject: Subject, yard: Yard) -> Area? {
  piece = try match subject {
    :blue_one => yard.blue_one()
    :managers_car => yard.pieces.first_where(piece => piece.kind == :managers_car)
    :crusher => return Area {
      left: pit_left - pit_wall,
      bottom: -4.0,
      right: pit_right + pit_wall,
      top: 0.0,
    }
  }

  if yard.crusher.has(piece.id) { none } else { area.around(yard.body(piece)) }
}

fn side_beyond(view: Area, thing: Area) -> Side? {
  if thing.right <= view.left { return :left }
  if thing.left >= view.right { return :right }
  none
}

// A marker is a signpost's arm, with its point toward the edge.
pub fn draw(brush: Brush, marker: Marker) {
  half = marker_size / 2.0
  outline = [
    (-half.x, -half.y),
    (half.x - half.y, -half.y),
    (half.x, 0.0),
    (half.x - half.y, half.y),
    (-half.x, half.y),
  ]
  brush.at(marker.area.middle(), 0.0, () => {
    brush.shape(marker.subject.color, outline.map(((x, y)) => (x * marker.side.outward, y)))
    brush.text(ink, marker.subject.label, xy(-0.15 * marker.side.outward, 0.0), 0.66)
  })
}
