// The blue one and the first piece to go are tagged with the current below which they let go.
import browser
import ../physics/vector { Vector, xy }
import ../rules/chains { Flag }
import ../yard/area { Area }
import ../yard/yard { Yard }
import ./brush { Brush, alarm_red, amber, ink }

const tag_size = xy(1.04, 0.5)

// A tag is put this far from things, and needs half of it, since a piece is drawn with an edge.
const clearance = 0.2

// A piece with less than this much current to spare has a red tag.
const close_margin = 5

pub data Tag { flag: Flag, area: Area }

fn Tag.words(self) -> Text { "{@flag.need}%" }

pub fn lay_out(yard: Yard, view: Area) -> List<Tag> {
  flags = yard.magnet.chains.flags()
  var taken = flags.map(flag => area.around(yard.body(flag.piece))), tags = List<Tag>()
  taken.push(area.around(yard.magnet_body()))
  for rank, flag in flags {
    if rank > 0 and not flag.piece.is_blue() { continue }
    place = free_place(taken[rank], taken, view)
    taken.push(place)
    tags.push(Tag { flag, area: place })
  }

  tags
}

// The nearest free place that's straight below, beside or above a piece, and in view if it can be.
// Of several that are about as near, it's the first of those.
fn free_place(piece: Area, taken: [Area], view: Area) -> Area {
  middle = piece.middle()
  reach = tag_size / 2.0 + xy(clearance, clearance)
  middles = taken.map(other => xy(middle.x, other.bottom - reach.y))
    + taken.map(other => xy(other.left - reach.x, middle.y))
    + taken.map(other => xy(other.right + reach.x, middle.y))
    + taken.map(other => xy(middle.x, other.top + reach.y))
  free = middles
    .map(at => Area(at, tag_size))
    .filter(place => taken.all(other => place.gap_to(other) >= clearance / 2.0))
  nearest = free.min_by(place => {
    (not view.holds(place), (place.gap_to(piece) / clearance).round().to_int_clamped())
  })

  nearest else panic("there's always room below the lowest piece")
}

// A string ties each tag to its piece, since another piece may be just as near.
pub fn draw_strings(brush: Brush, tags: [Tag], yard: Yard) {
  for tag in tags {
    brush.trace([tag.area.middle(), yard.body(tag.flag.piece).position])
    brush.stroke(brush.light.edge, 0.05)
  }
}

pub fn draw(brush: Brush, tags: [Tag], current: Int) {
  for tag in tags {
    is_close = current - tag.flag.need < close_margin
    color = if is_close { alarm_red } else { ink }
    brush.rounded(color, tag.area.left, tag.area.bottom, tag_size.x, tag_size.y, 0.14)
    if brush.light == :night { brush.stroke(brush.light.edge, 0.05) }
    brush.text(if is_close { "white" } else { amber }, tag.words(), tag.area.middle(), 0.42)
  }
}
