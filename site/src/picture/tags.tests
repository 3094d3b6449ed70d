import ../physics/contact
import ../physics/polygon { Polygon }
import ../rules/pieces { Percent }
import ../yard/crane
import ../yard/jobs
import ../yard/operator { Operator }
import ./camera { Camera }

fn view_on_a_phone(yard: Yard) -> Area { Camera(390.0, 581.0, yard.world.cable.top.x).view() }

fn outline(tag: Tag) -> Polygon {
  polygon.between(tag.area.left, tag.area.bottom, tag.area.right, tag.area.top)
}

// This asks the physics whether the tags touch anything, and not the areas that placed them.
fn expect_clear(tags: [Tag], yard: Yard) {
  var covered = yard.magnet.chains.links.flat_map(link => yard.body(link.piece).parts())
  for tag in tags {
    expect contact.all_touches([outline(tag)], covered, 0.05).is_empty()
    covered.push(outline(tag))
  }
}

test "in Hangers-on, the radiator and the car have tags within a meter, and clear of the cog" {
  var operator = Operator(jobs.hangers_on)
  operator.lift(8.7, 100)
  operator.steady()
  yard = operator.yard
  tags = lay_out(yard, view_on_a_phone(yard))
  expect tags.map(tag => (tag.flag.piece.kind, tag.flag.need))
    == [(:radiator, 80), (:hatchback, 30)]
  expect tags.all(tag => tag.area.gap_to(area.around(yard.body(tag.flag.piece))) < 1.0)
  expect_clear(tags, yard)
}

test "in Hangers-on, the tags read 80% and 30% at any current that keeps the radiator" {
  var operator = Operator(jobs.hangers_on)
  operator.lift(8.7, 100)
  for current in [Percent(100), 85, 84] {
    operator.dial(current)
    operator.steady()
    tags = lay_out(operator.yard, view_on_a_phone(operator.yard))
    expect tags.map(tag => tag.words()) == ["80%", "30%"]
  }
}

test "a tag goes below its piece, or to the side if that's taken, and stays in view" {
  view = Area(xy(0.0, 0.0), xy(20.0, 20.0))
  (piece, below) = (Area(xy(0.0, 0.0), xy(2.0, 2.0)), Area(xy(0.0, -2.0), xy(2.0, 2.0)))
  expect (free_place(piece, [piece], view).middle() - xy(0.0, -1.45)).length() < 0.001
  expect (free_place(piece, [piece, below], view).middle() - xy(-1.72, 0.0)).length() < 0.001
  at_the_edge = Area { ..view, left: -2.0 }
  expect (free_place(piece, [piece, below], at_the_edge).middle() - xy(1.72, 0.0)).length() < 0.001
}

test "whatever is lifted and however it's swung, no tag covers a hanging piece or another tag" (
  pick: u8,
  grab: u8,
  lurches: [(u8, u8); 3],
) {
  set_time_limit(2m)
  var operator = Operator(jobs.all[pick % jobs.all.size])
  operator.lift(4.0 + F64(grab % 22) / 2.0, 100)
  var yard = operator.yard
  for (x, y) in lurches {
    for _ in 0..90 {
      _ = yard.step(crane.levers_toward(yard.world, xy(F64(x % 32), F64(y % 11))), 100)
      tags = lay_out(yard, view_on_a_phone(yard))
      links = yard.magnet.chains.links
      expect tags.is_empty() == links.is_empty()
      expect tags.count(tag => tag.flag.piece.is_blue())
        == links.count(link => link.piece.is_blue())
      expect_clear(tags, yard)
    }
  }
}
