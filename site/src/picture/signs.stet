// Draws the things that stand along the fence: the manager's office and the yard's signs.
import browser
import ../physics/vector { xy }
import ../yard/layout { pit_left, pit_right }
import ./brush { Brush, alarm_red, amber, cream, ink }

const post = "#5e3832"

// The manager keeps an eye on the yard from a cabin on stilts.
pub fn draw_office(brush: Brush, is_angry: Bool) {
  brush.at(xy(17.6, 3.1), 0.0, () => {
    for x in [0.4, 3.8] { brush.box(post, x, -3.1, 0.16, 3.1) }
    brush.line(post, 0.08, [(0.5, -0.1), (3.85, -3.0)])
    brush.line(post, 0.08, [(3.85, -0.1), (0.5, -3.0)])
    brush.box("#8a5245", 0.0, 0.0, 4.4, 2.0)
    brush.box(post, -0.2, 1.95, 4.8, 0.2)
    brush.box(post, -0.1, -0.12, 4.6, 0.16)
    brush.box(post, 0.35, 0.04, 0.85, 1.6)
    brush.text("#e9b98a", "MANAGER", xy(2.8, 0.35), 0.42)
    brush.box(post, 1.62, 0.64, 2.36, 1.1)
    brush.box(if is_angry { alarm_red } else { "#ffd98a" }, 1.7, 0.72, 2.2, 0.94)
    draw_manager(brush, is_angry)
  })
}

fn draw_manager(brush: Brush, is_angry: Bool) {
  brush.rounded(post, 2.45, 0.66, 0.7, 0.42, 0.18)
  brush.disc(post, 2.8, 1.24, 0.2)
  if is_angry {
    brush.line(post, 0.12, [(2.25, 1.45), (2.3, 1.05), (2.8, 0.9), (3.3, 1.05), (3.35, 1.45)])
    brush.rounded(cream, 1.5, 2.5, 2.9, 0.95, 0.3)
    brush.shape(cream, [(2.6, 2.55), (3.2, 2.55), (2.8, 2.0)])
    brush.text(ink, "MY CAR!", xy(2.95, 2.97), 0.66)
  } else {
    brush.line(post, 0.1, [(3.05, 0.9), (3.3, 1.0)])
    brush.box(post, 3.25, 1.0, 0.16, 0.18)
  }
}

pub fn draw_parking_sign(brush: Brush, x: F64) {
  brush.rounded("#e9cba4", x - 1.0, 1.68, 2.0, 0.55, 0.06)
  brush.text("#8c2f26", "RESERVED", xy(x, 1.95), 0.38)
}

pub fn draw_crusher_sign(brush: Brush) {
  middle = (pit_left + pit_right) / 2.0
  brush.rounded("#4a2b29", middle - 1.7, 1.15, 3.4, 0.95, 0.08)
  brush.text(amber, "CRUSHER", xy(middle, 1.62), 0.66)
  for x in [-1.0, 0.0, 1.0] {
    brush.line(amber, 0.09, [
      (middle + x - 0.22, 0.8),
      (middle + x, 0.55),
      (middle + x + 0.22, 0.8),
    ])
  }
}
