// Draws each piece, around its own middle.
import browser
import math { tau }
import ../physics/vector { Vector, xy }
import ../rules/pieces { Kind, Paint, Piece }
import ../yard/shapes
import ./brush { Brush, amber, cream, ink }
import ./cars

const shade = "rgb(30 10 20 / 0.3)"
const shine = "rgb(255 255 255 / 0.28)"

pub fn color(piece: Piece) -> Literal { color_of(piece.paint, piece.kind) }

table color_of(paint: Paint, kind: Kind) -> Literal {
  :blue   | _                  => "#1f86ff"
  :red    | _                  => "#d2402f"
  :green  | _                  => "#5c9a48"
  :yellow | _                  => "#e8b62f"
  _       | :managers_car      => "#fffaf0"
  _       | :fridge or :washer => "#ded5c2"
  _       | :drum              => "#7d8a4a"
  _       | :girder            => "#c2552e"
  _       | :tire              => "#3a3234"
  _       | :crate             => "#d3a262"
  _       | :boiler            => "#ea8a4c"
  _       | _                  => "#b0a8a0"
}

pub fn draw(brush: Brush, piece: Piece) {
  paint = color(piece)
  match piece.kind {
    :hatchback | :sedan | :van | :managers_car => cars.draw(brush, piece.kind, paint)
    :cog => draw_cog(brush, paint)
    :spring => draw_spring(brush, paint)
    :tire => draw_tire(brush, paint)
    else => {
      for part in shapes.outline(piece.kind) { draw_outlined(brush, paint, part.corners) }
      draw_details(brush, piece.kind)
    }
  }
}

pub fn draw_outlined(brush: Brush, paint: Str, corners: [Vector], edge: Str = ink) {
  brush.fill(paint, corners)
  brush.pen.close_path()
  brush.stroke(edge, 0.06)
}

fn draw_details(brush: Brush, kind: Kind) {
  match kind {
    :dinghy => {
      brush.shape(cream, [(-1.61, 0.3), (1.6, 0.3), (1.69, 0.46), (-1.62, 0.46)])
      brush.shape(shade, [(-1.48, -0.43), (0.8, -0.43), (1.15, -0.22), (-1.52, -0.22)])
      brush.text(cream, "NO FERROUS", xy(0.0, 0.03), 0.36)
    }
    :girder => {
      brush.box(shade, -2.07, -0.12, 4.14, 0.24)
      for i in 0..8 { brush.disc(ink, -1.75 + F64(i) * 0.5, 0.0, 0.05) }
    }
    :safe => {
      brush.line(shade, 0.06, [
        (-0.38, -0.42), (0.38, -0.42), (0.38, 0.42), (-0.38, 0.42), (-0.38, -0.42),
      ])
      brush.disc(cream, -0.03, 0.05, 0.18)
      brush.disc(ink, -0.03, 0.05, 0.07)
      brush.box(amber, 0.22, -0.25, 0.07, 0.28)
    }
    :fridge => {
      brush.line(ink, 0.04, [(-0.4, 0.28), (0.4, 0.28)])
      for bottom in [0.38, -0.12] { brush.box(ink, -0.3, bottom, 0.06, 0.28) }
      brush.box(shade, -0.4, -0.78, 0.8, 0.15)
    }
    :washer => {
      brush.box(shade, -0.45, 0.3, 0.9, 0.18)
      brush.disc("#8d8378", 0.0, -0.09, 0.31)
      brush.disc("#3a2c33", 0.0, -0.09, 0.22)
    }
    :drum => {
      brush.box(shine, -0.24, -0.5, 0.12, 1.0)
      for y in [-0.2, 0.2] { brush.line(ink, 0.05, [(-0.36, y), (0.36, y)]) }
    }
    :radiator => for i in 0..6 { brush.box(shade, -0.45 + F64(i) * 0.165, -0.26, 0.07, 0.52) }
    :pipe => {
      brush.box(shine, -0.7, 0.01, 1.4, 0.06)
      for x in [-0.6, 0.6] { brush.line(ink, 0.05, [(x, -0.13), (x, 0.13)]) }
    }
    :crate => {
      brush.line(shade, 0.07, [
        (-0.34, -0.34), (0.34, -0.34), (0.34, 0.34), (-0.34, 0.34), (-0.34, -0.34), (0.34, 0.34),
      ])
      brush.line(shade, 0.07, [(-0.34, 0.34), (0.34, -0.34)])
    }
    :boiler => {
      brush.box(shine, -0.24, -0.58, 0.14, 1.16)
      for y in [-0.42, 0.38] { brush.box("#69a585", -0.34, y, 0.68, 0.06) }
      brush.text(ink, "Cu", xy(0.02, 0.0), 0.42)
    }
    else => {}
  }
}

fn draw_cog(brush: Brush, paint: Str) {
  teeth = List.filled_by(
    32,
    i => xy(if i % 4 < 2 { 0.45 } else { 0.33 }, 0.0).turned(F64(i) * tau / 32.0),
  )
  draw_outlined(brush, paint, teeth)
  brush.disc(shade, 0.0, 0.0, 0.21)
  brush.disc(ink, 0.0, 0.0, 0.09)
}

fn draw_spring(brush: Brush, paint: Str) {
  coils = List.filled_by(8, i => (if i % 2 == 0 { -0.17 } else { 0.17 }, -0.35 + F64(i) * 0.1))
  brush.line(ink, 0.15, coils)
  brush.line(paint, 0.07, coils)
}

fn draw_tire(brush: Brush, paint: Str) {
  brush.pen.begin_path()
  brush.pen.arc(0, 0, 0.32, 0, tau)
  brush.stroke(brush.light.edge, 0.28)
  brush.stroke(paint, 0.16)
  for i in 0..8 {
    tread = xy(0.37, 0.0).turned(F64(i) * tau / 8.0)
    brush.disc("#5d5254", tread.x, tread.y, 0.03)
  }
}
