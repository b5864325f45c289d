// What grows in and around the ponds.
import browser
import math { tau }
import random { Rng }
import ./pen { Pen, fill_circle, fill_oval, placed, trace_line }
import ./point { Point }

const origin = Point(0.0, 0.0)

pub type Plant = lily | maple | blossom | duckweed

pub fn paint_drift(pen: Pen, plant: Plant, center: Point, edit rng: Rng) {
  count = match plant {
    :lily => 3
    :maple => 5
    :blossom => 6
    :duckweed => 130
  }

  for i in 0..count {
    at = center.moved(F64(i) * 2.3 + rng.float(), 46.0 * ((F64(i) + 0.5) / F64(count)).sqrt())
    (angle, size) = (rng.float() * tau, 0.7 + 0.5 * rng.float())
    match plant {
      :lily => placed(pen, at, angle, 25.0 * size, () => paint_lily_pad(pen, size))
      :maple => placed(pen, at, angle, 15.0 * size, () => paint_maple_leaf(pen, size))
      :blossom => placed(pen, at, angle, 8.0 * size, () => paint_petals(pen, 5, 1.0, "#fbd3df"))
      :duckweed => fill_oval(pen, at, 3.2 * size, 2.2 * size, angle, "hsl(82 52% {48.0 * size}%)")
    }
  }

  if plant == :lily {
    placed(pen, center, rng.float(), 19.0, () => paint_lily_flower(pen))
  }
}

fn paint_lily_pad(pen: Pen, age: F64) {
  pen.fill_style = "hsl({50.0 + 55.0 * age} 40% {56.0 - 18.0 * age}%)"
  pen.begin_path()
  pen.move_to(0.1, 0)
  pen.arc(0, 0, 1, 0.17, tau - 0.17)
  pen.fill()
  pen.shadow_color = "transparent"
  pen.stroke_style = "rgb(230 255 190 / 0.25)"
  pen.line_width = 0.03
  for vein in 1..11 {
    trace_line(pen, [origin, origin.moved(F64(vein) * tau / 11.0, 0.88)])
  }

  pen.stroke()
}

fn paint_lily_flower(pen: Pen) {
  paint_petals(pen, 10, 1.0, "#e99bb4")
  paint_petals(pen, 8, 0.76, "#f7c6d4")
  paint_petals(pen, 6, 0.52, "#fff0f2")
}

fn paint_petals(pen: Pen, count: Int, size: F64, color: Str) {
  for petal in 0..count {
    angle = F64(petal) * tau / F64(count) + size
    fill_oval(
      pen,
      origin.moved(angle, 0.55 * size),
      0.48 * size,
      1.7 * size / F64(count),
      angle,
      color,
    )
  }

  fill_circle(pen, origin, 0.17, "#f2c23e")
}

fn paint_maple_leaf(pen: Pen, age: F64) {
  outline = List.filled_by(15, i => {
    angle = F64(i - 7) * 0.36
    origin.moved(angle, if i % 2 == 1 { 1.15 - 0.26 * angle.abs() } else { 0.36 })
  })

  pen.fill_style = "hsl({85.0 - 50.0 * age} 78% 52%)"
  pen.begin_path()
  trace_line(pen, outline + [Point(-0.2, 0.04), Point(-0.9, 0.0), Point(-0.2, -0.04)])
  pen.fill()
}

// A tuft of long leaves, which fan out from one root.
pub fn paint_tuft(pen: Pen, root: Point, size: F64, hue: Int, edit rng: Rng) {
  for blade in 0..16 {
    pen.fill_style = "hsl({hue + rng.between(-12, 12)} 40% {22 + blade + rng.below(8)}%)"
    (angle, length, curl) = (rng.float() * tau, 0.5 + 0.5 * rng.float(), 0.5 * rng.float() - 0.25)
    placed(pen, root, angle, size * length, () => {
      pen.begin_path()
      pen.move_to(0, 0)
      pen.quadratic_curve_to(0.5, 0.1, 1, curl)
      pen.quadratic_curve_to(0.5, -0.1, 0, 0)
      pen.fill()
    })
  }
}
