// A glazed bowl, with one fish idling in it.
import browser
import math { tau }
import ./comet { Sprite }
import ./pen { Pen, fill_circle, placed, stroke_ring }
import ./point { Point }
import ./pose { Pose }

const radius = 200.0
const center = Point(0.0, 0.0)

pub fn draw(pen: Pen, sprite: Sprite, time: F64) {
  half = F64(pen.canvas.width) / 2.0
  pose = idling(sprite, time)
  pen.clear_rect(0, 0, pen.canvas.width, pen.canvas.height)
  placed(pen, Point(half, half), 0.0, half / radius, () => {
    draw_rim(pen)
    draw_water(pen, time)
    comet.draw_shadow(pen, sprite.look, pose, "rgb(4 20 50 / 0.18)")
    comet.draw(pen, sprite, pose)
  })
}

fn idling(sprite: Sprite, time: F64) -> Pose {
  tail = F64(sprite.look.tail) / 100.0
  size = min(220.0 + 0.8 * F64(sprite.look.length), 315.0) / (1.0 + tail)
  heading = 3.6 + 0.1 * time + 0.04 * (2.2 * time).sin()
  middle = center.moved(heading, size * (0.05 + tail / 2.0))
  Pose { center: middle, heading, size, stroke: 2.2 * time, bend: 0.15 }
}

fn draw_rim(pen: Pen) {
  fill_circle(pen, center, radius - 1.0, "#2c4d86")
  fill_circle(pen, center, radius - 3.0, "#f2eee2")
  pen.stroke_style = "#2c4d86"
  pen.line_width = 1.2
  for wave in 0..36 {
    at = center.moved(F64(wave) * tau / 36.0, 177.0)
    for reach in [5.0, 10.0, 15.0] { stroke_ring(pen, at, reach) }
  }
}

fn draw_water(pen: Pen, time: F64) {
  glaze = pen.create_radial_gradient(14, 20, 20, 0, 0, 178)
  glaze.add_color_stop(0, "#5d92b4")
  glaze.add_color_stop(0.75, "#3b6c96")
  glaze.add_color_stop(1, "#1f406b")
  pen.fill_style = glaze
  pen.begin_path()
  pen.arc(0, 0, 178, 0, tau)
  pen.fill()
  for ripple in 0..3 {
    phase = 0.12 * time + F64(ripple) / 3.0
    spread = phase - phase.floor()
    pen.stroke_style = "rgb(255 255 255 / {0.5 * spread * (1.0 - spread)})"
    stroke_ring(pen, center, 40.0 + 135.0 * spread)
  }
}
