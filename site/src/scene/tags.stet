// What's written over the fish: the keeper's marks, and the name of the one under the pointer.
import browser
import math { pi, tau }
import ./pen { Pen, fill_circle, placed, stroke_ring, trace_line }
import ./point { Point }
import ./pose { Pose }

const origin = Point(0.0, 0.0)
const ink = "#0e1a18"

pub fn draw_keep_mark(pen: Pen, pose: Pose) {
  star = List.filled_by(
    10,
    i => origin.moved(F64(i) * tau / 10.0 - pi / 2.0, if i % 2 == 0 { 0.75 } else { 0.32 }),
  )
  draw_mark(pen, pose, "#f2c464", star)
}

pub fn draw_offer_mark(pen: Pen, pose: Pose) {
  upper = [Point(-0.6, -0.15), Point(0.0, -0.15), Point(0.0, -0.55), Point(0.7, 0.0)]
  draw_mark(pen, pose, "#8fd0f0", upper + upper.reversed().map(point => Point(point.x, -point.y)))
}

fn draw_mark(pen: Pen, pose: Pose, color: Str, emblem: [Point]) {
  placed(pen, pose.center.moved(pose.heading - 1.0, 8.0 + 0.3 * pose.size), 0.0, 7.5, () => {
    fill_circle(pen, origin, 1.0, color)
    pen.fill_style = ink
    pen.begin_path()
    trace_line(pen, emblem)
    pen.fill()
  })
}

// The name goes on the side of the ring that's nearer the middle, so that it's never cut off.
pub fn draw_spotlight(pen: Pen, pose: Pose, name: Str) {
  reach = 8.0 + 0.7 * pose.size
  fill_circle(pen, pose.center, reach, "rgb(14 50 52 / 0.8)")
  pen.stroke_style = "rgb(243 236 220 / 0.8)"
  pen.line_width = 1.5
  stroke_ring(pen, pose.center, reach)

  at = pose.center.moved(pose.center.angle_to(origin), reach + 22.0)
  pen.font = "italic 17px Georgia, serif"
  width = pen.measure_text(name).width + 20.0
  pen.fill_style = "#f3ecdc"
  pen.begin_path()
  pen.round_rect(at.x - width / 2.0, at.y - 13.0, width, 26, 13)
  pen.fill()
  pen.fill_style = ink
  pen.text_align = :center
  pen.fill_text(name, at.x, at.y + 5.5)
}
