// Draws one comet goldfish. Inside this file a body is one unit long, and its nose points left.
import browser
import math { pi }
import ../noise { mix }
import ../rules/look { Look, Shade, body_rows, columns }
import ./pen { Pen, fill_oval, is_intact, placed, sheet_of, trace_line }
import ./point { Point }
import ./pose { Pose }
import ./skin { Mold }

pub data Sprite { look: Look, body: HTMLCanvasElement }

pub fn Sprite.new(mold: Mold, look: Look) -> Sprite {
  Sprite { look, body: sheet_of(mold.paint(look), skin.width, skin.height) }
}

// That's so if the fish has changed, or the browser has emptied the canvas.
pub fn Sprite.needs_repainting(self, look: Look) -> Bool { @look != look or not is_intact(@body) }

// A point on the spine, and the direction from there toward the tail.
data Joint { at: Point, angle: F64 }

fn Joint.beside(self, distance: F64) -> Point { @at.moved(@angle + pi / 2.0, distance) }

pub fn draw(pen: Pen, sprite: Sprite, pose: Pose) {
  joints = spine(pose, segments_for(pose))
  placed(pen, pose.center, pose.heading + pi, pose.size, () => {
    for side in [-1.0, 1.0] {
      draw_side_fin(pen, sprite.look, pose, joints, side, along: 0.55, size: 0.2)
      draw_side_fin(pen, sprite.look, pose, joints, side, along: 0.27, size: 0.28)
    }

    draw_tail(pen, sprite.look, pose, joint_at(joints, 0.93))
    draw_body(pen, sprite.body, joints)
    draw_dorsal_fin(pen, pose, joints)
    draw_eyes(pen, joint_at(joints, 0.11))
  })
}

pub fn draw_shadow(pen: Pen, look: Look, pose: Pose, color: Str) {
  joints = spine(pose, 16)
  flanks = [-1.0, 1.0].map(side => {
    List.filled_by(17, i => joints[i].beside(side * skin.half_width(F64(i) / 16.0)))
  })

  root = joints[16]
  notch = ray(look, pose, root, columns / 2).last() else panic("a ray has points")
  tail = ray(look, pose, root, 0) + [notch] + ray(look, pose, root, columns).reversed()
  placed(pen, pose.center.moved(1.0, 6.0 + 0.07 * pose.size), pose.heading + pi, pose.size, () => {
    pen.fill_style = color
    pen.begin_path()
    trace_line(pen, flanks[0] + tail + flanks[1].reversed())
    pen.fill()
  })
}

// A larger fish needs more pieces to bend smoothly.
fn segments_for(pose: Pose) -> Int {
  if pose.size > 120.0 { 32 } else if pose.size > 70.0 { 14 } else { 8 }
}

fn spine(pose: Pose, segments: Int) -> List<Joint> {
  var joints = List<Joint>(), at = Point(-0.45, 0.0)
  for i in 0..=segments {
    angle = pose.angle_at((F64(i) + 0.5) / F64(segments))
    joints.push(Joint { at, angle })
    at = at.moved(angle, 1.0 / F64(segments))
  }

  joints
}

fn joint_at(joints: [Joint], along: F64) -> Joint {
  segments = F64(joints.size - 1)
  index = noise.whole(along * segments)
  joint = joints[index]
  Joint { ..joint, at: joint.at.moved(joint.angle, along - F64(index) / segments) }
}

// The straight picture is cut into slices, which overlap so that a bend opens no gaps.
fn draw_body(pen: Pen, body: HTMLCanvasElement, joints: [Joint]) {
  (width, height) = (F64(skin.width), F64(skin.height))
  step = 1.0 / F64(joints.size - 1)
  for i, joint in reverse joints[..joints.size - 1] {
    from = F64(i) * step
    span = min(1.3 * step, 1.0 - from)
    placed(pen, joint.at, joint.angle, 1.0 / width, () => {
      pen.draw_image(
        body,
        from * width,
        0,
        span * width,
        height,
        0,
        -height / 2.0,
        span * width,
        height,
      )
    })
  }
}

fn fin_color(shade: Shade, opacity: F64) -> Text {
  color = skin.color_of(shade)
  "rgb({color.red} {color.green + 8.0} {color.blue + 8.0} / {opacity})"
}

// The line of one ray of the forked tail. There's a patch between each ray and the next.
fn ray(look: Look, pose: Pose, root: Joint, index: Int) -> List<Point> {
  side = 2.0 * F64(index) / F64(columns) - 1.0
  fork = [0.36, 0.5, 0.7, 0.9, 1.04, 0.94][(index - columns / 2).abs()]
  steps = segments_for(pose) * 3 / 4
  step = (0.07 + fork * F64(look.tail) / 100.0) / F64(steps)
  var points: List<Point> = [root.beside(0.034 * side)]
  for i in 0..steps {
    fan = side * mix(0.6, 0.08, F64(i) / F64(steps))
    points.push(points[i].moved(pose.angle_at(0.95 + F64(i) * step + 0.07 * side) + fan, step))
  }

  points
}

fn draw_tail(pen: Pen, look: Look, pose: Pose, root: Joint) {
  rays = List.filled_by(columns + 1, index => ray(look, pose, root, index))
  var first = 0
  for column in 0..columns {
    // Neighboring patches of one shade are filled together, so that no seam shows.
    shade = look.shade_at(body_rows, column)
    if column + 1 < columns and look.shade_at(body_rows, column + 1) == shade { continue }
    tips = rays[first + 1..column + 1].filter_map(line => line.last())
    (x, y) = (root.at.x, root.at.y)
    veil = pen.create_radial_gradient(x, y, 0.1, x, y, 0.1 + F64(look.tail) / 100.0)
    veil.add_color_stop(0, fin_color(shade, 0.92))
    veil.add_color_stop(1, fin_color(shade, 0.4))
    pen.fill_style = veil
    pen.begin_path()
    trace_line(pen, rays[first] + tips + rays[column + 1].reversed())
    pen.fill()
    first = column + 1
  }

  pen.stroke_style = "rgb(255 240 215 / 0.22)"
  pen.line_width = 0.005
  pen.begin_path()
  for line in rays { trace_line(pen, line) }
  pen.stroke()
}

// A fin takes the shade of the flank that it grows from.
fn draw_side_fin(
  pen: Pen,
  look: Look,
  pose: Pose,
  joints: [Joint],
  side: F64,
  along: F64 = 0.0,
  size: F64 = 0.0,
) {
  joint = joint_at(joints, along)
  shade =
    look.shade_at(noise.whole(along * F64(body_rows)), if side < 0.0 { 0 } else { columns - 1 })
  spread = 0.98 - along + 0.22 * (0.5 * pose.stroke + side).sin()
  base = joint.beside(side * (skin.half_width(along) - 0.03))
  placed(pen, base, joint.angle + side * spread, size * (0.7 + F64(look.tail) / 200.0), () => {
    pen.fill_style = fin_color(shade, 0.6)
    pen.begin_path()
    pen.move_to(0, 0)
    pen.bezier_curve_to(0.3, side * 0.2, 0.95, side * 0.1, 1.05, side * -0.2)
    pen.bezier_curve_to(0.85, side * -0.42, 0.4, side * -0.4, 0, side * -0.14)
    pen.fill()
  })
}

// This fin is clear, since any color of its own would cover patches that have another.
fn draw_dorsal_fin(pen: Pen, pose: Pose, joints: [Joint]) {
  (front, middle, back) = (joint_at(joints, 0.38), joint_at(joints, 0.56), joint_at(joints, 0.76))
  lean = 0.035 * (pose.stroke - 3.4).sin()
  (crest, tip) = (middle.beside(lean + 0.022), back.beside(lean))
  pen.fill_style = "rgb(60 30 10 / 0.12)"
  pen.stroke_style = "rgb(255 240 215 / 0.25)"
  pen.line_width = 0.004
  pen.begin_path()
  pen.move_to(front.at.x, front.at.y)
  pen.quadratic_curve_to(crest.x, crest.y, tip.x, tip.y)
  pen.quadratic_curve_to(middle.at.x, middle.at.y, front.at.x, front.at.y)
  pen.fill()
  pen.stroke()
}

fn draw_eyes(pen: Pen, joint: Joint) {
  for side in [-1.0, 1.0] {
    fill_oval(pen, joint.beside(side * 0.09), 0.032, 0.019, joint.angle + side * 0.4, "#d9c58f")
    fill_oval(pen, joint.beside(side * 0.096), 0.023, 0.013, joint.angle + side * 0.4, "#14110d")
  }
}
