import browser
import math { pi }
import ../rules/look { Look }
import ../scene/comet { Sprite }
import ../scene/pen { pen_of }
import ../scene/point { Point }
import ../scene/pose { Pose }
import ./animation

// A still picture of a fish. Every fish is drawn at one size, so that its markings can be compared.
pub view Portrait(look: Look) {
  <canvas
    class="portrait"
    key={look}
    width="320"
    height="128"
    role="img"
    aria-label={describe(look)}
    on.mount={keep_painted(element, look)}
  ></canvas>
}

// A browser that restarts its graphics gives the canvas back empty.
fn keep_painted(canvas: HTMLCanvasElement, look: Look) {
  paint(canvas, look)
  canvas.on_contextrestored(_ => paint(canvas, look))
}

fn paint(canvas: HTMLCanvasElement, look: Look) {
  size = 140.0
  nose = 160.0 - size * (1.0 + F64(look.tail) / 100.0) / 2.0
  pose = Pose { center: Point(nose + 0.45 * size, 64.0), heading: pi, size, stroke: 4.4 }
  comet.draw(pen_of(canvas), Sprite(animation.mold, look), pose)
}

pub fn describe(look: Look) -> Text {
  shown = look.percentages().filter(((_, percent)) => percent > 0)
  shown.map(((shade, percent)) => "{percent}% {shade.name}").join(", ")
}
