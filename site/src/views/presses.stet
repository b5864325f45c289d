// Keeps a repeated press from landing on whatever the first one brought under the finger.
import browser
import ../scene/point { Point }

// A press repeats another that was this recent, in milliseconds, and this near, in pixels.
const repeat_time = 1000.0
const repeat_reach = 24.0

// A tap or a click. The browser draws a menu's list itself, and doesn't say where that was pressed.
data Press { at: Point?, control: Element, time: F64 }

var heeded: List<Press> = []

// When the latest press began, and on what.
var pressed_at = 0.0
var pressed: Element? = none
var has_strayed = false

// Whether the click that's being handled repeats a press on something that has since gone, such as
// a dialog. Such a click mustn't spend anything.
pub fn is_stray() -> Bool { @has_strayed }

// After a press on a button that's marked `data-no-repeat`, one that repeats it does nothing at
// all.
pub fn listen() {
  window.on_pointerdown(event => begin(event), capture: true)

  // This would move the focus, or open a menu.
  window.on_mousedown(event => if is_ignored(event) { swallow(event) }, capture: true)
  window.on_click(event => hear_click(event), capture: true)
  window.on_change(event => hear_choice(event), capture: true)
}

// A page that's busy, as with hatching, hears of a press late.
pub fn backdate(time_stamp: F64) { @pressed_at = time_stamp }

fn begin(event: Event) {
  @pressed_at = window.performance.now()
  @pressed = event.target_element
}

fn hear_click(event: MouseEvent) {
  @has_strayed = false
  is_by_key = event.detail == 0
  if is_by_key { return }
  if is_ignored(event) { return swallow(event) }

  @has_strayed = repeated_by(event).any(press => press.at is none or not press.control.is_connected)
  target = event.target_element else return
  heed(place_of(event), target.closest("button") else target)
}

fn hear_choice(event: Event) {
  menu = event.target_element else return
  if menu.matches("select") and menu.is_same_node(@pressed) { heed(none, menu) }
}

fn heed(at: Point?, control: Element) {
  @heeded = recent() + [Press { at, control, time: window.performance.now() }]
}

fn recent() -> List<Press> {
  @heeded.filter(press => @pressed_at - press.time < repeat_time)
}

fn repeated_by(event: MouseEvent) -> List<Press> {
  here = place_of(event)
  recent().filter(press => (press.at else here).distance_to(here) <= repeat_reach)
}

fn is_ignored(event: MouseEvent) -> Bool {
  repeated_by(event).any(press => press.control.has_attribute("data-no-repeat"))
}

fn place_of(event: MouseEvent) -> Point { Point(event.client_x, event.client_y) }

fn swallow(event: Event) {
  event.prevent_default()
  event.stop_immediate_propagation()
}
