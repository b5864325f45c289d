// Keeps a repeated press from landing on whatever the first one brought under the finger.
import browser
import ../scene/point { Point }

// A press repeats another that was this recent, in milliseconds, and this near, in pixels.
const repeat_time = 1000.0
const repeat_reach = 24.0

// The browser draws a menu's list itself, and doesn't say where that was pressed.
type Place = point(Point) | menu_list

// A tap or a click.
data Press { place: Place, control: Element, time: F64 }

type Treatment = ignored | stray | ordinary

// There are two rules, and both go by the earlier presses that this one repeats.
// - After a button that's marked `data-no-repeat`, it's ignored, and does nothing at all.
// - After something that has since gone, such as a dialog, it's stray. It still reaches its
//   control, which has to ask `is_stray` before it spends a look or hatches a brood.
fn treatment_of(event: MouseEvent) -> Treatment {
  repeated = recent().filter(press => press.is_near(point_of(event)))
  if repeated.any(press => press.control.has_attribute("data-no-repeat")) { return :ignored }
  if repeated.any(press => press.has_gone()) { :stray } else { :ordinary }
}

fn Press.is_near(self, here: Point) -> Bool {
  match @place {
    :point(there) => there.distance_to(here) <= repeat_reach
    :menu_list => true
  }
}

// A menu stays on the page, but its list closes with the choice.
fn Press.has_gone(self) -> Bool { @place is :menu_list or not @control.is_connected }

var heeded: List<Press> = []

// When the latest press began, and on what.
var pressed_at = 0.0
var pressed: Element? = none

// How the latest click is treated.
var treatment = Treatment.ordinary

pub fn is_stray() -> Bool { @treatment == :stray }

// This goes round the whole page. The start of a press is noted twice. The window hears every press
// first, even on a notice that's drawn outside the page, and gives it the time when it was heard.
// That's late if the page was busy, as with hatching, so this element then gives it the time when
// it was made. The window's own event has that time too, but not by a page test's clock.
pub view PressGuard(children: view(), ...div) {
  <div on.mount={listen()} on.pointerdown={@pressed_at = event.time_stamp} ...>children()</div>
}

fn listen() {
  window.on_pointerdown(event => hear_start(event), capture: true)

  // This would move the focus, or open a menu.
  window.on_mousedown(event => if treatment_of(event) == :ignored { swallow(event) }, capture: true)
  window.on_click(event => hear_click(event), capture: true)
  window.on_change(event => hear_choice(event), capture: true)
}

fn hear_start(event: Event) {
  @pressed_at = window.performance.now()
  @pressed = event.target_element
}

fn hear_click(event: MouseEvent) {
  @treatment = :ordinary
  is_by_key = event.detail == 0
  if is_by_key { return }

  @treatment = treatment_of(event)
  if @treatment == :ignored { return swallow(event) }
  target = event.target_element else return
  heed(:point(point_of(event)), target.closest("button") else target)
}

fn hear_choice(event: Event) {
  menu = event.target_element else return
  if menu.matches("select") and menu.is_same_node(@pressed) { heed(:menu_list, menu) }
}

fn heed(place: Place, control: Element) {
  @heeded = recent() + [Press { place, control, time: window.performance.now() }]
}

fn recent() -> List<Press> {
  @heeded.filter(press => @pressed_at - press.time < repeat_time)
}

fn point_of(event: MouseEvent) -> Point { Point(event.client_x, event.client_y) }

fn swallow(event: Event) {
  event.prevent_default()
  event.stop_immediate_propagation()
}
