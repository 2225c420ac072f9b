// Makes each press count once, however quick or slow it is.
import browser

// A pointer can slide 12 pixels from where it was pressed, and still click. The fraction allows for
// the browser's rounding of positions.
pub const click_radius = 12.001

// A phone may take a touch that's longer than this for a long press, and send no click.
const quick_tap = 300ms

// How and when the latest press began. A second finger doesn't begin one.
var press: (browser.PointerEvent, MonotonicTime)? = none

// Whether the page is dealing with that press, so that the browser's click mustn't count.
var is_spent = false

// Most clicks here change what's under the pointer, so the second half of a double click would
// undo the first or press something else.
pub fn is_single(event: PointerEvent) -> Bool { event.click_count != 2 }

// A finger's click goes to whatever is there by then, so this listens to the whole window.
pub fn listen() {
  window.on_pointerdown(event => begin_press(event), capture: true)
  window.on_pointerup(event => end_slow_tap(event), capture: true)
  window.on_mousedown(event => stop_if_spent(event), capture: true)
  window.on_click(event => stop_if_spent(event), capture: true)
}

pub fn spend_press() { @is_spent = true }

// Does just what a quick tap does. Stet counts `click` as navigation, but no button here is a link.
pub action tap(button: HTMLElement) {
  overlap if running

  spend_press()
  await button.click()
}

// The button that an event went to. The browser may choose one that a finger has just missed.
pub fn button_of(event: Event) -> HTMLElement? {
  event.target?.as<Element>()?.closest("button")?.as<HTMLElement>()
}

fn begin_press(down: browser.PointerEvent) {
  if not down.is_primary { return }
  @press = (down, Clock.monotonic())
  @is_spent = false
}

// This is for a touch that lifted no word. A swipe never gets here, since the browser cancels it.
fn end_slow_tap(up: browser.PointerEvent) {
  (down, began) = @press else return
  if @is_spent or up.pointer_id != down.pointer_id or up.pointer_type == "mouse" { return }
  is_slow = Clock.monotonic() - began > quick_tap
  slide = (up.client_x - down.client_x).hypot(up.client_y - down.client_y)
  if is_slow and slide <= click_radius and button_of(down) is some(button) { tap(button) }
}

// A click that comes from a key or from `tap` has a count of 0.
fn stop_if_spent(event: MouseEvent) {
  if @is_spent and event.detail > 0 {
    event.prevent_default()
    event.stop_propagation()
  }
}
