// Follows each press, and decides whether it's a click, a tap or a drag. It's never two of them.
// A pen counts as a finger.
import browser
import extra/sortable/dragging { Point }
import ./crane

// A pointer can slide 12 pixels from where it was pressed, and still click. The fraction allows for
// the browser's rounding of positions.
const click_radius = 12.001

// A phone may take a touch that's longer than this for a long press, and send no click.
const quick_tap = 300ms

data Press {
  pointer_id: Int,
  is_mouse: Bool,
  start: Point,
  began: MonotonicTime,
  button: HTMLElement,
  // These two are for a press that holds a word.
  word: Text? = none,
  has_strayed: Bool = false,
}

// A click is left to the browser, which also counts a double one. A tap is a click that the page
// has to send, since the browser may not.
type Outcome = click | tap | drag(word: Text)

// The latest press, if it began on a button. A second finger doesn't begin one.
var latest: Press? = none

// Whether the page is dealing with that press, so that the browser's click mustn't count.
var is_spent = false

// The press that holds a word. `dragging` reports a mouse after a few pixels, and a finger once it
// has rested.
var holding: Press? = none

pub live drag = dragging.drag<Press>(
  on.lift: take_hold(value),
  on.follow: follow(),
  on.drop: drop(),
  on.cancel: let_go(),
)

pub live is_dragging = @holding?.has_strayed else false

fn Press.outcome(self, end: Point) -> Outcome {
  if @word is some(word) and (@has_strayed or not @is_on_button(end)) { return :drag(word) }
  if @is_mouse { return :click }
  is_slow = Clock.monotonic() - @began > quick_tap
  if @word is not none or (is_slow and @is_near(end)) { :tap } else { :click }
}

fn Press.is_near(self, point: Point) -> Bool {
  (point.x - @start.x).hypot(point.y - @start.y) <= click_radius
}

// A finger may have begun just off its button.
fn Press.is_on_button(self, point: Point) -> Bool {
  under = button_at(point)
  under == @button or under == button_at(@start)
}

// The browser may send the event to a button that a finger has just missed.
fn Press.of(down: browser.PointerEvent) -> Press? {
  Press {
    pointer_id: down.pointer_id,
    is_mouse: down.pointer_type is not "touch" | "pen",
    start: Point { x: down.client_x, y: down.client_y },
    began: Clock.monotonic(),
    button: try down.target?.as<Element>()?.closest("button")?.as<HTMLElement>(),
  }
}

// A word and its mark are parts of one button.
fn button_at(point: Point) -> Element? {
  (try document.element_from_point(point.x, point.y)).closest("button")
}

// A finger's click goes to whatever is there by then, so this listens to the whole window.
pub fn listen() {
  window.on_pointerdown(event => begin(event), capture: true)
  window.on_pointerup(event => end_unless_spent(event), capture: true)
  window.on_mousedown(event => stop_if_spent(event), capture: true)
  window.on_click(event => stop_if_spent(event), capture: true)
}

fn begin(down: browser.PointerEvent) {
  if not down.is_primary { return }
  @latest = Press.of(down)
  @is_spent = false
}

// A press that has lifted a word is spent, and ends in `drop`. A swipe never gets here, since the
// browser cancels it.
fn end_unless_spent(up: browser.PointerEvent) {
  press = @latest else return
  if @is_spent or up.pointer_id != press.pointer_id { return }
  release(press, Point { x: up.client_x, y: up.client_y })
}

// A click that comes from a key or from `tap` has a count of 0.
fn stop_if_spent(event: MouseEvent) {
  if @is_spent and event.detail > 0 {
    event.prevent_default()
    event.stop_propagation()
  }
}

// A word in the tray or on a lot calls this as it's pressed, so that it can be dragged.
pub fn begin_on_word(word: Str, event: PointerEvent) {
  down = browser.event_of(event.handle)?.as<browser.PointerEvent>() else return
  press = Press.of(down) else return
  @drag.begin(Press { ..press, word: Text(word) }, event.handle)
}

fn take_hold(press: Press) {
  @holding = press
  follow()
}

// A finger lifts its word at once, and a mouse once it has strayed.
fn follow() {
  press = @holding else return
  word = press.word else return
  has_strayed = press.has_strayed or not press.is_near(@drag.pointer)
  @holding = Press { ..press, has_strayed }
  if press.is_mouse and not has_strayed { return }
  if crane.load is none { prevent_click() }
  crane.carry(word, @drag.pointer)
}

fn drop() {
  release(@holding else return, @drag.pointer)
  let_go()
}

pub fn cancel() {
  if @holding is not none { prevent_click() }
  @drag.stop()
  let_go()
}

fn let_go() {
  @holding = none
  crane.let_go()
}

fn prevent_click() {
  @is_spent = true
  @drag.capture_in(document.body)
}

fn release(press: Press, end: Point) {
  match press.outcome(end) {
    :click => {}
    :tap => tap(press.button)
    :drag(word) => crane.put_down(word, end)
  }
}

// Stet counts `click` as navigation, but no button here is a link.
action tap(button: HTMLElement) {
  overlap if running

  @is_spent = true
  await button.click()
}
