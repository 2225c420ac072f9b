// Carries a word under the pointer, from the tray or from a lot.
import browser
import page
import extra/sortable/dragging { Point }
import ./clicks { click_radius }
import ./game

data Press { word: Text, start: Point, button: HTMLElement, is_mouse: Bool }

pub var load: Text? = none
pub var target: Int? = none

// `dragging` reports a mouse after a few pixels, but its word isn't lifted until it has strayed
// past `click_radius`. It reports a finger that has rested, and that lifts its word at once.
var followed: Press? = none
var has_strayed = false

live drag = dragging.drag<Press>(
  on.lift: take_hold(value),
  on.follow: follow(),
  on.drop: drop(),
  on.cancel: let_go(),
)

task scroll_at_edges {
  run while @load is not none and @has_strayed

  scene = document.element("div#scene")
  var last_frame = await Window.next_frame()
  loop {
    now = await Window.next_frame()
    @drag.scroll_near_edges(scene, now - last_frame)
    last_frame = now
    aim()
  }
}

pub fn press(word: Str, event: PointerEvent) {
  down = browser.event_of(event.handle) else return
  button = clicks.button_of(down) else return
  start = Point { x: event.client_x, y: event.client_y }
  is_mouse = not event.touch and not event.pen
  @drag.begin(Press { word, start, button, is_mouse }, event.handle)

  // The picture may still be gliding after the last move, and mustn't go on under a finger.
  if not is_mouse and button.closest("#scene") is some(scene) {
    scene.scroll_to(left: scene.scroll_left, behavior: :instant)
  }
}

pub fn cancel() {
  if @followed is not none { prevent_click() }
  @drag.stop()
  let_go()
}

fn take_hold(pressed: Press) {
  @followed = pressed
  @has_strayed = false
  follow()
}

fn follow() {
  pressed = @followed else return
  slide = (@drag.pointer.x - pressed.start.x).hypot(@drag.pointer.y - pressed.start.y)
  if slide > click_radius { @has_strayed = true }
  if pressed.is_mouse and not @has_strayed { return }
  if @load is none {
    @load = pressed.word
    prevent_click()
  }

  aim()
}

fn prevent_click() {
  clicks.spend_press()
  @drag.capture_in(document.body)
}

// A lot takes a drop anywhere in the picture above or below it.
fn aim() {
  @target = none
  scene = page.rect("#scene") else return
  if not scene.y <= @drag.pointer.y < scene.y + scene.height { return }
  for lot in 0..game.street.lots.size {
    box = page.rect("#lot-{lot}") else continue
    if box.x <= @drag.pointer.x < box.x + box.width { @target = lot }
  }
}

fn drop() {
  pressed = @followed else return

  // A finger may have begun just off its button.
  under = button_at(@drag.pointer)
  is_on_button = under == pressed.button or under == button_at(pressed.start)
  if @has_strayed or not is_on_button {
    put_down(pressed.word)
  } else if not pressed.is_mouse {
    // The browser sends a mouse's click itself, and counts a double one.
    clicks.tap(pressed.button)
  }

  let_go()
}

// A house that's dropped off the street goes back to the tray.
fn put_down(word: Str) {
  aim()
  if @target is some(lot) {
    game.build(word, lot)
  } else if game.street.lot_of(word) is some(lot) {
    game.choose_lot(lot)
  }
}

fn let_go() {
  @followed = none
  @load = none
  @target = none
}

// A word and its mark are parts of one button.
fn button_at(point: Point) -> Element? {
  (try document.element_from_point(point.x, point.y)).closest("button")
}

pub view Load() {
  if @load is some(word) {
    <div
      class="load"
      aria-hidden="true"
      style.left="{@drag.pointer.x}px"
      style.top="{@drag.pointer.y}px"
    >
      {word.upper_ascii()}
    </div>
  }
}
