// Carries a word under the pointer, from the tray or from a lot.
import browser
import page
import extra/sortable/dragging { Point }
import ./game

// A mouse can slide 12 pixels from where it was pressed, and still click. The fraction allows for
// the browser's rounding of positions.
const click_radius = 12.001

data Press { word: Text, start: Point, button: Element?, is_mouse: Bool }

pub var load: Text? = none
pub var target: Int? = none

// `dragging` reports a mouse after a few pixels, but its word isn't lifted until it has strayed
// past `click_radius`.
var followed: Press? = none
var has_strayed = false

live drag = dragging.drag<Press>(
  on.lift: take_hold(value),
  on.follow: follow(),
  on.drop: drop(),
  on.cancel: let_go(),
)

task scroll_at_edges {
  run while @load is not none

  scene = document.element("div#scene")
  var last_frame = await Window.next_frame()
  loop {
    now = await Window.next_frame()
    @drag.scroll_near_edges(scene, now - last_frame)
    last_frame = now
    aim()
  }
}

pub fn press(word: Str, event: PointerEvent) {
  start = Point { x: event.client_x, y: event.client_y }
  is_mouse = not event.touch and not event.pen
  @drag.begin(Press { word, start, button: button_at(start), is_mouse }, event.handle)
}

pub fn cancel() {
  if @followed is not none { prevent_click() }
  @drag.stop()
  let_go()
}

fn take_hold(pressed: Press) {
  @followed = pressed
  @has_strayed = false
  follow()
}

fn follow() {
  pressed = @followed else return
  slide = (@drag.pointer.x - pressed.start.x).hypot(@drag.pointer.y - pressed.start.y)
  if slide > click_radius { @has_strayed = true }
  if pressed.is_mouse and not @has_strayed { return }
  if @load is none {
    @load = pressed.word
    prevent_click()
  }

  aim()
}

// Once the page has captured the pointer, the button that was pressed gets no click.
fn prevent_click() { @drag.capture_in(document.body) }

// A lot takes a drop anywhere in the picture above or below it.
fn aim() {
  @target = none
  scene = page.rect("#scene") else return
  if not scene.y <= @drag.pointer.y < scene.y + scene.height { return }
  for lot in 0..game.street.lots.size {
    box = page.rect("#lot-{lot}") else continue
    if box.x <= @drag.pointer.x < box.x + box.width { @target = lot }
  }
}

fn drop() {
  pressed = @followed else return

  // The browser sends a click to the button itself, and counts a double one.
  is_click = not @has_strayed and button_at(@drag.pointer) == pressed.button

  // A slow tap drops the word as well, unless that would end the hint that the tap is answering.
  is_drop = not is_click or (not pressed.is_mouse and game.hint is none)
  before = copy game.position
  if is_drop { put_down(pressed.word) }
  if is_drop and is_click { game.await_click(before) }
  let_go()
}

// A house that's dropped off the street goes back to the tray.
fn put_down(word: Str) {
  aim()
  if @target is some(lot) {
    game.build(word, lot)
  } else if game.street.lot_of(word) is some(lot) {
    game.choose_lot(lot)
  }
}

fn let_go() {
  @followed = none
  @load = none
  @target = none
}

// A word and its mark are parts of one button.
fn button_at(point: Point) -> Element? {
  (try document.element_from_point(point.x, point.y)).closest("button")
}

pub view Load() {
  if @load is some(word) {
    <div
      class="load"
      aria-hidden="true"
      style.left="{@drag.pointer.x}px"
      style.top="{@drag.pointer.y}px"
    >
      {word.upper_ascii()}
    </div>
  }
}
