// Carries a word under the pointer, from the tray or from a lot.
import browser
import page
import extra/sortable/dragging
import ./game

pub var load: Text? = none
pub var target: Int? = none

live drag =
  dragging.drag<Text>(on.lift: lift(value), on.follow: aim(), on.drop: drop(), on.cancel: let_go())

task scroll_at_edges {
  run while @load is not none

  scene = document.element("div#scene")
  var last_frame = await Window.next_frame()
  loop {
    now = await Window.next_frame()
    @drag.scroll_near_edges(scene, now - last_frame)
    last_frame = now
    aim()
  }
}

pub fn press(word: Str, event: PointerEvent) { @drag.begin(word, event.handle) }

pub fn cancel() {
  @drag.stop()
  let_go()
}

fn lift(word: Str) {
  @load = word
  @drag.capture_in(document.body)
  aim()
}

// A lot takes a drop anywhere in the picture above or below it.
fn aim() {
  @target = none
  scene = page.rect("#scene") else return
  if not scene.y <= @drag.pointer.y < scene.y + scene.height { return }
  for lot in 0..game.street.lots.size {
    box = page.rect("#lot-{lot}") else continue
    if box.x <= @drag.pointer.x < box.x + box.width { @target = lot }
  }
}

// A house that's dropped off the street goes back to the tray.
fn drop() {
  word = @load else return
  if @target is some(lot) {
    game.build(word, lot)
  } else if game.street.lot_of(word) is some(lot) {
    game.choose_lot(lot)
  }

  let_go()
}

fn let_go() {
  @load = none
  @target = none
}

pub view Load() {
  if @load is some(word) {
    <div
      class="load"
      aria-hidden="true"
      style.left="{@drag.pointer.x}px"
      style.top="{@drag.pointer.y}px"
    >
      {word.upper_ascii()}
    </div>
  }
}
