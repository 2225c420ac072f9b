// Carries a word under the pointer, from the tray or from a lot, and puts it down.
import page
import extra/sortable/dragging { Point }
import ./game

pub var load: Text? = none
pub var target: Int? = none
var pointer = Point { x: 0.0, y: 0.0 }

pub fn carry(word: Str, to: Point) {
  @load = Text(word)
  @pointer = to
  aim()
}

// Finds the lot under the load, which also changes when the picture scrolls.
pub fn aim() { @target = lot_at(@pointer) }

// A house that's dropped off the street goes back to the tray.
pub fn put_down(word: Str, point: Point) {
  if lot_at(point) is some(lot) {
    game.build(word, lot)
  } else if game.street.lot_of(word) is some(lot) {
    game.choose_lot(lot)
  }
}

pub fn let_go() {
  @load = none
  @target = none
}

// A lot takes a drop anywhere in the picture above or below it.
fn lot_at(point: Point) -> Int? {
  scene = try page.rect("#scene")
  if not scene.y <= point.y < scene.y + scene.height { return none }
  var found: Int? = none
  for lot in 0..game.street.lots.size {
    box = page.rect("#lot-{lot}") else continue
    if box.x <= point.x < box.x + box.width { found = lot }
  }

  found
}

pub view Load() {
  if @load is some(word) {
    <div class="load" aria-hidden="true" style.left="{@pointer.x}px" style.top="{@pointer.y}px">
      {word.upper_ascii()}
    </div>
  }
}
