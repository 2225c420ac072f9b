// Undo can swap the tray for the win's panel or back, and so move its own button. The next press
// has to count all the same.
import browser
import icons { Icon }
import ./game

// This is how long Stet takes two presses in one place to be a double press.
const double_press_time = 500ms

// Where the pointer has just pressed the button, if the button has since moved away.
var left_behind: (F64, F64)? = none

action press(event: PointerEvent) {
  restart if running

  game.undo()
  await next_draw()

  // Otherwise a second Enter would be lost, or would open the next street.
  if game.can_undo { document.element("button#undo").focus() }

  is_pointer = event.click_count > 0
  is_under =
    document.element_from_point(event.client_x, event.client_y)?.closest("#undo") is not none
  @left_behind = if is_pointer and not is_under { (event.client_x, event.client_y) } else { none }
  await sleep(double_press_time)
  @left_behind = none
}

// It allows a double press only after its own, or a double click elsewhere could undo itself.
pub view UndoButton() {
  <button
    id="undo"
    class="ghost"
    disabled={not game.can_undo}
    data-allow-double-press={if press.running { "" } else { none }}
    on.click={press(event)}
  >
    <Icon name={icons.undo_2}/>"Undo"
  </button>
}

// Takes the rest of a double click, unseen, where the button was.
pub view StandIn() {
  if @left_behind is some((x, y)) {
    <div
      class="stand-in"
      role="presentation"
      data-allow-double-press=""
      style.left="{x}px"
      style.top="{y}px"
      on.click={press(event)}
    ></div>
  }
}
