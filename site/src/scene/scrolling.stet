// On a narrow screen, only part of the picture shows. Apart from the player's own swipes, this file
// has all that scrolls it.
import browser
import ../crane
import ../game
import ../presses
import ./plan { Plan }

// Keeps the place where the player is working in view. Each street that's opened has its own.
pub helper scrolling(plan: Plan) {
  pub var is_too_wide = false
  var window_width = 0.0

  // The player is working at the wall before the marked lot, or else wherever the river stops.
  live worksite = plan.edges[game.marked_lot else (game.river.reach() + 1)]

  task follow_worksite {
    restart on @worksite

    await show_worksite()
  }

  // A swipe or a new width can hide the marked lot, though it hasn't moved along the street.
  task find_marked_lot {
    restart on game.hint, @window_width

    if game.marked_lot is not none { await show_worksite() }
  }

  pub fn watch_width(frame: HTMLElement) {
    ResizeObserver(_ => {
      @is_too_wide = frame.scroll_width > frame.client_width
      @window_width = window.inner_width
    }).observe(frame)
  }

  fn show_worksite() {
    await next_draw()
    frame = picture_frame()
    x = F64(frame.scroll_width) * F64(@worksite) / F64(plan.width)
    frame.scroll_left = x - F64(frame.client_width) / 2.0
  }
}

// The picture scrolls under a word that's dragged to its edge.
task scroll_at_edges {
  run while presses.is_dragging

  frame = picture_frame()
  var last_time = await Window.next_frame()
  loop {
    now = await Window.next_frame()
    presses.drag.scroll_near_edges(frame, now - last_time)
    last_time = now
    crane.aim()
  }
}

// The picture may still be gliding after the last move, and mustn't go on under a finger that's
// pressing a house.
pub fn stop_under_finger(press: PointerEvent) {
  if press.touch or press.pen {
    frame = picture_frame()
    frame.scroll_to(left: frame.scroll_left, behavior: :instant)
  }
}

fn picture_frame() -> HTMLElement { document.element("div#scene") }
