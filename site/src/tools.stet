// The buttons along the foot of the window. Undo can swap the tray for the win's panel or back, and
// the next press in its spot has to undo all the same, so the row is no part of either.
import browser
import icons { Icon }
import ./game
import ./levels
import ./once_button { OnceButton }

action undo() {
  restart if running

  game.undo()
  await next_draw()

  // Otherwise a second Enter would open the next street.
  if game.can_undo { document.element("button#undo").focus() }
}

pub view Tools() {
  <div class="tools">
    if game.standing == :buried {
      <OnceButton class="ghost dowse" on.choose={game.ask_for_help()}>
        <Icon name={icons.wand_sparkles}/>
        if game.hint is none { "Dowse for a hint" } else { "Build it for me" }
      </OnceButton>
    }
    // Every press of Undo counts, even the second of a double click.
    <button id="undo" class="ghost" disabled={not game.can_undo} on.click={undo()}>
      <Icon name={icons.undo_2}/>"Undo"
    </button>
    <OnceButton
      class="ghost restart"
      autofocus={game.standing != :buried and game.number == levels.count}
      on.choose={game.start_over()}
    >
      <Icon name={icons.rotate_ccw}/>
      match game.standing {
        :buried => "Start over"
        :flowing => "Dig deeper"
        :deepest => "Build it again"
      }
    </OnceButton>
  </div>
}
