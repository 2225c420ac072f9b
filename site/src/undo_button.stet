import icons { Icon }
import ./game

pub view UndoButton() {
  <button class="ghost" disabled={not game.can_undo} on.click={game.undo()}>
    <Icon name={icons.undo_2}/>"Undo"
  </button>
}
