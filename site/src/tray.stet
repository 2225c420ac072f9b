import ./clicks { is_single }
import ./crane
import ./game

// A word keeps its place in the tray when it's built, so that the others don't jump about.
pub view Tray() {
  <div class="tray" role="group" aria-label="Tray of words">
    for word in game.street.puzzle.tray {
      <button
        class="tile plain"
        aria-pressed={game.street.lot_of(word) is not none}
        on.pointerdown={crane.press(word, event)}
        on.click={if is_single(event) { game.choose_word(word) }}
      >
        {word.upper_ascii()}
      </button>
    }
  </div>
}
