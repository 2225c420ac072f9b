import icons { Icon }
import ./game
import ./marks
import ./once_button { OnceButton }
import ./presses

// A word keeps its place in the tray when it's built, so that the others don't jump about.
pub view Tray() {
  <div class="tray" role="group" aria-label="Tray of words">
    for word in game.street.puzzle.tray {
      shown = word.upper_ascii()
      mark = if game.marked_lot is some(lot) {
        marks.word_mark(game.street, game.notebook.pairs, word, lot)
      } else {
        none
      }
      <OnceButton
        class="tile plain"
        aria-label={mark.map(it => "{shown}, {it.name}")}
        aria-pressed={game.street.lot_of(word) is not none}
        on.pointerdown={presses.begin_on_word(word, event)}
        on.choose={game.choose_word(word)}
      >
        <span class="word">{shown}</span>
        if mark is some(known) {
          <span class="mark {known.name}">
            <Icon name={if known == :dry { icons.x } else { icons.droplet }}/>{known.name}
          </span>
        }
      </OnceButton>
    }
  </div>
}
