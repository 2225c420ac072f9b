import icons { Icon }
import ./game
import ./levels
import ./narration
import ./once_button { OnceButton }

// Takes the tray's place once the river reaches the harbor.
pub view Ending() {
  depth = game.river.depth()
  greatest = game.street.puzzle.greatest_depth()
  can_go_deeper = game.standing != :deepest
  following = levels.Number.of(game.number + 1)

  <section class="ending" aria-labelledby="ending-title">
    <h3 id="ending-title">"{game.place.river} reaches the harbor!"</h3>
    <p class="story">{game.place.story}</p>
    <div class="gauge" aria-hidden="true">
      for letter in 0..greatest {
        <span class.filled={letter < depth} style.--order={letter}></span>
      }
    </div>
    <p class="depth">
      "Your river is {depth} letters deep. "
      if can_go_deeper {
        "This tray hides one of {greatest}."
      } else {
        "None in this tray is deeper."
      }
    </p>
    <div class="row">
      <p class="found">{narration.rivers_found(game.notebook)}</p>
      if following is some(next) {
        <OnceButton class="primary" autofocus on.choose={game.visit(next)}>
          "Next street" <Icon name={icons.arrow_right}/>
        </OnceButton>
      }
    </div>
  </section>
}
