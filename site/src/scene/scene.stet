// The street in cross-section, with a button laid over each lot.
import browser
import ../crane
import ../game
import ../narration
import ../once_button { OnceButton }
import ../presses
import ./house { EmptyLot, House }
import ./landscape { Harbor, Landscape, Spring }
import ./plan { Plan, height, sky_height }
import ./scrolling { scrolling }
import ./strip { Strip }
import ./underground { Underground }

live plan = Plan.of(game.street)

pub view Scene() {
  live frame = scrolling(@plan)

  <div id="scene" class="scene" on.mount={@frame.watch_width(element)}>
    <div class="sky">
      <div class="stage" style.--width={@plan.width} style.--height={height}>
        <svg viewBox="0 {-sky_height} {@plan.width} {height}" aria-hidden="true">
          <Landscape/>
          <Houses/>
          <Underground
            plan={@plan}
            river={game.river}
            demands={game.street.puzzle.demands}
            hint={game.hint}
          />
          <Spring is_flowing={game.river.reach() > 0}/>
          <g transform="translate({@plan.edges[game.street.lots.size]} 0)">
            <Harbor is_flowing={game.river.is_complete()}/>
          </g>
        </svg>
        for lot, house in game.street.lots key lot {
          if lot > 0 {
            <p class="sr-only">{narration.cellar(game.street, lot - 1)}</p>
          }
          <LotButton lot={lot} house={house}/>
        }
      </div>
    </div>
  </div>
  if @frame.is_too_wide { <Strip/> }
}

view Houses() {
  for lot, house in game.street.lots key lot {
    <g transform="translate({@plan.edges[lot]} 0)">
      if house is some(word) {
        lit = List.filled_by(word.size, letter => game.river.lights(lot, letter, word.size))
        <House key={word} word={word} lot={lot} lit={lit}/>
      } else {
        <EmptyLot width={@plan.lot_width(lot)} is_marked={game.marked_lot == lot}/>
      }
    </g>
  }
}

view LotButton(lot: Int, house: Text?) {
  <OnceButton
    id="lot-{lot}"
    class="lot plain"
    style.--left={@plan.edges[lot]}
    style.--span={@plan.lot_width(lot)}
    aria-label="Lot {lot + 1}: {house?.upper_ascii() else "empty"}"
    aria-current={game.marked_lot == lot}
    class.target={crane.target == lot}
    on.pointerdown={
      if house is some(word) {
        presses.begin_on_word(word, event)
        scrolling.stop_under_finger(event)
      }
    }
    on.choose={game.choose_lot(lot)}
  />
}
