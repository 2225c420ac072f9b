// The notebook of the street that's being played.
import icons { Icon }
import ./game
import ./pairs { Pair, credits, joins_of }
import ./sheet { Sheet }

pub view NotebookSheet(on.close) {
  <Sheet title="Notebook" on.close={on.close()}>
    <div class="leaf">
      <p class="place">"{game.place.river}, street {game.number}"</p>
      <Joins/>
      <DeadEnds/>
    </div>
  </Sheet>
}

view Joins() {
  live joins = game.notebook.joins()
  live total = joins_of(game.street.puzzle).size

  <section>
    <h3><Icon name={icons.droplet}/>"Joins found: {@joins.size} of {@total}"</h3>
    if @joins.is_empty() {
      <p class="blank">"Neighbors that could flood a cellar will be noted here."</p>
    } else {
      <ul class="joins">
        for pair in @joins key pair { <Join pair={pair}/> }
      </ul>
    }
  </section>
}

view Join(pair: Pair) {
  <li>
    <b>{spelled(pair)}</b>
    ": "
    for at, credit in credits(pair, game.street.puzzle.demands) key at {
      if at > 0 { ", " }
      <span class="credit">
        <mark>{credit.word.upper_ascii()}</mark>
        <i>" ({credit.demands.map(demand => demand.label()).join(", ")})"</i>
      </span>
    }
  </li>
}

view DeadEnds() {
  live dead_ends = game.notebook.dead_ends()

  <section>
    <h3 class="parched"><Icon name={icons.droplet_off}/>"Dead ends"</h3>
    if @dead_ends.is_empty() {
      <p class="blank">"None so far."</p>
    } else {
      <ul class="dead-ends">
        for pair in @dead_ends key pair { <li>{spelled(pair)}</li> }
      </ul>
    }
  </section>
}

fn spelled(pair: Pair) -> Text { "{pair.0} {pair.1}".upper_ascii() }
