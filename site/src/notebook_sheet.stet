// The notebook of the street that's being played.
import icons { Icon }
import ./game
import ./narration
import ./once_button { OnceButton }
import ./pairs { Pair, credits, joins_of }
import ./puzzle { depth }
import ./sheet { Sheet }

pub view NotebookSheet(on.close) {
  <Sheet title="Notebook" on.close={on.close()}>
    <div class="leaf">
      <p class="place">"{game.place.river}, street {game.number}"</p>
      <FoundRivers on.choose={on.close()}/>
      <Joins/>
      <DeadEnds/>
    </div>
  </Sheet>
}

view FoundRivers(on.choose) {
  <section>
    <h3><Icon name={icons.sailboat}/>{narration.rivers_found(game.notebook)}</h3>
    if game.notebook.rivers.is_empty() {
      <p class="remark">"Each street that reaches the harbor will be kept here."</p>
    } else {
      <ul>
        for row in game.notebook.rivers key row.join(" ") {
          <li>
            <OnceButton
              class="river plain"
              on.choose={
                game.choose_river(row)
                on.choose()
              }
            >
              <b>{row.join(" ").upper_ascii()}</b>
              <i>" {depth(row, game.street.puzzle.demands)} letters deep"</i>
            </OnceButton>
          </li>
        }
      </ul>
      <p class="remark">"Choose a river to put its houses back."</p>
    }
  </section>
}

view Joins() {
  live joins = game.notebook.joins()
  live total = joins_of(game.street.puzzle).size

  <section>
    <h3><Icon name={icons.droplet}/>"Joins found: {@joins.size} of {@total}"</h3>
    if @joins.is_empty() {
      <p class="remark">"Neighbors that could flood a cellar will be noted here."</p>
    } else {
      <ul class="joins">
        for pair in @joins key pair { <Join pair={pair}/> }
      </ul>
    }
  </section>
}

view Join(pair: Pair) {
  <li>
    <b>{spelled(pair)}</b>
    ": "
    for at, credit in credits(pair, game.street.puzzle.demands) key at {
      if at > 0 { ", " }
      <span class="credit">
        <mark>{credit.word.upper_ascii()}</mark>
        <i>" ({credit.demands.map(demand => demand.label()).join(", ")})"</i>
      </span>
    }
  </li>
}

view DeadEnds() {
  live dead_ends = game.notebook.dead_ends()

  <section>
    <h3 class="parched"><Icon name={icons.droplet_off}/>"Dead ends"</h3>
    if @dead_ends.is_empty() {
      <p class="remark">"None so far."</p>
    } else {
      <ul class="dead-ends">
        for pair in @dead_ends key pair { <li>{spelled(pair)}</li> }
      </ul>
    }
  </section>
}

fn spelled(pair: Pair) -> Text { "{pair.0} {pair.1}".upper_ascii() }
