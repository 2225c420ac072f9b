// The sheet that Rivers opens, which lists all the streets. None is locked, so a hard one never
// blocks the rest.
import icons { Icon }
import ./charts
import ./game
import ./levels { Number }
import ./sheet { Sheet }

pub view RiversSheet(on.close) {
  live freed = game.progress.count_at_least(:flowing)
  live deepest = game.progress.count_at_least(:deepest)

  <Sheet title="Lost rivers" on.close={on.close()}>
    <p class="tally">
      <span class="flowing"><Icon name={icons.droplet}/>"{@freed} of {levels.count} flowing"</span>
      <span class="deepest"><Icon name={icons.star}/>"{@deepest} at full depth"</span>
    </p>
    <div class="charted">
      for number in 1..=charts.all.size {
        place = levels.place(number)
        <Entry number={number} on.close={on.close()}>
          <span><b>{place.river}</b><small>"{number} · {place.city}"</small></span>
        </Entry>
      }
    </div>
    <h3>"Uncharted streets"</h3>
    <div class="uncharted">
      for number in charts.all.size + 1..=levels.count {
        <Entry number={number} on.close={on.close()}>"{number}"</Entry>
      }
    </div>
  </Sheet>
}

// This needn't be a OnceButton. Its first click closes the sheet, so it never gets a second. Stet
// drops the rest of a double click that opened the sheet, so that can't choose an entry either.
view Entry(number: Number, children: view(), on.close) {
  best = game.progress.best(number)

  <button
    class="entry plain {best.name}"
    aria-label="Street {number}, {levels.place(number).river}, {best.label}"
    aria-current={number == game.number}
    on.click={
      game.visit(number)
      on.close()
    }
  >
    children()
    if best != :buried {
      <Icon name={if best == :deepest { icons.star } else { icons.droplet }}/>
    }
  </button>
}
