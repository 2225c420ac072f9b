// The whole street in small, for a screen that shows only part of the picture.
import icons { Icon }
import ../game

// A screen reader skips it, since the picture's own lots and cellars are all read out.
pub view Strip() {
  <div class="strip" aria-hidden="true">
    for lot, house in game.street.lots key lot {
      if lot > 0 {
        water = game.river.in_cellar(lot - 1)
        <span class="sump sump-{water.name}">
          if water != :dry { <Icon name={icons.droplet}/> }
        </span>
      }
      <span class="plot" class.built={house is not none} class.marked={game.marked_lot == lot}>
        if house is some(word) { {word.upper_ascii()} } else if game.marked_lot == lot { "+" }
      </span>
    }
  </div>
}
