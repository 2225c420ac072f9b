// Where things go in the picture, in the units of its viewBox. The pavement is at y = 0.
import ../street { Street }

pub const sky_height = 225
pub const height = 410
pub const letter_width = 28
pub const wall_width = 7
const spring_width = 130

const harbor_width = 190
const empty_lot_width = 126

pub data Plan {
  // The x of each lot's left side, and last of all the end of the street.
  edges: List<Int>,
  width: Int,
}

pub fn Plan.of(street: Street) -> Plan {
  var edges: List<Int> = [spring_width]
  for lot, house in street.lots {
    edges.push(edges[lot] + (house.map(word => house_width(word)) else empty_lot_width))
  }

  // There's room for the tray's longest words, so the picture keeps its scale as the street grows.
  widths = street.puzzle.tray.map(word => max(house_width(word), empty_lot_width)).sorted()
  widest_street = widths[widths.size - street.lots.size..].sum()
  Plan { edges, width: spring_width + widest_street + harbor_width }
}

pub fn Plan.lot_width(self, lot: Int) -> Int { @edges[lot + 1] - @edges[lot] }

pub fn house_width(word: Str) -> Int { word.size * letter_width + 2 * wall_width }
