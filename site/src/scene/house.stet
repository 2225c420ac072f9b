// A word drawn as a house, with a shop window for each letter.
import ./plan { house_width, letter_width, wall_width }

const shop_height = 58
const floor_height = 34
const paint_count = 8

type Roof = pitched | stepped | bell | mansard

// A word always gets the same shape, since that's picked by its letters.
fn pick(word: Str, salt: Int, choices: Int) -> Int {
  var mixed = salt
  for letter in word.bytes { mixed = (mixed * (31 + salt) + letter) % 10_007 }
  mixed % choices
}

// The outline starts at the left end of the eaves.
fn Roof.outline(self, width: Int) -> Text {
  half = width / 2
  step = width / 7
  match self {
    :pitched => "M-2 0 L{half} -46 L{width + 2} 0 Z"
    :mansard => "M-2 0 L12 -30 H{width - 12} L{width + 2} 0 Z"
    :stepped => {
      "M0 1 V-11 h{step} v-11 h{step} v-11 h{step} v-13 H{width - 3 * step} "
        + "v13 h{step} v11 h{step} v11 h{step} V1 Z"
    }
    :bell => {
      "M0 1 V-7 Q{half - 22} -7 {half - 20} -30 a20 19 0 0 1 40 0 Q{half + 22} -7 {width} -7 V1 Z"
    }
  }
}

pub view House(word: Str, lot: Int, lit: [Bool]) {
  width = house_width(word)
  floors = 1 + pick(word, 1, 3)
  eaves = -shop_height - floors * floor_height - 6
  roof = Roof.all[pick(word, 2, Roof.all.size)]

  // Odd and even lots have their own paints, so that every shared wall shows.
  paint = 2 * pick(word, 3, paint_count / 2) + lot % 2

  <g class="house paint-{paint}">
    <g transform="translate(0 {eaves})">
      if roof is :pitched | :mansard {
        <path class="chimney" d="M{width - 32} 0 v-38 h-2 v-5 h16 v5 h-2 v38 Z"/>
      }
      <path class="roof {roof.name}" d={roof.outline(width)}/>
      <circle class="pane" class.lit={lit.has(true)} cx={width / 2} cy="-17" r="6"/>
    </g>
    <rect class="facade" y={eaves} width={width} height={-eaves}/>
    <rect class="shade" y={-shop_height} width={width} height={shop_height}/>
    <rect class="shade" x={width - 2} y={eaves} width="2" height={-eaves}/>
    <path class="trim" d="M0 {eaves + 1} h{width} M0 {-shop_height} h{width}"/>
    for at, letter in word.upper_ascii().char_list() key at {
      <g transform="translate({wall_width + at * letter_width} 0)">
        <Windows letter={letter} floors={floors} is_lit={lit[at]}/>
      </g>
    }
  </g>
}

view Windows(letter: Char, floors: Int, is_lit: Bool) {
  for floor in 0..floors {
    sill = -shop_height - floor * floor_height - 8
    <path class="pane" class.lit={is_lit} d="M8 {sill} v-15 a6 5 0 0 1 12 0 v15 Z"/>
  }
  <rect class="pane shop" class.lit={is_lit} x="1" y="-50" width="26" height="36" rx="3"/>
  <text class="letter" class.lit={is_lit} x="14" y="-24">"{letter}"</text>
}

pub view EmptyLot(width: Int, is_marked: Bool) {
  half = width / 2

  <g class="empty-lot" class.marked={is_marked}>
    <path d="M7 0 V-92 L{half} -128 L{width - 7} -92 V0"/>
    if is_marked { <path class="plus" d="M{half - 11} -56 h22 m-11 -11 v22"/> }
  </g>
}
