// The basements, the cellars under their shared walls, and the water in both.
import ../dowsing { Hint }
import ../river { River, Water }
import ../wall { Demand, Hidden }
import ./plan { Plan, letter_width, wall_width }

const basement_height = 60
const cellar_width = 90
const cellar_height = 50

// The pipes of a cellar are this far to each side of its wall.
const pipe_offset = 27

pub view Underground(plan: Plan, river: River, demands: [Demand], hint: Hint?) {
  <pattern id="bricks" width="20" height="16" patternUnits="userSpaceOnUse">
    <path class="mortar" d="M0 0h20v16H0Z"/>
    <path class="brick" d="M1 1h18v6H1ZM0 9h9v6H0ZM11 9h9v6h-9Z"/>
  </pattern>
  for lot in 0..=demands.size {
    <g transform="translate({plan.edges[lot] + 5} 16)" style.--order={2 * lot}>
      <Basement lot={lot} width={plan.lot_width(lot) - 10} water={river.in_basement(lot)}/>
    </g>
  }
  for cellar, demand in demands key cellar {
    <g transform="translate({plan.edges[cellar + 1]} 0)" style.--order={2 * cellar + 1}>
      <Cellar
        demand={demand}
        hidden={river.hidden_words[cellar]}
        water={river.in_cellar(cellar)}
        whisper={if hint?.cellar == cellar { hint?.hidden } else { none }}
      />
      if river.hidden_words[cellar] is some(hidden) { <Underline hidden={hidden} cellar={cellar}/> }
    </g>
  }
}

view Basement(lot: Int, width: Int, water: Water) {
  <g class="basement {water.name}">
    <rect class="room" width={width} height={basement_height}/>
    <svg width={width} height={basement_height}>
      <g class="level">
        <g transform="translate({width / 2 + (lot % 3 - 1) * 14} -4)"><Flotsam lot={lot}/></g>
        <Waves width={width}/>
        <path class="current" d="M0 14 H{width} M-17 30 H{width}"/>
        <g transform="translate({width / 2} 23)">
          <path class="fish" d="M10 0q-8 -8 -17 -1l-6 -4v10l6 -4q9 7 17 -1Z"/>
        </g>
      </g>
    </svg>
  </g>
}

// Each basement has something on its floor, which floats when the water comes.
view Flotsam(lot: Int) {
  <g class="flotsam">
    match lot % 3 {
      0 => <path class="barrel" d="M-9 5q-4 -12 0 -24h18q4 12 0 24ZM-10 -13h20M-10 -1h20"/>
      1 => <path
        class="duck"
        d="M-12 -8q6 4 12 1a6 6 0 1 1 10 -6l5 2l-6 3q5 12 -9 13q-11 0 -12 -13Z"
      />
      else => <path class="paper-boat" d="M-16 -5h32l-8 10h-16ZM-8 -5l8 -13l8 13Z"/>
    }
  </g>
}

// A body of water whose surface is at y = 0. It has a wave to spare, so that it can roll along.
view Waves(width: Int) {
  count = width / 28 + 2

  <path class="water" d="M-28 0{"q7 -4 14 0t14 0".repeat(count)}V70H-28Z"/>
}

view Cellar(demand: Demand, hidden: Hidden?, water: Water, whisper: Text?) {
  pipes = "M{-pipe_offset} 75 V97 M{pipe_offset} 97 V75"
  left = -cellar_width / 2

  <g class="cellar {water.name}">
    <path class="pipe-wall" d="M{-pipe_offset} 77 v18 M{pipe_offset} 77 v18"/>
    <rect class="room" x={left} y="96" width={cellar_width} height={cellar_height}/>
    <svg x={left} y="96" width={cellar_width} height={cellar_height}>
      <g class="level"><Waves width={cellar_width}/></g>
    </svg>
    <path class="pipe" d={pipes}/>
    <path class="current" d={pipes}/>
    if hidden is some(found) {
      <CellarWord key={found.word} class="hidden-word" word={found.word}/>
    } else if whisper is some(word) {
      <CellarWord class="whisper" word={word}/>
    } else {
      <Riddle demand={demand}/>
    }
    <text class="demand" class.strict={demand != :anything} y="171">{demand.label()}</text>
  </g>
}

view CellarWord(word: Str, ...text) {
  <text y="128" style.font-size="{min(20, 100 / word.size)}px" ...>{word.upper_ascii()}</text>
}

// A dry cellar shows the shape of the word that it's waiting for.
view Riddle(demand: Demand) {
  match demand {
    :anything => <text class="unknown" y="129">"?"</text>
    :length(letters) => <path class="blanks" d="M{2 - letters * 6} 128{"h8m4 0".repeat(letters)}"/>
    :watery => <path class="drop" d="M0 106q10 13 10 19a10 10 0 0 1 -20 0q0 -6 10 -19Z"/>
  }
}

// Neighbors are drawn at different heights, since two hidden words may share a letter.
view Underline(hidden: Hidden, cellar: Int) {
  from = 4 - wall_width - hidden.before * letter_width
  to = wall_width + hidden.after * letter_width - 4

  <path class="underline" d="M{from} {cellar % 2 * 5 - 9} H{to}"/>
}
