// What lies around the street. It's drawn far past both sides of the viewBox, for wide windows.
import random

const overhang = 2000
const full_width = 6000

const stars = scatter(1, 330, -222, -110)
const pebbles = scatter(2, 500, 18, 150)
const skyline = far_roofs()

// Returns a path of dots between two heights.
fn scatter(seed: Int, count: Int, top: Int, bottom: Int) -> Text {
  var rng = random.new(seed), path = ""
  for _ in 0..count {
    path.add("M{rng.below(full_width) - overhang} {rng.between(top, bottom)}h.5")
  }

  path
}

fn far_roofs() -> Text {
  var rng = random.new(3), path = "M{-overhang} 2"
  for _ in 0..full_width / 40 {
    pitch = [0, 0, 12, 16, 16, 44][rng.below(6)]
    path.add("V{-rng.between(22, 62)}h4l16 {-pitch}l16 {pitch}h4")
  }

  path + "V2Z"
}

pub view Landscape() {
  <linearGradient id="strata" x2="0" y2="1">
    <stop offset="0" stop-color="#43302c"/>
    <stop offset="0.9" class="bedrock"/>
  </linearGradient>
  <path class="stars" d={stars}/>
  <path class="moon" d="M96 -212a17 17 0 1 0 17 24a19 19 0 0 1 -17 -24Z"/>
  <path class="skyline" d={skyline}/>
  <rect class="earth" x={-overhang} width={full_width} height="190"/>
  <path class="pebbles" d={pebbles}/>
  <path class="pavement" d="M{-overhang} 5h{full_width}"/>
}

// The spring pours into a well, where a gate holds it back until the first cellar is open.
pub view Spring(is_flowing: Bool) {
  <g class="spring" class.flowing={is_flowing}>
    <path class="trunk" d="M14 -62V-112M14 -92l-13 -16M14 -84l15 -20"/>
    <path class="leaves" d="M-12 -104a19 19 0 0 1 2 -37a25 25 0 0 1 48 0a19 19 0 0 1 2 37Z"/>
    <path class="hill" d="M-230 11V0C-120 0 -80 -72 16 -72Q62 -72 70 -40L60 11Z"/>
    <path class="stone" d="M34 11l4 -39l10 -24l18 -8l14 9l-2 13l-9 10l-2 39Z"/>
    <path class="well" d="M64 -6V70H100V-6"/>
    <path class="water" d="M64 2H100V70H64Z"/>
    <path class="culvert" d="M100 61H135"/>
    <path class="stream" d="M96 61H136" stroke-width="18"/>
    <path class="stream" d="M66 -42Q84 -42 84 -14V6" stroke-width="9"/>
    <path class="ripple" d="M66 -42Q84 -42 84 -14V46q0 15 15 15H124"/>
    <rect class="gate" x="126" y="50" width="10" height="22"/>
    <text x="82" y="100">"Spring"</text>
  </g>
}

// The harbor starts at x = 0, and is a dry dock until the river reaches it.
pub view Harbor(is_flowing: Bool) {
  <g class="harbor" class.flowing={is_flowing}>
    <path class="dock" d="M56 10H{full_width}V112H56Z"/>
    <Lighthouse/>
    <path class="stone" d="M8 0H58V112H{full_width}v7H8Z"/>
    <path class="culvert" d="M-5 61H60"/>
    <path class="outfall" d="M-6 61H61"/>
    <svg x="58" y="-140" width={overhang} height="252">
      <g class="tide">
        <Boat/>
        <path class="sea" d="M-48 0{"q12 -6 24 0t24 0".repeat(overhang / 48 + 2)}V100H-48Z"/>
      </g>
    </svg>
    <path class="ripple outflow" d="M-6 61H120"/>
    <text x="122" y="144">"Harbor"</text>
  </g>
}

view Lighthouse() {
  <linearGradient id="beam">
    <stop offset="0" stop-color="#ffe9ad" stop-opacity="0.75"/>
    <stop offset="1" stop-color="#ffe9ad" stop-opacity="0"/>
  </linearGradient>
  <g transform="translate(35 -122)">
    <path class="beam" d="M0 -4L460 -62V46L0 4Z"/>
    <path class="whitewash" d="M-10 10h20l7 112h-34Z"/>
    <path
      class="red"
      d="M-11.3 30h22.6l1.3 22h-25.2ZM-14 74h28l1.4 22h-30.8ZM-12 -9l12 -13l12 13Z"
    />
    <rect class="lantern" x="-7" y="-9" width="14" height="16"/>
    <path class="red" d="M-14 6h28v5h-28Z"/>
  </g>
}

view Boat() {
  <g transform="translate(70 0)">
    <g class="boat">
      <path class="mast" d="M0 -14V-108"/>
      <path class="whitewash sails" d="M-4 -26V-102Q-22 -60 -38 -26ZM4 -26V-92Q34 -62 40 -26Z"/>
      <path class="red" d="M-46 -19H50Q38 8 22 8H-28Q-42 4 -46 -19ZM1 -108l17 5l-17 5Z"/>
      <path class="whitewash" d="M-47 -21H52l-2 4H-46Z"/>
    </g>
  </g>
}
