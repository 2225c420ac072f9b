// The streets that were laid out by hand. Each is named for a real buried river.
import ./wall { Demand }

// The words begin with the tray's deepest street, and the rest are spares.
pub data Chart { river: Text, city: Text, story: Text, words: Text, demands: List<Demand> }

pub const all: List<Chart> = [
  Chart {
    river: "The Walbrook",
    city: "London",
    story: "It ran through the middle of Roman London, and its mud kept the Romans’ letters.",
    words: "extra ink item pony wolf",
    demands: [:watery, :anything, :anything],
  },
  Chart {
    river: "The Fleet",
    city: "London",
    story: "London’s largest lost river still meets the Thames under Blackfriars Bridge.",
    words: "model taco veto talent yarn poem",
    demands: [:anything, :length(4), :anything],
  },
  Chart {
    river: "The Tyburn",
    city: "London",
    story: "Marylebone Lane winds through a grid of straight streets by following its bank.",
    words: "paste amber thumb rookie sister index",
    demands: [:length(5), :anything, :watery],
  },
  Chart {
    river: "The Effra",
    city: "London",
    story: "It flows under Brixton, in the sewers that the Victorians built for it.",
    words: "oval venom adult raven genie attic hero",
    demands: [:length(5), :anything, :anything, :length(6)],
  },
  Chart {
    river: "The Poddle",
    city: "Dublin",
    story: "Its dark pool, the dubh linn, gave Dublin its name.",
    words: "tundra insect organ chord rope sofa omen easel",
    demands: [:watery, :anything, :length(6), :watery],
  },
  Chart {
    river: "The Bièvre",
    city: "Paris",
    story: "Tanners and dyers lined its banks until Paris covered the last of it in 1912.",
    words: "altar madam puma safari verse tower coupon villa",
    demands: [:watery, :length(4), :anything, :watery],
  },
  Chart {
    river: "The Senne",
    city: "Brussels",
    story: "Brussels had vaulted it over by 1871, and laid its grand boulevards on top.",
    words: "potato llama north robin goat lash thread disco chest",
    demands: [:anything, :length(5), :length(5), :anything, :length(5)],
  },
  Chart {
    river: "Minetta Brook",
    city: "New York",
    story: "Minetta Street, in Greenwich Village, still bends where the brook did.",
    words: "flute arena valley editor cabin comet niece lock atlas",
    demands: [:anything, :watery, :length(4), :watery, :anything],
  },
  Chart {
    river: "Garrison Creek",
    city: "Toronto",
    story: "One of its bridges is buried whole under Trinity Bellwoods Park.",
    words: "igloo zero depot atom envoy stereo willow crow vine samba",
    demands: [:length(4), :anything, :length(6), :length(4), :watery],
  },
  Chart {
    river: "The Tank Stream",
    city: "Sydney",
    story: "It’s named for the water tanks that were cut in the sandstone beside it.",
    words: "tutor rental gala kettle aster needle lane grape alley empire",
    demands: [:length(7), :watery, :length(4), :anything, :length(5)],
  },
  Chart {
    river: "The Neglinnaya",
    city: "Moscow",
    story: "It once guarded the Kremlin’s wall, and now runs under the Alexander Garden.",
    words: "toucan almond amulet halo chef order idea castle cameo coffee zebra",
    demands: [:watery, :length(3), :anything, :watery, :length(4), :anything],
  },
  Chart {
    river: "Cheonggyecheon",
    city: "Seoul",
    story: "This one came back. Seoul tore down the highway over it, and reopened it in 2005.",
    words: "salami stamp umpire effort route altar after lava porch pecan tuba yeti",
    demands: [:watery, :watery, :watery, :watery, :watery, :watery],
  },
]
