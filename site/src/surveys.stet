// The uncharted streets, in order from street 13.
import ./wall { Demand }

pub data Survey { words: Text, demands: List<Demand> }

pub const all: List<Survey> = [
  Survey {
    words: "acorn domino editor gate king nickel radar rental room usher",
    demands: [:anything, :anything, :length(7), :watery, :length(7)],
  },
  Survey {
    words: "almond aroma cider era fable fox loft nerve rope vine",
    demands: [:watery, :anything, :anything, :length(6), :length(4), :anything],
  },
  Survey {
    words: "ermine inch madam otter pedal ring scarf tin yeti",
    demands: [:length(5), :length(6), :length(6), :length(6)],
  },
  Survey {
    words: "camel cola domino easel linen razor tulip venom yogurt",
    demands: [:length(6), :length(6), :length(5), :watery, :watery],
  },
  Survey {
    words: "almond anthem cactus editor ghost nerve petal rain route valley vent",
    demands: [:anything, :watery, :watery, :watery, :anything, :watery],
  },
  Survey {
    words: "arrow ash demo ditto hedge niece organ sofa",
    demands: [:length(6), :watery, :length(6), :watery],
  },
  Survey {
    words: "arrow dingo eraser ether lava lilac onion rock udder vine",
    demands: [:anything, :watery, :length(6), :watery, :anything],
  },
  Survey {
    words: "after alarm angel aster edge orbit potato ring route towel",
    demands: [:length(7), :anything, :anything, :length(6), :anything, :watery],
  },
  Survey {
    words: "album altar dance ember fern insect route thumb umpire",
    demands: [:watery, :watery, :watery, :length(6)],
  },
  Survey {
    words: "aroma atlas coupon crow desk era image infant ribbon",
    demands: [:length(4), :anything, :anything, :watery, :watery],
  },
  Survey {
    words: "apron dent dingo easel edge idol niece owl ring uncle verge",
    demands: [:length(5), :anything, :watery, :anything, :length(6), :length(6)],
  },
  Survey {
    words: "aroma giant lentil rope route tent toucan walnut",
    demands: [:watery, :watery, :anything, :length(5)],
  },
  Survey {
    words: "aroma bacon cello dress editor ledge lock rental ridge towel",
    demands: [:watery, :anything, :anything, :length(7), :watery],
  },
  Survey {
    words: "after chord dingo error ether insect lunch medal mint nerve",
    demands: [:anything, :length(4), :watery, :anything, :anything, :length(6)],
  },
  Survey {
    words: "arch crow edge lace lemon lever nurse peach relic",
    demands: [:length(6), :anything, :anything, :length(6)],
  },
  Survey {
    words: "angel crow eel errand ham ink logo medal opera",
    demands: [:watery, :length(4), :anything, :watery, :watery],
  },
  Survey {
    words: "awe depot earth edge gravy idol lash merit ounce pilot reel",
    demands: [:watery, :watery, :anything, :watery, :length(5), :anything],
  },
  Survey {
    words: "aroma bagel decree germ ledge moth orbit route",
    demands: [:length(6), :length(6), :watery, :length(4)],
  },
  Survey {
    words: "barn bell crown decree denim earl earth edge envoy idol",
    demands: [:length(4), :watery, :length(5), :length(5), :anything],
  },
  Survey {
    words: "ace crab frame king rain route stereo velvet vine yoga",
    demands: [:anything, :length(5), :length(5), :watery, :anything, :watery],
  },
  Survey {
    words: "armor blade cedar chair editor extra hippo toucan yard",
    demands: [:length(6), :anything, :length(5), :anything],
  },
  Survey {
    words: "ache atlas desk eel hedge infant lotus rookie tube",
    demands: [:watery, :length(5), :anything, :length(6), :watery],
  },
  Survey {
    words: "alley anthem cargo echo edge editor lark lever llama medic note",
    demands: [:length(6), :length(6), :length(7), :watery, :anything, :length(4)],
  },
  Survey {
    words: "cherry coffee dye earth endive latch nose paper",
    demands: [:watery, :length(4), :anything, :watery],
  },
  Survey {
    words: "ale candle dingo endive errand melon rope tent tiger wagon",
    demands: [:watery, :length(5), :length(5), :watery, :length(5)],
  },
  Survey {
    words: "ankle antler attire banjo center effort errand idea reel udder",
    demands: [:watery, :anything, :watery, :length(5), :length(6), :length(6)],
  },
  Survey {
    words: "altar angel edge ghost lace room term tomato tube",
    demands: [:length(6), :anything, :length(5), :length(5)],
  },
  Survey {
    words: "apron camera error ether index radar ring temple viper",
    demands: [:length(6), :watery, :length(6), :watery, :watery],
  },
  Survey {
    words: "apron earth elm endive nose onion oval sofa toe usher vent",
    demands: [:anything, :watery, :anything, :anything, :watery, :length(7)],
  },
  Survey {
    words: "ace attire camera infant rope samba tailor verge",
    demands: [:length(6), :watery, :watery, :anything],
  },
  Survey {
    words: "area chair drum eraser loft mate orbit paper ring route",
    demands: [:length(5), :watery, :watery, :length(7), :anything],
  },
  Survey {
    words: "angel broom candle donkey editor gala item kettle metro thumb",
    demands: [:anything, :watery, :anything, :watery, :length(4), :length(5)],
  },
  Survey {
    words: "cactus eel ink letter lotus pear stamp verge wheat",
    demands: [:watery, :watery, :watery, :watery],
  },
  Survey {
    words: "angel armor carrot cider inn peach radar tent verge",
    demands: [:length(6), :watery, :length(4), :watery, :length(6)],
  },
  Survey {
    words: "attire center error insect lark organ photo puma tent urn villa",
    demands: [:length(6), :watery, :anything, :anything, :length(6), :anything],
  },
  Survey {
    words: "antler cinema ether event frame opera recipe ring",
    demands: [:watery, :anything, :length(6), :watery],
  },
  Survey {
    words: "actor art brick camel ember error mango owl term yogurt",
    demands: [:anything, :length(6), :watery, :watery, :length(6)],
  },
  Survey {
    words: "arch aster atom candle demo editor lotus motto nickel radio",
    demands: [:anything, :watery, :anything, :length(6), :watery, :length(5)],
  },
  Survey {
    words: "ache ankle atlas cameo cherry cinema llama lodge manor",
    demands: [:length(5), :anything, :watery, :anything],
  },
  Survey {
    words: "camel dingo editor eel mate rental torch usher veto",
    demands: [:length(7), :anything, :length(7), :watery, :anything],
  },
  Survey {
    words: "aster comet ember ether gate honey insect medic olive otter thorn",
    demands: [:watery, :length(6), :watery, :anything, :anything, :length(6)],
  },
  Survey {
    words: "center depot edge empire envoy niece toe villa",
    demands: [:length(6), :anything, :length(5), :anything],
  },
  Survey {
    words: "ache ankle apple earl exit gravy icon rookie timber verb",
    demands: [:length(4), :watery, :anything, :length(5), :watery],
  },
  Survey {
    words: "camera edge globe index king lark noodle raven rust tailor",
    demands: [:anything, :length(6), :watery, :watery, :length(7), :length(5)],
  },
  Survey {
    words: "aster barn carrot chest chord drama king rain sister",
    demands: [:anything, :watery, :length(6), :anything],
  },
  Survey {
    words: "ankle cargo dingo hero kid owl team tree velvet",
    demands: [:watery, :anything, :length(5), :length(7), :length(5)],
  },
  Survey {
    words: "aroma idea insect lemon mate noodle pastor photo plaza rain rest",
    demands: [:watery, :watery, :length(7), :length(6), :anything, :watery],
  },
  Survey {
    words: "ermine gala kennel kiwi patio pedal rain shed",
    demands: [:length(5), :watery, :anything, :watery],
  },
  Survey {
    words: "aster basil camera dingo ether ladder melon ring tent verge",
    demands: [:length(6), :anything, :length(6), :length(7), :length(6)],
  },
  Survey {
    words: "cameo depot editor essay hippo lentil pear ring stereo term",
    demands: [:length(7), :length(4), :anything, :watery, :length(6), :watery],
  },
  Survey {
    words: "album atom depot dye error gravy ink ring usher",
    demands: [:anything, :anything, :watery, :length(6)],
  },
  Survey {
    words: "apron glass index king linen novel odor otter tree",
    demands: [:anything, :length(6), :anything, :length(5), :watery],
  },
  Survey {
    words: "ale ant delta depot ember insect koala menu route term unit",
    demands: [:anything, :watery, :anything, :watery, :watery, :watery],
  },
  Survey {
    words: "banjo delta earl eel event index mask usher",
    demands: [:watery, :anything, :watery, :anything],
  },
  Survey {
    words: "dingo earl entry errand glass kettle sugar tailor usher velvet",
    demands: [:length(6), :anything, :length(6), :length(7), :anything],
  },
  Survey {
    words: "album angel antler art denim edge lamp paper rest verb",
    demands: [:length(7), :anything, :length(6), :anything, :watery, :anything],
  },
  Survey {
    words: "broom ember insect madam orange pilot ramp tuba wheat",
    demands: [:length(6), :watery, :length(6), :anything],
  },
  Survey {
    words: "almond dragon drama garlic hazel ladder north omen verb",
    demands: [:watery, :length(6), :length(4), :length(4), :anything],
  },
  Survey {
    words: "alley comma engine item oat owl poem radio stone usher verse",
    demands: [:watery, :length(5), :length(5), :watery, :length(4), :length(6)],
  },
  Survey {
    words: "comet daisy denim idol kernel lion oat puma",
    demands: [:length(5), :watery, :anything, :watery],
  },
  Survey {
    words: "armor carrot depot elbow index orange route talent usher yeti",
    demands: [:watery, :watery, :watery, :watery, :length(5)],
  },
  Survey {
    words: "arch aunt awe depot ditto earth eraser errand lime talent",
    demands: [:length(5), :watery, :watery, :length(4), :length(6), :length(5)],
  },
  Survey {
    words: "blade cello memo nerve rayon thread toast tube verge",
    demands: [:length(5), :anything, :length(4), :length(6)],
  },
  Survey {
    words: "cactus chord comma editor empire envoy hero nectar tundra",
    demands: [:length(5), :anything, :watery, :anything, :watery],
  },
  Survey {
    words: "atom cactus dance decor dream editor ermine oil paste verb verse",
    demands: [:length(6), :anything, :length(5), :watery, :length(5), :watery],
  },
  Survey {
    words: "antler cactus insect item relic shed villa yoga",
    demands: [:length(6), :anything, :length(6), :watery],
  },
  Survey {
    words: "anvil cameo editor gala giant lamp magic rental salsa umpire",
    demands: [:length(5), :watery, :length(6), :watery, :watery],
  },
  Survey {
    words: "album armor aster dye peach razor rookie route rust talent",
    demands: [:anything, :length(6), :watery, :watery, :anything, :length(5)],
  },
  Survey {
    words: "agent bison camel comet editor flora idol ladder ring",
    demands: [:length(6), :anything, :watery, :watery],
  },
  Survey {
    words: "cherry coffee rayon stereo tiara toe tunic willow zero",
    demands: [:anything, :length(6), :length(4), :anything, :length(5)],
  },
  Survey {
    words: "altar ankle event gala kernel key lotus route title vest yoga",
    demands: [:anything, :length(5), :watery, :length(6), :watery, :watery],
  },
  Survey {
    words: "apron barn decor drum earth endive lock oak",
    demands: [:length(5), :watery, :anything, :length(4)],
  },
  Survey {
    words: "ache alarm candle editor engine frame honey novel oak verse",
    demands: [:length(5), :length(5), :watery, :length(7), :watery],
  },
  Survey {
    words: "ale altar camel cargo echo editor medal novel poem verb",
    demands: [:watery, :length(6), :length(5), :length(6), :watery, :length(4)],
  },
  Survey {
    words: "alley cobra edge giant king lilac niece tutor vine",
    demands: [:length(5), :length(6), :anything, :length(5)],
  },
  Survey {
    words: "alarm art dream jewel rookie route timber vent verb",
    demands: [:watery, :watery, :length(5), :watery, :watery],
  },
  Survey {
    words: "camel chord editor era ledge moth rain rental room tennis yoga",
    demands: [:watery, :watery, :watery, :watery, :watery, :anything],
  },
  Survey {
    words: "dragon event gala kernel maple plaza reel verge",
    demands: [:watery, :anything, :anything, :watery],
  },
  Survey {
    words: "editor endive item kernel north radar ramp reel tailor tunic",
    demands: [:length(5), :anything, :length(5), :watery, :length(6)],
  },
  Survey {
    words: "aster chair delta demo medic nickel peach potato ring tiger",
    demands: [:anything, :watery, :length(6), :anything, :length(5), :length(6)],
  },
  Survey {
    words: "altar cabin carrot echo north nutmeg reel route talent",
    demands: [:watery, :watery, :watery, :length(5)],
  },
  Survey {
    words: "arch art drama easel hippo ivy kernel orbit verb",
    demands: [:anything, :length(5), :length(5), :anything, :watery],
  },
  Survey {
    words: "cactus carrot daisy domino editor ether hyena latch orange owl vowel",
    demands: [:anything, :watery, :length(5), :length(6), :anything, :length(5)],
  },
  Survey {
    words: "armor cabin chair dent epic north otter tango",
    demands: [:watery, :length(6), :anything, :watery],
  },
  Survey {
    words: "desk editor errand hive kiwi music omen reel salad talent",
    demands: [:length(4), :length(6), :anything, :length(6), :length(6)],
  },
  Survey {
    words: "album aster cedar dingo earth gravy horse inch nurse tent",
    demands: [:watery, :length(6), :length(6), :length(6), :length(5), :watery],
  },
  Survey {
    words: "album depot endive fox knee lamp rain rookie verb",
    demands: [:length(4), :watery, :anything, :length(6)],
  },
  Survey {
    words: "altar ant circus entry insect night orchid rope route",
    demands: [:watery, :watery, :watery, :anything, :watery],
  },
]
