1 | The Walbrook | extra ink item pony wolf | watery, any word, any word | extra ink item pony
2 | The Fleet | model poem taco talent veto yarn | any word, 4 letters, any word | model taco veto talent
3 | The Tyburn | amber index paste rookie sister thumb | 5 letters, any word, watery | paste amber thumb rookie
4 | The Effra | adult attic genie hero oval raven venom | 5 letters, any word, any word, 6 letters | oval venom adult raven genie
5 | The Poddle | chord easel insect omen organ rope sofa tundra | watery, any word, 6 letters, watery | tundra insect organ chord rope
6 | The Bièvre | altar coupon madam puma safari tower verse villa | watery, 4 letters, any word, watery | safari verse altar madam puma
7 | The Senne | chest disco goat lash llama north potato robin thread | any word, 5 letters, 5 letters, any word, 5 letters | potato llama north robin goat lash
8 | Minetta Brook | arena atlas cabin comet editor flute lock niece valley | any word, watery, 4 letters, watery, any word | flute arena valley editor cabin comet
9 | Garrison Creek | atom crow depot envoy igloo samba stereo vine willow zero | 4 letters, any word, 6 letters, 4 letters, watery | igloo zero depot atom envoy stereo
10 | The Tank Stream | alley aster empire gala grape kettle lane needle rental tutor | 7 letters, watery, 4 letters, any word, 5 letters | tutor rental gala kettle aster needle
11 | The Neglinnaya | almond amulet cameo castle chef coffee halo idea order toucan zebra | watery, 3 letters, any word, watery, 4 letters, any word | toucan almond amulet halo chef order idea
12 | Cheonggyecheon | after altar effort lava pecan porch route salami stamp tuba umpire yeti | watery, watery, watery, watery, watery, watery | salami stamp umpire effort route altar after
13 | Abbot’s Rill | acorn domino editor gate king nickel radar rental room usher | any word, any word, 7 letters, watery, 7 letters | domino room usher editor rental king
14 | Widow’s Race | almond aroma cider era fable fox loft nerve rope vine | watery, any word, any word, 6 letters, 4 letters, any word | almond rope nerve era vine aroma loft
15 | Cooper’s Creek | ermine inch madam otter pedal ring scarf tin yeti | 5 letters, 6 letters, 6 letters, 6 letters | scarf inch otter ring ermine
16 | Heron’s Brook | camel cola domino easel linen razor tulip venom yogurt | 6 letters, 6 letters, 5 letters, watery, watery | yogurt easel domino razor camel tulip
17 | Dyer’s Beck | almond anthem cactus editor ghost nerve petal rain route valley vent | any word, watery, watery, watery, any word, watery | anthem editor cactus almond rain vent route
18 | Pilgrim’s Run | arrow ash demo ditto hedge niece organ sofa | 6 letters, watery, 6 letters, watery | hedge demo organ arrow ash
19 | Mason’s Ditch | arrow dingo eraser ether lava lilac onion rock udder vine | any word, watery, 6 letters, watery, any word | rock ether onion arrow eraser udder
20 | Otter’s Burn | after alarm angel aster edge orbit potato ring route towel | 7 letters, any word, any word, 6 letters, any word, watery | potato aster after ring edge route alarm
21 | Tinker’s Rill | album altar dance ember fern insect route thumb umpire | watery, watery, watery, 6 letters | altar insect route album ember
22 | Miller’s Race | aroma atlas coupon crow desk era image infant ribbon | 4 letters, any word, any word, watery, watery | desk image aroma crow era infant
23 | Tanner’s Creek | apron dent dingo easel edge idol niece owl ring uncle verge | 5 letters, any word, watery, any word, 6 letters, 6 letters | edge dent easel verge niece dingo ring
24 | Abbot’s Brook | aroma giant lentil rope route tent toucan walnut | watery, watery, any word, 5 letters | giant route aroma tent rope
25 | Widow’s Beck | aroma bacon cello dress editor ledge lock rental ridge towel | watery, any word, any word, 7 letters, watery | towel ledge ridge dress editor rental
26 | Cooper’s Run | after chord dingo error ether insect lunch medal mint nerve | any word, 4 letters, watery, any word, any word, 6 letters | dingo nerve error insect ether after medal
27 | Heron’s Ditch | arch crow edge lace lemon lever nurse peach relic | 6 letters, any word, any word, 6 letters | nurse arch edge relic lever
28 | Dyer’s Burn | angel crow eel errand ham ink logo medal opera | watery, 4 letters, any word, watery, watery | crow errand angel opera ink eel
29 | Pilgrim’s Rill | awe depot earth edge gravy idol lash merit ounce pilot reel | watery, watery, any word, watery, 5 letters, any word | merit earth awe reel idol edge depot
30 | Mason’s Race | aroma bagel decree germ ledge moth orbit route | 6 letters, 6 letters, watery, 4 letters | bagel ledge route aroma decree
31 | Otter’s Creek | barn bell crown decree denim earl earth edge envoy idol | 4 letters, watery, 5 letters, 5 letters, any word | barn earl idol edge decree denim
32 | Tinker’s Brook | ace crab frame king rain route stereo velvet vine yoga | any word, 5 letters, 5 letters, watery, any word, watery | stereo vine king rain yoga velvet route
33 | Miller’s Beck | armor blade cedar chair editor extra hippo toucan yard | 6 letters, any word, 5 letters, any word | extra cedar editor chair yard
34 | Tanner’s Run | ache atlas desk eel hedge infant lotus rookie tube | watery, 5 letters, any word, 6 letters, watery | tube ache atlas hedge desk eel
35 | Abbot’s Ditch | alley anthem cargo echo edge editor lark lever llama medic note | 6 letters, 6 letters, 7 letters, watery, any word, 4 letters | anthem medic lever editor cargo alley edge
36 | Widow’s Burn | cherry coffee dye earth endive latch nose paper | watery, 4 letters, any word, watery | paper cherry earth endive dye
37 | Cooper’s Rill | ale candle dingo endive errand melon rope tent tiger wagon | watery, 5 letters, 5 letters, watery, 5 letters | endive dingo tent errand rope candle
38 | Heron’s Race | ankle antler attire banjo center effort errand idea reel udder | watery, any word, watery, 5 letters, 6 letters, 6 letters | attire effort errand ankle antler udder idea
39 | Dyer’s Creek | altar angel edge ghost lace room term tomato tube | 6 letters, any word, 5 letters, 5 letters | altar term edge room angel
40 | Pilgrim’s Brook | apron camera error ether index radar ring temple viper | 6 letters, watery, 6 letters, watery, watery | apron ether ring error camera index
41 | Mason’s Beck | apron earth elm endive nose onion oval sofa toe usher vent | any word, watery, any word, any word, watery, 7 letters | elm usher onion oval vent earth endive
42 | Otter’s Run | ace attire camera infant rope samba tailor verge | 6 letters, watery, watery, any word | attire tailor camera infant samba
43 | Tinker’s Ditch | area chair drum eraser loft mate orbit paper ring route | 5 letters, watery, watery, 7 letters, any word | drum orbit route area ring eraser
44 | Miller’s Burn | angel broom candle donkey editor gala item kettle metro thumb | any word, watery, any word, watery, 4 letters, 5 letters | thumb editor candle gala kettle angel item
45 | Tanner’s Rill | cactus eel ink letter lotus pear stamp verge wheat | watery, watery, watery, watery | pear lotus ink eel verge
46 | Abbot’s Race | angel armor carrot cider inn peach radar tent verge | 6 letters, watery, 4 letters, watery, 6 letters | peach angel verge armor carrot tent
47 | Widow’s Creek | attire center error insect lark organ photo puma tent urn villa | 6 letters, watery, any word, any word, 6 letters, any word | attire center insect organ villa tent error
48 | Cooper’s Brook | antler cinema ether event frame opera recipe ring | watery, any word, 6 letters, watery | frame recipe event ether ring
49 | Heron’s Beck | actor art brick camel ember error mango owl term yogurt | any word, 6 letters, watery, watery, 6 letters | art yogurt error camel term ember
50 | Dyer’s Run | arch aster atom candle demo editor lotus motto nickel radio | any word, watery, any word, 6 letters, watery, 5 letters | radio demo atom arch editor candle aster
51 | Pilgrim’s Ditch | ache ankle atlas cameo cherry cinema llama lodge manor | 5 letters, any word, watery, any word | cameo cherry ankle ache atlas
52 | Mason’s Burn | camel dingo editor eel mate rental torch usher veto | 7 letters, any word, 7 letters, watery, any word | camel dingo torch editor rental usher
53 | Otter’s Rill | aster comet ember ether gate honey insect medic olive otter thorn | watery, 6 letters, watery, any word, any word, 6 letters | ember thorn ether insect otter aster medic
54 | Tinker’s Race | center depot edge empire envoy niece toe villa | 6 letters, any word, 5 letters, any word | empire center edge niece depot
55 | Miller’s Creek | ache ankle apple earl exit gravy icon rookie timber verb | 4 letters, watery, any word, 5 letters, watery | earl ankle ache apple verb rookie
56 | Tanner’s Brook | camera edge globe index king lark noodle raven rust tailor | any word, 6 letters, watery, watery, 7 letters, 5 letters | king raven tailor camera index edge rust
57 | Abbot’s Beck | aster barn carrot chest chord drama king rain sister | any word, watery, 6 letters, any word | drama chord rain chest sister
58 | Widow’s Run | ankle cargo dingo hero kid owl team tree velvet | watery, any word, 5 letters, 7 letters, 5 letters | kid ankle velvet hero dingo team
59 | Cooper’s Ditch | aroma idea insect lemon mate noodle pastor photo plaza rain rest | watery, watery, 7 letters, 6 letters, any word, watery | pastor insect idea rest rain mate aroma
60 | Heron’s Burn | ermine gala kennel kiwi patio pedal rain shed | 5 letters, watery, any word, watery | kiwi pedal gala shed rain
61 | Dyer’s Rill | aster basil camera dingo ether ladder melon ring tent verge | 6 letters, any word, 6 letters, 7 letters, 6 letters | melon ether dingo ring ladder aster
62 | Pilgrim’s Race | cameo depot editor essay hippo lentil pear ring stereo term | 7 letters, 4 letters, any word, watery, 6 letters, watery | pear ring lentil depot term editor cameo
63 | Mason’s Creek | album atom depot dye error gravy ink ring usher | any word, any word, watery, 6 letters | depot atom usher ring error
64 | Otter’s Brook | apron glass index king linen novel odor otter tree | any word, 6 letters, any word, 5 letters, watery | apron linen tree king otter novel
65 | Tinker’s Beck | ale ant delta depot ember insect koala menu route term unit | any word, watery, any word, watery, watery, watery | koala depot term ember insect route ale
66 | Miller’s Run | banjo delta earl eel event index mask usher | watery, any word, watery, any word | mask eel event earl usher
67 | Tanner’s Ditch | dingo earl entry errand glass kettle sugar tailor usher velvet | 6 letters, any word, 6 letters, 7 letters, any word | glass entry earl usher dingo sugar
68 | Abbot’s Burn | album angel antler art denim edge lamp paper rest verb | 7 letters, any word, 6 letters, any word, watery, any word | paper edge denim antler angel verb album
69 | Widow’s Rill | broom ember insect madam orange pilot ramp tuba wheat | 6 letters, watery, 6 letters, any word | broom ember insect orange ramp
70 | Cooper’s Race | almond dragon drama garlic hazel ladder north omen verb | watery, 6 letters, 4 letters, 4 letters, any word | hazel verb almond omen drama north
71 | Heron’s Creek | alley comma engine item oat owl poem radio stone usher verse | watery, 5 letters, 5 letters, watery, 4 letters, 6 letters | item oat engine verse alley owl usher
72 | Dyer’s Brook | comet daisy denim idol kernel lion oat puma | 5 letters, watery, any word, watery | puma kernel idol denim oat
73 | Pilgrim’s Beck | armor carrot depot elbow index orange route talent usher yeti | watery, watery, watery, watery, 5 letters | yeti depot route armor carrot orange
74 | Mason’s Run | arch aunt awe depot ditto earth eraser errand lime talent | 5 letters, watery, watery, 4 letters, 6 letters, 5 letters | ditto talent earth awe arch errand aunt
75 | Otter’s Ditch | blade cello memo nerve rayon thread toast tube verge | 5 letters, any word, 4 letters, 6 letters | cello verge nerve toast rayon
76 | Tinker’s Burn | cactus chord comma editor empire envoy hero nectar tundra | 5 letters, any word, watery, any word, watery | chord empire editor cactus hero nectar
77 | Miller’s Rill | atom cactus dance decor dream editor ermine oil paste verb verse | 6 letters, any word, 5 letters, watery, 5 letters, watery | dance dream ermine verb oil editor cactus
78 | Tanner’s Race | antler cactus insect item relic shed villa yoga | 6 letters, any word, 6 letters, watery | relic shed item antler insect
79 | Abbot’s Creek | anvil cameo editor gala giant lamp magic rental salsa umpire | 5 letters, watery, 6 letters, watery, watery | anvil lamp umpire editor rental gala
80 | Widow’s Brook | album armor aster dye peach razor rookie route rust talent | any word, 6 letters, watery, watery, any word, 5 letters | peach armor talent route album aster razor
81 | Cooper’s Beck | agent bison camel comet editor flora idol ladder ring | 6 letters, any word, watery, watery | ladder ring editor camel idol
82 | Heron’s Run | cherry coffee rayon stereo tiara toe tunic willow zero | any word, 6 letters, 4 letters, any word, 5 letters | coffee tunic rayon toe stereo cherry
83 | Dyer’s Ditch | altar ankle event gala kernel key lotus route title vest yoga | any word, 5 letters, watery, 6 letters, watery, watery | vest ankle gala kernel event route altar
84 | Pilgrim’s Burn | apron barn decor drum earth endive lock oak | 5 letters, watery, any word, 4 letters | apron endive drum barn earth
85 | Mason’s Rill | ache alarm candle editor engine frame honey novel oak verse | 5 letters, 5 letters, watery, 7 letters, watery | frame novel verse alarm editor candle
86 | Otter’s Race | ale altar camel cargo echo editor medal novel poem verb | watery, 6 letters, 5 letters, 6 letters, watery, 4 letters | camel verb ale echo editor cargo altar
87 | Tinker’s Creek | alley cobra edge giant king lilac niece tutor vine | 5 letters, 6 letters, any word, 5 letters | vine king alley edge niece
88 | Miller’s Brook | alarm art dream jewel rookie route timber vent verb | watery, watery, 5 letters, watery, watery | jewel verb rookie vent route alarm
89 | Tanner’s Beck | camel chord editor era ledge moth rain rental room tennis yoga | watery, watery, watery, watery, watery, any word | chord rain editor camel tennis ledge rental
90 | Abbot’s Run | dragon event gala kernel maple plaza reel verge | watery, any word, any word, watery | gala kernel event reel verge
91 | Widow’s Ditch | editor endive item kernel north radar ramp reel tailor tunic | 5 letters, any word, 5 letters, watery, 6 letters | north reel item endive radar kernel
92 | Cooper’s Burn | aster chair delta demo medic nickel peach potato ring tiger | any word, watery, 6 letters, any word, 5 letters, 6 letters | demo nickel peach aster medic tiger ring
93 | Heron’s Rill | altar cabin carrot echo north nutmeg reel route talent | watery, watery, watery, 5 letters | carrot route altar north reel
94 | Dyer’s Race | arch art drama easel hippo ivy kernel orbit verb | any word, 5 letters, 5 letters, any word, watery | drama kernel arch art easel verb
95 | Pilgrim’s Creek | cactus carrot daisy domino editor ether hyena latch orange owl vowel | any word, watery, 5 letters, 6 letters, any word, 5 letters | latch editor carrot orange daisy owl ether
96 | Mason’s Brook | armor cabin chair dent epic north otter tango | watery, 6 letters, any word, watery | armor cabin dent otter north
97 | Otter’s Beck | desk editor errand hive kiwi music omen reel salad talent | 4 letters, 6 letters, any word, 6 letters, 6 letters | hive errand omen talent reel editor
98 | Tinker’s Run | album aster cedar dingo earth gravy horse inch nurse tent | watery, 6 letters, 6 letters, 6 letters, 5 letters, watery | horse album aster nurse dingo tent earth
99 | Miller’s Ditch | album depot endive fox knee lamp rain rookie verb | 4 letters, watery, any word, 6 letters | depot endive rookie verb album
100 | Tanner’s Burn | altar ant circus entry insect night orchid rope route | watery, watery, watery, any word, watery | ant route altar insect orchid rope
