abler abs ace aced acer aces ache ached aches acid act add adios ado adv aether afters agar age aged
agented ago agonal aha aid aide aim aired airer airy aka akin alarmed alas alb alba albumen albumin
albumins ale alee alga algal all alleys aloft alp also alt altars alto alum ambers amen amp amped
ample amps amt anal anchor and anded ands angel anger ankled anklet ans ant ante anted anthemed anti
antlered antlers ants anvil anvils any ape aped aper applet aproned aprons arc arch arched archer
are area areal ares argon argot aria arid ark arm armada armed armor armored armory arr arrows art
arty arum ash ashed assen assent assn asst aster astern asters astray ate atlas atoll atom atoms
atonic atop attires avast ave avenge aver avers averse aves avow awed aye baa bach bad bade bal bale
balm ban bang bank bap bar barned barns bas basal bast baste baster bat bay beach bean bear beat
became bed bee beg belle belled bend beret berg berk berm berth bet beta bin bind bing bingo bins
bit bitch bite biter bladder blear boil bona bond bone boner bra brae brag braid brain braking bran
brat bricker bro brook broomed bum bumf bump cabined cad cal call calm cameoed cameos camerae
cameras can canal candled candler cane caned cans canst cant car carrots carroty cast caste caster
ceca cedary cede ceding centered cering cha chaired change char charm chart chaste chaster chat
cheap cheat chef chem chests chg chi chide chin chins chive chivy chm choc chop chorded chords chore
chow chum chump cit cite clad clam clamp clever coffees cog col cola colas coll com come cometh
commas con cone coned cont cop cor cord core cored corer corned corp cot cotter coupons cove covet
coy crabs cram cramp crave craven cray crayon creed creel creeled crock crowd crowed crown crowned
crows ctn ctr cud cum daft dafter dale daleth dam dame damp damped dams dan danced dancer dang dank
dare dared darer dark darker darking darn dart daunt dbl dding deal dean dear dearest dearth decreed
dee deed def delta delve demode demoed demon demonic demos den dent dented depots derange deride
derv desks dev dice diced dicot dict did din dingos dink dins diode dittos dived diver dives dole
doled doll dome dope doper dork drain drains dramas dray dreamed dreamer dreamt dressed drop dud
dyed dyer each ear eared earl earls earring ears earthed earthen earths easels east eat eats echo
echoed edged edger edges edict edit editors eek eel eels efforts eke eking elan elem elev eleven elf
elicit elide elite elk ell elm elms elope eloper elven elver elvers elves emend emit emmet emo emos
ems emu emus enc end endives engines ens entail enter entered enterer entrain entree entrust envenom
envoys eon era eras ere erg erk ermined ermines erode eroding err errands erring erst essayed essays
est ester eta etas etc etch ether eve even event ever eves evil exam exp ext eye eyed fabler fad
fade fah fain fan far faro fat fave feed feel fees feet fer fin finch fink fit floral for ford forte
forts forty framer frames ftp gag gaga gage gain gains gait gal gala galas gale gall galley gang gap
gar gas gash gashed gate gated gave gavel gear gee geed gel geld gelled gem gen gene genie germ get
ghosted giants gin glad gladder glen goal gob god goer gone goner gong gonk goo goon goop gore
goring got gov grad grain grave graven groom grout gun gush gusher haft haired hairy halt hammed
hang hap harm harrow hart has hast haste hat haunt haw heal heap hear heart hearth heat heats hedge
hedged hedger hedges heed heel heft heh hell helm helot hem heme hemmed hemp hen hep her herb herd
herding here hero heron herring hers hid hide hippos hit hived hives hoe hoed hole home homed hon
honeyed honor hop hora horde horded hornet horsed hosted hot hotter hove hover how howl hum hump
hush ice iced icky icy ideal ides igloos ill imaged imager imp inc inch inches income ind indent
indexed indexer inf infants info infra ingot ingrain ink inker inking inks inmate inn inner ins
insects insist inst int inter invent ion ionic ions ire ired ires iring isl isle ism ital itch item
items join kart kea ked keel kelp ken kennels kettles keyed kidding kin kind kingdom kinged kings
kins kit kite kiwis kneed kneel knot kph lab lac lace laced lacer lack lacking lad laddered lade
laded laden lag lain lake lam lama lame lamped lamps lane lank lap larch larked larker lase lased
laser lash lashed lasso last lat latched late latent later lath lav lavas lave laves law lay lea
leach lean leant leap leas lease least lech lecher led ledge ledger lee leech leer leg legal lei
lend lent lentils lento lerp less let lethal letters level lever levered levers ley lice licit lid
lido limed link lit lite llama loam lob loch locked loco lofter lone loner loo loos lop lope loper
lord lording lore lorn lot loti love lover low lows lump luncher lush lusher lye mac mace mach macho
macro mad madame madams made mag mage magi magics mah maid maim main mains make maker making malar
male mall malt mam mama man mane mange manor mantle map mar mara march mare mares mart mas mast
master mat mate mated mater math matt maw meal mean meant meas med medical medico meed meet mega meh
meld melding melee melt melter member men mend mental mere merited mes mess met meta metal mete
meted mfr mgr mid mil min mined miner mines mink minor mins minter mist mite moa moat mob mocha mod
mode model modi moi moil mom monarch moo moor mop mope moper moral moray more morel morn mortal mos
mot moth mother move mover mow mpg mum mun mus mush musher musics nae nag nan nap narc narrow natl
naval near neat nee need needler neg neon nerved nest nester net nether never new next nice nick
nicker nieces nitro nod nomad non nor nosed noses not nous nova now nth nude nun nursed nurser nus
nut oaf oaked oaken oar oat oaten oats och ocher ocker ode oga ohed oho oiled oiler oink old olden
ole omen omened omens ominous omit omni oms once one oner onions online ons onto onus ooze ope oped
open opener opes ora oral orang orange orangey orb orbital orbited orbiter orc orca order ore ores
org organs ors ortho other otter otters our outed outer ovals oven over overs owe owed owl owlet
owls own owned oxen oyster pal pan pang pant papered paperer par part pasted paster pastes patios
pea peace peached peal pear pearl pears peas peat pecan pecans pedalo pedals pee peel peen peer
peeve peg peke pen pend per perch percha peri perm pert perv peso pet petaled pew photon pica pico
picot piloted pin pink pins pit plea plot pod poems poi poke poker pol pole pond pone pons poo poor
pop pope pori poring post poster pot potato pots potter pre pres pro prone prong pronto pumas pump
race raced rad radioed radios raft rafter rag rage rah raid rain rained rains rainy raking ram
ramekin ramped ran random rang range ranged ranger rank rankle rant rap raper rare raring raster rat
rata rate rave ravened raver ravine raw ray raze reach read readd readme real ream reamed reamer
reap rear rearing rec recent recenter red reed reeding reedit reef reek reeking reel reeled reeler
reels reeve ref refer reg regal rei rein reins rel relics rem renal rend rent rentals reorg rep repo
reroute res rest restart rested restrain retail rete rev rho rial rid ride ridged rim rind ringed
ringer rings rink rinse rip rite riv rive river rivers road roan rob robing rocker rocket rod rode
roe roil roman rookies roomed roomer roomy rope roped roper ropes roster rot rota rotas rote rotor
rots rotten rotter rotund routed router routes rove row rowan rowed rower rows rte rudder rum rumba
rumen rumor rump run rush rusher rusted rye sac sag saga salamis salmon salt sambas sank sap sat
says scab scam scan scar sch sci scot sea seal sear search seas seat sec sector sects sedan see seed
seen seer seldom sell sen sent sentry sere serer set seven sever she shear shed shh shy sick sics
sill silt silver sim sin sink sins sit site ska ski skim skin slat sled sledge slot snick sod soi
soil sot sow spa spas spear ssh stamps stank star start std steam steed steer stein stereos stern
sterol stet stoner storm stow strain stray stub stun sty tab tac tact tad tag tailored tailors talc
tale talented talents talk talking tall talus tam tame tamed tamps tan tang tank tap tape tar tare
tared taring tarn taro tarp tars tarsal tart tarter taste taster tat tater tau taunt taus tea teal
team tear teas tease teasel teat tech ted tee teed teem teen teeth teethe tel tell temp tempi tempo
ten tend tenor tent tenter tenth term termed termes terms tern terr terrain terror test tester
tether thaw the theme themed then there therm thin tho thou three throb thumbed thumbs thus thy
tiaras tic tide tie tier til tilde tile tiled tiles tilt tin tine tins tiny tip tires tiring tit
toast toaster toe toed toes tog tole toll tom tome toms ton toner tonic too top toper tor torch
torched tore torn torr torrent torrid tors tort torte torus tot total tote totter tour tow toweled
towelled towers toy trace traced trad train trait tram tramp trap tray tree treed treeline trod
trope trot troth trout trust tubal tubas tubed tuber tum tun tundras tunics turn tush tusk tusker
tutored twill ultra ump umpired umpires unite use used user usher ushered ushers uteri utero uterus
val vale valve vape vapor var vast vat veal veer veg vein veins vela velvets velvety vent ventail
vented vents verbal verged verger verges versed verses verset vestal vet veto vetoed vets vile villa
villain villains villas vines wagoner wan war warm was wash wear wed wedge wee weed weer weld well
welled welt wen were wet weta wham wide wig willows win wind wink wipe wiped wire wish wished wit
won wop xci xor xvi yang yank yap yardarm yarded yaw yea year yeas yeast yen yep yer yet yetis yid
yin you yow yowl zap zeros
