abler abs ace aced aces ache ached aches acid act add adios ado afters agar age aged ago aha aid
aide aim aired airer airy akin alarmed alas alb albumen albumin ale alee all alleys aloft alp also
alt altars alto alum ambers amen amp amped ample amps and ands angel anger ani anklet ant ante anted
anti antlered antlers ants anvil anvils any ape aped applet aproned aprons arc arch arched archer
are area areal argh argon argot aria arid arm armed armor armored armory arrows art arty arum ash
ashed assent aster asters astray ate atlas atom atoms atop attires avast avenge aver avers averse
avow awed aye baa bad bade bale balm bam ban bang bap bar barns basal baste baster bat bean bear
beat became bed bee beg belle belled bend beret berm bet beta bin bind bingo bins bit bite biter
bladder bond bone bra brag braid brain braking bran brat bro bum bump cad call calm cameoed cameos
cameras can candled cane caned cans canst cant car carrots carroty cast caste caster cede ceding
centered chaired change charm chart chaste chaster chat cheap cheat chef chests chi chide chin chins
chive chop chorded chords chore chow chum chump cite clad clamp clever coffees cog col cola colas
come commas con cone coned cop cord core cored corer corned cot cotter coupons covet coy cram cramp
crave craven crayon creed creel crock crowd crowed crown crowned crows cud daft dafter dal dale dals
dame danced dancer dang dare dared dark darker darn dart daunt deal dean dear dearest dearth decreed
deed delve demoed demon demonic demos den dent dented depots derange deride desks dhal dice diced
did din dingos dins diode dittos dole doled doll dome dope doper dork dramas dray dreamed dreamer
dreamt dressed dud dyed dyer each ear eared earl earls earring ears earthed earthen earths easels
east eat eats echo echoed eco edged edger edges edict edit editors eek efforts eke eking elan eleven
elf elicit elide elite elk ell elm elms elope elven elves emend emit emo emos emu emus end endives
engines entail enter entered entree entrust envenom envoys eon era eras ere erg ermines erode
eroding err errands erring erst essayed essays ester eta etas etch ether eve even event ever eves
evil exam eye eyed fad fade fain fan far fat fave feed feel fees feet finch fink fit floral for
forte forts forty framer frames gag gaga gain gains gait gal gala galas gale gall galley gang gap
gas gash gashed gate gated gave gavel gear gee gel geld gelled gem gene genie germ get ghosted
giants gin glad gladder glen goal gob god goer gone goner gong goo goon goop gore goring got grad
grain grave graven groom grout gun haft haired hairy halt hammed hang harm harrow hart has hast
haste hat haunt haw heal heap hear heart hearth heat heats hedge hedged hedger hedges heed heel heft
heh hell helm hem hemmed hemp hen her herb herd herding here hero hers hid hide hit hived hives hoe
hoed hole home homed hon honeyed honor hop horde hornet horsed hosted hot hotter hove hover how howl
hum hump hush ick icky ideal ides igloos ill imaged imp inch inches income indent indexed indexer
infants info ingot ingrain ink inker inking inks inmate inn inner ins insects insist inter invent
ion ionic ions ire ism itch item items join kart ken kennels kettles keyed kidding kin kind kingdom
kinged kings kit kite kiwis kneed kneel knot lab lac lace laced lack lacking lad laddered lade laded
laden lag lain lam lama lame lamps lane lank lap larch larked laser lash lashed lasso last latched
late latent later lath lavas law lay lea lean leant leap leas lease least lecher led ledge ledger
lee leer leg legal lei lend lent lentils lento less let lethal letters level lever levered levers
lice licit lid limed link lit lite llama loam lob locked loco lone loner loo loos lop lope lord
lording lore lot loth love lover low lows lump lush lusher lye mac mace macho macro mad madame
madams made mag mage magi magics maid maim main mains make maker making male mall malt mama man mane
mange manor mantle map mar march mare mares mart master mat mate mated math maw meal mean meant
medaled medical medico meet mega meh meld melding melee member men mend mental merited mess met meta
metal mete meted mid mil mined miner mines mink minor mite mob mocha mod mode model mom monarch moo
mop mope moral more morel morn mortal moth mother move mover mow mum mush musher nag nan nap narrow
near neat neato nee need neon nerved nest nester net nether never new next nice nick nickeled nieces
nod nomad non nor nosed noses not nova now nth nude nun nursed nut oaf oaken oat oaten oats ocher
ode oho oiled oiler oink old olden ole omen omens ominous omit once one onions online onto onus open
opener oral orange orangey orb orbital orbited orbiter orc order ore ores organs other our outed
outer ovals oven over overs ovine owe owed owl owlet owls own owned oxen pal pan pang pant papered
par part pasted pastes patios pea peace peal pear pears peas peat pecan pecans pedals pee peel peer
peeve peg pen per perm pert peso pet petaled pew photon piloted pin pink pins pit plea pled plot pod
poems poke poker pole poor pop pope poring post poster pot potato pots potter pro prone prong pronto
pumas race raced rad radioed radios rafter rag rage rah raid raking ram ramekin ramen ramped ran
random rang range ranged ranger rank rankle rant rap rare raring raster rat rate rave raver ravine
raw ray rayons raze reach read real ream reamed reamer reap rear rearing rec recent recenter red
reedit reek reeking reel reeled reels ref refer regal rein reins relics renal rend rent rentals rep
reroute rest restart rested restrain retail rev rho rid ride ridged rim rind ringed ringer rings
rink rip rite rive road roan rob robing roc rocker rocket rod rode rookies roomed roomer roomy rope
roped roper ropes roster rot rota rotas rote roti rotor rots rotten rotter rotund routed router
routes rove rowan rum rumba rumor rump run rush rusher rusted rye sac sag saga salamis salt sambas
sap sat says scab scam scan scar sear search seat sec sector sects sedan see seed seen seer seldom
sell sent sentry sere set seven sever she shear shed shh shy sick sics sill silver sim sin sins sit
site ska ski skim skin slat sled sledge slot snick sod soil sot sow spear stamps stank star start
steed steer stein stereos stoner stow strain stray stub stun sty tab tact tad tag tailored tailors
talc tale talented talents talk talking tall talus tam tame tamed tamps tan tang tape tar tare tared
taring taro tarp tars tarsal tart tarter taste taster tat tater tau taunt taus tea team teas tease
teasel teat tech tee teed teem teen teeth teethe teether tell temp tempo ten tend tenor tent tenth
term termed terms terra terrain terror test tester tether the theme themed then there therm thin tho
thou three throb thumbed thumbs thus thy tiaras tic tie tier tilde tile tiled tiles tilt tin tine
tins tiny tip tires tiring toast toaster toe toed toes tog toll tom tome toms ton toner tonic too
top tor torch torched tore torn torrid tors tort torte torus tot total tote totter tour tow toweled
towelled towers toy trace traced train trait tram tramp trap tray tree treed treeline trod trope
trot troth trust tubas tubed tuber tum tun tundras tunics turn tush tusk tusker tutored twill ultra
umm ump umpired umpires unite use used user usher ushered ushers uteri uterus vale valve vape vast
vat veal veer veg vein veins velvets velvety vent vented vents verbal verged verger verges versed
verses vestal vet veto vetoed vets vile villa villain villains villas vines wagoner wan war warm was
wear wed wedge wee weed weld welt were wham wheats wide wig willows win wind wink wipe wiped wire
wish wished wit won yang yank yap yea year yeas yeast yen yep yet yetis yin yogas you yow yowl zag
zap zeros
