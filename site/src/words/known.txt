aah aback abaft abase abate abbey abbot abeam abed abet abets abhor abhors abide ablaze able abler
ablest ably aboard abode abort about above abroad abs absent abuse abut abuts abuzz abyss accent
accept access accord accuse ace aced aces ache ached aches achy acid acids acing acme acmes acorn
acorns acre acres acrid across act acted action actor actors acts acute adage adapt add added adder
adders adding adds adept adieu adios adjust admin admire admit ado adopt adore adorn adrift ads
adult adults advent advise aegis afar affect affix afford afire afloat afoot afoul afresh aft after
afters again agape agar agate agave age aged agenda agent agents ages agile aging aglow ago agog
agony agree ague aha ahead ahem ahold ahoy ahs aid aide aided aides aids ail ailed ails aim aimed
aims air aired airer airs airy aisle aisles ajar akin alarm alarmed alarms alas alb albs album
albumen albumin albums alcove alder ale alee alert ales alga algae algal alias alibi alien align
alike alit alive all allay allege alley alleys allow alloy allure ally almond almonds almost alms
aloe aloes aloft aloha alone along aloof aloud alp alpaca alpha alps also alt altar altars alter
alto altos alum alums always amass amaze amber ambers amble amen amend amens amid amigo amino amiss
amity amok among amount amour amp amped ample amply amps amulet amulets amuse anchor and ands anew
angel angels anger angering angle angry angst ani animal anime anise ankh ankhs ankle ankles anklet
annex annoy annul anode anodes anon answer ant ante anted antes anthem anthems anti antic antler
antlered antlers ants antsy anvil anvils any anyone aorta apace apart ape aped apes apex aphid aping
app appeal appear apple apples applet apply apps apron aproned aprons apse apses apt apter aptly
aqua arbor arc arcade arced arch arched archer arches arcs ardent ardor are area areal areas arena
arenas argh argon argot argue aria arias arid arise arisen ark arks arm armada armed armor armored
armors armory arms army aroma aromas arose around arrant array arrest arrive arrow arrows arson art
artist arts artsy arty arum arums ascend ascent ascot ash ashed ashen ashes ashore ashy aside ask
asked askew asking asks asleep asp aspect aspen aspic asps assay assent assert assess asset assign
assist assume assure aster astern asters astir astral astray asylum ate atilt atlas atlases atoll
atom atoms atone atones atop attach attack attain attend attest attic attics attire attires audit
auger auk auks aunt aunts aura aural auras aurora author auto autos autumn avail avast avenge avenue
avenues aver avers averse avert avian avid avoid avow avows await awake award aware awash away awe
awed awes awful awing awl awls awoke awoken awry aww axe axed axes axial axing axiom axis axle axles
aye ayes azure

baa babble babe babes baby back backs bacon bacons bad bade badge badged badger badges badly bag
bagel bagels baggy bags bah bail bails bait baits bake baked baker bakers bakes baking bald bale
baled bales balk balks ball ballad ballet ballot balls balm balms balmy balsa bam bamboo ban banal
banana band bandit bands bandy bane banes bang bangs banish banjo banjos bank banker banks banner
bans banter bap bar barb barber barbs bard bards bare bared barely barer bares barest barge baring
bark barks barley barn barns baron barrel barren bars barter basal base based bases bash bashed
basic basil basils basin basis bask basket basks bass baste baster bat batch bath bathe baths baton
bats batter batty bawdy bawl bawls bay bayed bayou bays beach beacon bead beads beady beak beaker
beaks beam beams bean beans bear beard bearer bears beast beat beaten beater beats beau beaus beaver
became beck beckon becks become bed beds bee beech beef beefs beefy been beep beeps beer beers bees
beet beetle beets befit before beg began begat beget beggar begin begot begs begun beheld behind
being belch belches belie bell belle belled belles bellow bells belly belong below belt belts bench
bend bends bent beret berg bergs berm berms berry berth beset beside best bests bet beta betas bets
better bevel bevy bias bib bible bibs bid bidden bide bided bides bidet bids bier biers big bigot
bike biked biker bikes bile biles bilge bill bills bin bind binding binds binge bingo bins biome
birch bird birds birth bison bisons bistro bit bite biter bites bits bitten bitter blab blabs black
bladder blade blades blah blame blanch bland blank blare blast blaze bleach bleak bleat bled bleed
bleep blend bless blew blimp blind blink blip blips bliss blitz bloat blob blobs bloc block blocs
blog blogs bloke blond blood bloom blot blots blow blown blows blue blues bluff blunt blur blurb
blurs blurt blush boa boar board boars boas boast boat boats bob bobs bod bode boded bodes bods body
bog bogey boggy bogs boil boils bold bole boles bolt bolts bomb bombs bond bonding bonds bone boned
bones bong bongo bongs bonnet bonus bony boo book books boom booms boon boons boor boors boos boost
boot booth boots booze bop bops border bore bored borer bores born borne borrow bosom boss bossy
bosun bot botch both bother bots bottle bough bought bounce bound bout bouts bow bowed bowel bower
bowl bowled bowls bows box boxed boxer boxes boxy boy boys bra brace braced brag brags braid brain
brains brake braking bran branch brand brans bras brash brass brat brats brave braves bravo brawl
brawn bray brays breach bread breads break bream breath bred breed breeze brew brews briar bribe
brick bricks bride bridge bridle brie brief bries brig bright brigs brim brims brine bring brink
briny brio brisk bro broad broil broke broken brood brook broom brooms bros broth brought brow brown
brows browse brr brunt brush brute bubble buck bucket buckle bucks bud budge buds buff buffs bug
buggy bugle bugs build built bulb bulbs bulge bulk bulks bulky bull bulls bully bum bump bumped
bumps bumpy bums bun bunch bundle bung bungs bunk bunks bunny buns bunt bunts buoy buoys bur burble
bureau burly burn burns burnt burp burps burr burro burrow burrs burs burst bury bus buses bush
bushy bust busts busy but butler butt butte butter button butts buy buyer buys buzz bye byes byte
bytes

cab cabal cabin cabins cable cabs cacao cache cackle cacti cactus cactuses cad cadet cadre cads cafe
cafes cage caged cages cagey cairn cake caked cakes calf call calls calm calms calves cam came camel
camels cameo cameoed cameos camera cameras camp camper camps cams can canal cancel candid candle
candled candles candy cane caned canes cannot canny canoe canon canopy cans canst cant canto cants
canyon cap cape caper capes caps car carat carb carbs card cards care cared career carer cares
caress cargo cargoes carol carp carpet carps carrot carrots carroty carry cars cart carton carts
carve cascade case cased cases cash casino cask casks cast caste caster castle castles casts casual
cat catch cater cats catty caught cause cave caved cavern caves cay cays cease cedar cedars cede
ceded cedes ceding cell cellar cello cellos cells cement cent center centered centers cents cereal
chafe chaff chai chain chair chaired chairs chalk chalked chalks champ chance change channel chant
chaos chap chapel chaps chapter char chard charge charm chars chart charter chary chase chasm chaste
chaster chat chats cheap cheat check cheek cheep cheer cheese chef chefs cherish cherry chess chest
chests chew chews chewy chi chic chick chide chided chides chief child children chili chill chime
chimp chin china chins chip chips chirp chit chits chive chock choir choke choker choking chomp chop
chops chord chorded chords chore chores chorus choruses chose chosen chow chows chuck chug chugs
chum chump chums chunk churn chute ciao cider ciders cigar cinch cinder cinema cinemas circa circle
circus circuses cistern cite cited cites city civic civil clack clad claim clam clamp clams clan
clang clank clans clap claps clash clasp class claw claws clay clays clean clear cleat clef clefs
cleft clerk clever click client cliff climb clinch cling clink clip clips cloak clock clocked clocks
clod clods clog clogs clone clop close closet clot cloth clots cloud clout clove clover clovers
clown club clubs cluck clue clues clump clung clutch coach coaches coal coaled coals coarse coast
coaster coat coats coax cob cobra cobras cobs cock cocks cocoa cocoas cod coda codas code coded
codes coding cods coerce coffee coffees cog cogs coil coils coin coins col cola colas cold colds
colic collar colon color colt colts column coma comas comb combs come comedy comer comes comet
comets comic comma commas commend comment common con concern conch conches condo condor cone coned
cones conga cons consent consult contain contest convent coo cooed cook cooks cool cools coop cooper
coops coos coot coots cop cope coped copes copper cops copse copy coral cord cording cords core
cored corer cores corgi coring cork corking corks corn corned corner corns corny corps cost costly
costs cosy cot cote cotes cots cotter cotton couch cough could count county coup coupe coupon
coupons coups course court cousin cove coven cover covers coves covet cow cower cowl cowls cows cox
coy coyer cozy crab crabs crack cradle craft crag crags cram cramp crams crane crank crash crass
crate crater crave craven crawl crayon craze crazy creak cream creamed creams creamy crease create
cred credit credo creed creek creel creep crepe crept cress crest crew crews crib cribs crick cried
crier cries crime crimp cringe crisp critic croak crock croft crone crony crook croon crop crops
cross crouch crow crowd crowding crowed crown crowned crowns crows crude cruel cruet cruise crumb
crunch crush crust crux cry crypt cub cube cubed cubes cubic cubit cubs cud cuds cue cued cues cuff
cuffs cuing cull culls cult cults cumin cup cups cur curb curbs curd curds cure cured cures curio
curl curls curly current curry curs curse curt curtain curve curvy cushy cusp cusps cuss cut cute
cuter cuts cyan cycle cynic cyst cysts czar czars

dab dabble dabs dad daddy dads daffy daft dafter daily dairy dais daisy dal dale dales dally dals
dam damage dame dames dammed damn damns damp damped dampen damps dams dance danced dancer dances
dandy dang danger dangle dank dare dared dares daring dark darken darker darn darns dart darts dash
dashed data date dated dates datum daub daubs daunt dawn dawns day days daze dazed dazes dead deaf
deafer deal dealer deals dealt dean deans dear dearest dearly dears dearth death debar debate debit
debt debts debug debut decade decal decant decay decent decide deck decks deco decode decor decors
decoy decree decreed decrees decry deduce deed deeds deem deems deep deeps deer deface defeat defend
defer define deft defy degree deity delay delete deli delis dell dells delta deltas delude deluge
delve delves demand demi demo demoed demon demonic demos demote demur den denim denims denote dens
dense dent dented dents deny depart depend deport depose depot depots depth derange derby deride
derive desert design desire desk desks detach detail detain detect deter detest deuce devil devise
devote devour dew dews dewy dhal dhow dial dials diary dice diced dices dicey did dido die died dies
diet diets differ dig digest digit digs dike dikes dill dills dilute dim dime dimes dimly dims din
dine dined diner diners dines ding dinghy dingo dingos dings dingy dinner dins dint diode diodes dip
dips dire direct direly direr dirge dirk dirks dirt dirty disc disco discos discs dish disk disks
ditch ditto dittos ditty diva divan divas dive dived diver divert dives divest divide divine divot
dizzy doc dock docks docs doctor dodge dodgy dodo dodos doe doer doers does doff doffs dog dogma
dogs doh doily dojo dole doled doles doll dollar dolls dolly dolt dolts domain dome domes domino
dominoes don donate done donkey donkeys donor dons donut doom dooms door doors dope doped doper
dopes dopey dork dorks dorm dormer dorms dory dos dose dosed doses dot dote doted dotes doth dots
dotty double doubt dough dour douse dove doves dowdy dowel dower down downs downy dowry dowse doze
dozed dozen dozes dozy drab draft drag dragon dragons drags drain drains drake dram drama dramas
drams drank drape draped drat draw drawer drawl drawn draws dray drays dread dream dreamed dreamer
dreams dreamt dredge dregs drench dress dressed dresses drew dried drier dries drift drill drink
drip drips drive driven driver drizzle droll drone drool droop drop drops dross drove drown drug
drugs druid drum drummed drums drunk dry dryad dryer dryly dual dub dubs ducal ducat duchy duck
ducks duct ducts dud dude dudes duds due duel duels dues duet duets dug duh duke dukes dull dulls
duly dumb dummy dump dumps dumpy dunce dune dunes dung dunk dunks duo duos dupe duped dupes dusk
dusks dusky dust dusts dusty duty duvet dwarf dwell dwelt dye dyed dyer dyers dyes dying dyke dykes

each eager eagle eagles ear eared earl earls early earn earns earring ears earth earthed earthen
earths earthy ease eased easel easels eases easily east easy eat eaten eater eating eats eave eaves
ebb ebbed ebbs ebony echo echoed echoes eco ecru eddy edge edged edger edges edgy edict edify edit
editor editors edits eek eel eels eerie effect effort efforts eft egad egg egged eggs ego egos egret
eider eight eject eke eked ekes eking elan elate elbow elbows elder elders elect elegy eleven elf
elfin elicit elide elite elk elks ell ells elm elms elope else elude elven elver elvers elves email
embark embed ember embers emcee emend emerge emery emir emit emits emo emos emote empire empires
employ empty emu emus enable enact enamel enamels encase encore end endear ended ending endive
endives endow ends endure enemy energy engage engine engines enigma enjoy enlist ennui enough enrage
enrich enroll ensue ensure entail enter entered enters entice entire entree entrust entry envenom
envoy envoys envy eon eons epee epic epics epoch epoxy equal equip era eras erase eraser erasers ere
erect erg ergo ergs ermine ermines erode erodes eroding err errand errands errata erred erring error
errors errs erst erupt escape escort espy essay essayed essays estate estates esteem ester estuary
eta etas etch etches ether ethers ethic ethnic ethos euro euros evade eve even evens event events
ever every eves evict evil evils evoke ewe ewer ewers ewes eww exact exalt exam exams exceed excel
excite excuse exert exhale exile exist exit exited exits exotic expand expect expel expert expire
expo export expos expose extend extent extol extort extra extras exude exult eye eyed eyes eyrie

fable fables fabric face faced faces facet fact factor facts fad fade faded fades fading fads fail
fails fain faint fair fairs fairy faith fake faked fakes faking falcon fall fallen falls false
falter fame fan fancy fang fangs fans far farad farce fare fared fares faring farm farmer farms fast
fasten faster fasts fat fatal fate fates father fathom fats fatty fault faun fauna fauns fave favor
fawn fawns fax faxed faxes faze fazed fazes fear fears feast feat feats fed fedora fee feed feeds
feel feels fees feet feign feint feline fell fellow fells felon felt female femur fen fence fend
fender fends fens feral fern ferns ferret ferry fest fester fests feta fetal fetch fete fetes fetid
feud feuds fever few fewer fey fez fezes fiat fiats fib fiber fibs fiddle fie fief fiefs field fiend
fiery fiesta fife fifes fifth fifty fig fight figs figure filch file filed filer files filet fill
fills filly film films filmy filter filth fin final finale finch find finds fine fined finer fines
finger finish finite fink fins fir fire fired fires firm firms firs first fish fisher fishy fist
fists fit fits fitter five fiver fix fixed fixer fixes fizz fizzy fjord flab flag flags flail flair
flak flake flaky flame flan flank flans flap flaps flare flash flask flat flats flatter flavor flaw
flaws flax flay flays flea fleas fleck fled flee flees fleet flesh flew flex flick flier flies
flinch fling flint flip flips flirt flit flits float flock floe floes flog flogs flood floor flop
flops flora floral floras floss flour flout flow flower flown flows flu flue flues fluff fluid fluke
flume flung flunk flus flush flute fluted flutes flux fly flyer foal foals foam foams foamy fob fobs
focal focus foe foes fog foggy fogs foil foils foist fold folds folio folk folks follow folly fond
font fonts food foods fool fools foot foots fop fops for forage foray forbade force ford fords fore
forest forgave forge forgo forgot fork forks form formal format former forms forsook fort forte
fortes forth forts forty forum foster fought foul fouls found fountain four fours fowl fowls fox
foxes foxy foyer frail frame framed framer frames franc frank frat fraud fray frays freak free freed
freer frees fresh fret frets friar fried friend fries frill fringe frisk frizz fro frock frog frogs
from frond front frost froth frown froze frozen fruit fry fryer fudge fuel fuels fugue full fully
fume fumed fumes fun fund funds fungi funky funny fur furl furls furor furry furs fury fuse fused
fuses fuss fussy fuzz fuzzy

gab gable gabs gaff gaffs gag gaga gags gah gaily gain gains gait gaits gal gala galas gale gales
gall galley gallop galls gals gamble game gamed gamer games gamma gamut gander gang gangs gap gape
gaped gapes gaps gar garage garb garbs garden gargle garlic garlics garret gas gases gash gashed
gasp gasps gassy gate gated gates gather gaudy gauge gaunt gauze gave gavel gawk gawks gawky gaze
gazebo gazed gazes gear gears gecko gee geek geeks geese gel geld gelled gels gem gems gender gene
genes genie genies genius genre gent gentle gently gents genus germ germs get gets geyser ghost
ghosted ghosts ghoul giant giants gibe gibes giddy gift gifts gig gigs gild gilds gill gills gin
ginger gins gird girds girl girls girth gist gists give given giver gives gizmo glacier glad gladder
glade glance gland glare glass glasses glaze gleam glean glee glen glens glib glide glider glint
glisten glitter gloat glob globe globes globs gloom glory gloss glove gloved gloves glow glows glue
glued glues glum glut gluts gnat gnats gnaw gnaws gnome gnu gnus goad goads goal goals goat goats
gob goblet goblin gobs god godly gods goer goers goes going gold golden golf golfs golly gone goner
gong gongs goo good goods goody gooey goof goofs goofy goon goons goop goose gopher gore gored gores
gorge goring gorse gory gosh got gotten gouge gourd gout govern gown gowns grab grabs grace grad
grade grads graft grail grain gram grams grand grant grape grapes graph grasp grass grate grave
gravel graven gravy gray grays graze grease great grebe greed green greet grew grey greys grid grids
grief grill grim grime grimy grin grind grins grip gripe grips grist grit grits groan groat grog
groin groom grope gross grotto ground group grout grove grow growl grown grows grub grubs gruel
gruff grunt guano guard guava guavas guess guest guide guild guile guilt guise guitar gulch gulf
gulfs gull gulls gully gulp gulps gum gumbo gummy gums gun gunk guns guppy gurgle guru gurus gush
gusher gust gusto gusts gusty gut guts gutsy gutter guy guys gym gyms gyro

habit hack hacks had haft hag hags hah haiku hail hails hair haired hairs hairy hale haler half hall
halls halo halos halt halts halve halves ham hamlet hammed hammer hamper hams hand handle hands
handy hang hangar hanger hangs hank hanks happen happy harbor hard harden hardly hardy hare hared
harem hares harm harms harp harped harps harpy harrow harry harsh hart harts has hash hast haste
hasten hasty hat hatch hate hated hater hates hath hats haul hauls haunt have haven havoc haw hawk
hawks hay hays haze hazel hazels hazes hazy head header heads heady heal healer heals heap heaps
hear heard hears heart hearth hearts hearty heat heated heater heath heather heats heave heavy heck
heckle hedge hedged hedger hedges heed heeds heel heels heft hefty heh heir heirs heist held helix
hell hello hells helm helmet helms help helper helps hem hemmed hemp hemps hems hen hence henna hens
her herald herb herbs herd herding herds here herein hermit hero heroes heroic heron herring hers
hertz hew hewn hews hex hexed hexes hey hick hid hidden hide hides high highs hike hiked hiker hikes
hill hills hilly hilt hilts him hind hinder hinds hinge hint hints hip hippo hippos hippy hips hire
hired hires his hiss hit hitch hits hive hived hives hiya hmm hoar hoard hoary hoax hob hobby hobo
hobos hobs hock hocks hod hods hoe hoed hoes hog hogs hoist hold holds hole holed holes holler
hollow holly holy home homed homer homes homey hon hone honed hones honest honey honeyed honeys honk
honks honor hood hoods hoof hoofs hook hooks hoop hoops hooray hoot hoots hooves hop hope hoped
hopes hops horde hordes horn horned hornet horns horse horsed horses hose hosed hoses host hosted
hostel hosts hot hotel hotels hotter hound hour hours house hove hovel hover hovers how howl howls
hub hubs hue hued hues huff huffs huffy hug huge huger hugs huh hula hulas hulk hulks hull hulls hum
human humane humble humid humor hump humps hums humus hunch hung hunk hunks hunt hunter hunts hurl
hurls hurry hurt hurts hush husk husks husky hut hutch huts hydra hydro hyena hyenas hymn hymns hype
hyped hyper hypes

ibex ibis ice iceberg iced ices icicle icier icily icing ick icky icon icons icy idea ideal ideas
ides idiom idiot idle idled idler idles idol idols idyll iffy ifs igloo igloos ignite ignore iguana
ilk ill image imaged images imbue imp impact impair impart impel imply import impose imps inane
inapt incense inch inched inches income incur indeed indent index indexed indexer indexes indoor
inept inert infant infants infect infer info inform ingot ingrain inhale inject ink inked inker
inking inks inky inland inlay inlet inmate inn innate inner inns input ins insect insects insert
inset inside insist instep insult insure intact intend intent inter intern into intro intros inure
invent invert invest invite inward ion ionic ions iota iotas irate ire iris irk irked irking irks
iron ironed irons irony island isle isles islet ism issue itch itched itches itchy item items its
itself ivies ivory ivy

jab jabs jack jacket jacks jade jades jag jags jail jails jam jamb jambs jams jar jars jaunt jaw
jawed jaws jay jays jazz jazzy jean jeans jeep jeeps jeer jeers jeez jelly jerk jerks jerky jersey
jest jester jests jet jets jetty jewel jewels jibe jibed jibes jiffy jig jigs jilt jilts jinx jive
jives job jobs jock jocks jog jogs join joins joint joist joke joked joker jokes joking jolly jolt
jolts jot jots joule joust jowl jowls joy joys judge judo judos jug jugs juice juicy jumbo jump
jumps jumpy jungle junk junks juror jury just jut jute jutes juts

kale kales kappa kaput karat karma kart kayak kazoo kebab keel keels keen keep keeps keg kegs kelp
kelps ken kennel kennels kens kept kernel kernels ketch ketches kettle kettles key keyed keys khaki
kick kicks kid kidding kids kill kills kiln kilns kilo kilos kilt kilted kilts kimono kin kind
kindle kindly kinds king kingdom kinged kings kink kinks kiosk kiss kit kite kites kith kits kitten
kitty kiwi kiwis knack knave knead knee kneed kneel kneeled knees knell knelt knew knife knit knits
knives knob knobs knock knoll knot knots know known knows koala koalas koi krill kudos

lab label labeled labels labor labs lac lace laced laces lack lacking lacks lacy lad ladder laddered
ladders lade laded laden ladle ladled lads lady lag lager lagoon lags laid lain lair laird lairs
laity lake lakes lam lama lamas lamb lambs lame lament lamer lamp lamps lance lancer land lands lane
lanes lank lanky lantern lap lapel laps lapse laptop larch lard larder lards large larger largo lark
larked larks larva laser lash lashed lashes lass lasses lasso last lastly lasts latch latched
latches late lately latent later latest latex lath lathe lather laths latte latter laud lauds laugh
launch laurel lava lavas lavish law lawn lawns laws lawyer lax lay layer lays laze lazed lazes lazy
lea leach lead leader leads leaf leafed leafs leafy leak leaks leaky lean leans leant leap leaps
leapt learn learnt leas lease leash least leave leaves lecher led ledge ledger ledges lee leech leek
leeks leer leers leery lees left lefty leg legal legend leggy legion legit legs lei leis lemon
lemons lemur lend lender lends lens lent lentil lentils lento less lessen lesser lesson lest let
lethal lets letter letters level lever levered levers levy lewd liar liars lib libel lice lichen
licit lick licking licks lid lido lidos lids lie lied liege lien liens lies lieu lieus life lift
lifts light like liked likely liken likes lilac lilacs lilt lilts lily limb limbo limbs lime limed
limes limit limo limos limp limpet limps line linear lined linen linens liner lines linger lingo
link linking links lint lints lion lions lip lips liquid lira liras lisle lisp lisps list listen
lists lit lite liter lithe litre litter little live lived lively liven liver lives livid lizard
llama llamas load loads loaf loafer loafs loam loamy loan loans loath loaves lob lobby lobe lobes
lobs lobster local locate loch loches lock locked locker locket locks loco locus lode lodes lodge
lodged lodges loft lofts lofty log logic logo logos logs loin loins loiter loll lolls lone lonely
loner long longer longs loo look looking looks loom loomed looms loon loons loop looped loops loopy
loos loose loot loots lop lope loped lopes lops lord lording lords lore lores lorry lose loser loses
loss lost lot loth lotion lots lotto lotus lotuses loud louse lousy lout louts love loved lovely
lover lovers loves low lower lowest lowly lows loyal luau luaus lucid luck lucks lucky lucre lug
luge luges lugs lull lulls lumber lumen lump lumped lumps lumpy lunar lunch lunched lunches lung
lunge lungs lurch lure lured lures lurid lurk lurks lush lusher lust lusts lusty lute lutes lye lyes
lying lymph lynx lyre lyres lyric

mac macaw mace maces macho macro mad madam madame madams made madly mafia mag mage mages magi magic
magics magma magnet maid maids mail mails maim maims main mainly mains maize major make maker makes
making male males mall mallet malls malt malts mama mamas mamba mambo mammal man manage mane manes
manga mange mango mangos mangy mania manic manly manna manner manor manors mans manse manta mantel
mantle mantra manual many map maple maples maps mar marble march mare mares margin marina marine
mark marker market marks marlin marrow marry mars marsh marshy mart martin marts marvel mascot mash
mashed mask masked masks mason mass mast master masts mat match mate mated mates matey math mats
matte matter mature maul mauls mauve maw maws max maxim maybe mayo mayor maze mazes mead meadow
meads meal meals mealy mean meander means meant meat meats meaty mecca medal medaled medals media
median medic medical medico medics medium meds meek meet meets mega meh meld melding melds melee
mellow melon melons melt melts member meme memes memo memory memos men menace mend mending mends
mental mention mentor menu menus meow meows merchant mercy mere merely meres merge merit merited
merits merry mesa mesas mesh meshed mess messy met meta metal mete meted meteor meter method metre
metres metro metros mew mews mic mica micas mice micro mid middle midge midst mien might mil mild
mile miles milk milks milky mill mills mime mimed mimeo mimes mimic mince mind minds mine mined
miner mines mingle mini minis mink minks minnow minor mint minted mints minty minus minute mire
mired mires miring mirror mirth miser miso miss mist mists misty mite miter mites mitt mitten mitts
mix mixed mixer mixes mmm moan moans moat moats mob mobs mocha mock mocks mod mode model modeled
models modem modern modes modest mogul moist molar mold molds moldy mole moles molt molten molts mom
moment moms monarch money monk monkey monks monsoon month moo mood moods moody mooed moon moons moor
moors moos moose moot mop mope moped mopes mops moral moray more morel morn morph morsel mortal
mortar mosaic moss mossy most mostly mote motel motet moth mother moths motif motor motored motors
motto mottos mound mount mourn mouse mousy mouth move moved mover movers moves movie mow mowed mower
mown mows much muck mucks mucky mucus mud muddy muds muff muffin muffs mug muggy mugs mulch mule
mules mull mulls mum mummy mums munch mural murk murky murmur muscle muse mused muses museum mush
musher mushy music musk musks musky mussel must muster musts musty mute muted muter mutes mutt
mutter mutts myrrh myth myths

nab nabs nacho nacre nadir nag nags nah nail nails naive naked name named namely names nan nanny nap
nape napes napkin naps narrow nary nasal nasty natal nation native natty nature naval nave navel
naves navy nay neap neaps near nearby nearly nears neat neatly neato nebula neck necks nectar
nectars nee need needing needle needles needs needy neigh neon neons nephew nerd nerds nerve nerved
nerves nervy nest nested nester nestle nestled nests net nether nets nettle never new newer newly
news newt newts next nexus nib nibs nice nicer nicest niche nick nickel nickeled nickels nicking
nicks niece nieces nifty nigh night nights nil nine nines ninja ninth nip nippy nips nit niter nits
nix noble nobly nobody nod node nodes nods noel noels noir noise noisy nomad non none noodle noodles
nook nooks noon noons noose nope nor norm normal norms north norths nos nose nosed noses nosey nosh
nosy not notch note noted notes notice notion noun nouns nova novas novel novels now nth nub nubs
nude nudge nugget numb number nun nuns nurse nursed nurses nut nutmeg nutmegs nuts nutty nylon nymph

oaf oafs oak oaken oaks oaky oar oars oasis oat oaten oath oaths oats obese obey obeys object oboe
oboes obtain occur ocean oceanic ocher ochre octal octet odd odder oddly odds ode odes odor odors
off offal offend offer office oft often ogle ogled ogles ogre ogres ohm ohms oho oil oiled oiler
oils oily oink okapi okay okays okra okras old olden older oldie ole oleo olive olives omega omelet
omen omens ominous omit omits once one ones onion onions online only onset onto onus onyx oof ooh
oops ooze oozed oozes oozy opal opals open opener openly opens opera operas opine opium ops opt
opted optic option opts opus oracle oral orally orals orange oranges orangey orate orator orb orbit
orbital orbited orbiter orbits orbs orc orca orcas orchard orchid orchids orcs ordeal order ordered
orders ore ores organ organs orient origin ornate ornery orphan orzo osier osprey ostler other otter
otters ouch ought ounce ounces our ours oust ousts out outdo outed outer outfit outfits outlet outs
ova oval ovals ovary oven ovens over overly overs overt ovine ovoid owe owed owes owing owl owlet
owls own owned owner owners owns oxbow oxen oxide oyster ozone

pace paced pacer paces pack packet packs pact pacts pad paddle paddy padre pads pagan page paged
pager pages pagoda pah paid pail pails pain pains paint pair pairs pal palace palate pale paled
paler pales palest pall palled pallet palls palm palmed palms pals pamper pan panda pandas pane
panel panes pang pangs panic pans pansy pant pantry pants pap papa papal papas papaya paper papered
papers par parade parcel parch pardon pare pared parent pares park parka parks parlor parrot parry
pars parse parson part partly parts party pass past pasta pastas paste pasted pastel pastes pastor
pastors pastry pasts pasty pat patch pate patent pates path paths patio patios patron pats patty
pause pave paved paves paw pawed pawn pawns paws pay payee payer pays pea peace peach peaches peak
peaks peal peals peanut pear pearl pearly pears peas peat peats peaty pebble pecan pecans peck pecks
pedal pedaled pedals pedant pee peek peeks peel peels peep peeps peer peers peeve peg pegs pelt
pelts pen penal pence pencil penne penny pens pent peon peons peony people pep pepper peppered
peppers peps per perch perches peril perish perk perking perks perky perm person pert pesky peso
pesos pest pester pesto pests pet petal petaled petals petite petrel pets petty pew pews phase phew
phi phone phony photo photon photos piano pianos pic pick picket picking pickle picks picky picnic
pics pie piece pier pierce piers pies piety pig pigeon piggy pigs pike pikes pile piled piles pill
pillar pillow pills pilot piloted pilots pin pinch pine pined pines ping pings pink pinks pinky
pinot pins pint pinto pints pious pip pipe piped piper pipes pips pique pirate piston pit pita pitas
pitch pith piths pithy pits pity pivot pixel pixie pizza pizzas place plaid plain plait plan plane
planet plank plans plant planter plash plasma plaster plate play player plays plaza plazas plea
plead pleas pleat pled plenty plied plies plod plods plop plops plot plots plow plows ploy ploys
pluck plug plugs plum plumb plume plumes plump plumped plums plunge plus plush ply poach pock pocket
pod pods poem poems poet poetic poetry poets point poise poke poked poker pokes poking poky polar
pole poled poles polite polka polkas poll polls polo polos polyp pomp pomps pond ponder ponds pong
pony pooch pool pools poor pop pope popes poppy pops porch porches pore pored pores poring port
ports pose posed poser poses posh posit posse post postal poster posts pot potato potatoes potion
pots potter pouch pound pour pours pout pouts pow powder power pox pram prams prance prank prawn
pray prays preach preen prep preps present press pretend pretty prey preys price prick pride pried
pries prim prime prince print prior prism prison prize pro probe prod prods prof profit prom promo
proms prone prong pronto proof prop proper props pros prose proud prove proven prow prowl prows
proxy prude prune pry psalm psi psst pub public pubs puce puck pucks puddle pudgy puff puffin puffs
puffy pug pugs pull pulley pulls pulp pulps pulpy pulse puma pumas pump pumps pun punch puns punt
punts puny pup pupa pupas pupil puppet puppy pups pure puree purer purge purl purls purple purr
purrs purse pus push pushy put puts putt putts putty puzzle pylon pyre pyres

qua quack quad quads quaff quail quake qualm quark quarry quart quash quasi quay quays queen quell
quench query quest queue quick quid quiet quill quilt quip quips quirk quit quite quits quiver quota
quote quoth

rabbi rabbis rabbit rabble rabid race raced racer races rack racket racks racy rad radar radars
radii radio radioed radios radish radon raft rafter rafts rag rage raged rages rags rah raid raids
rail rails rain rained rains rainy raise raisin rake raked rakes raking rally ram ramble ramekin
ramen ramp ramped ramps rams ran ranch rancher ranches random rang range ranged ranger ranges rangy
rank rankle ranks ransom rant ranter rants rap rapid rapids raps rapt rare rarely rarer rarest
raring rascal rash rasp rasps raspy raster rat rate rated rates rather ratio ration rats rattle
ratty rave raved ravel raven ravens raver ravers raves ravine raw rawer ray rayon rayons rays raze
razed razes razor razors reach reaches react read reader reads ready real really realm ream reamed
reamer reams reap reaped reaps rear rearing rearm rears reason rebar rebel rebus rebut rec recall
recant recap recede recent recenter recess recipe recipes recite reckon record recur red redid redo
reds reduce reed reedit reeds reedy reef reefs reek reeking reeks reel reeled reels ref refer refit
reflex reform refs refuge refuse regain regal regard regent region rehab reign rein reins reject
relate relax relay relent relic relics relish relit rely remade remain remake remark remind remit
remix remote remove renal rend render rends renew rent rental rentals renter rents rep repair repay
repeal repeat repel repent reply report reps reran reroute rerun resat rescue resent reset reside
resign resin resist resit resort rest restart rested restrain rests result resume retag retail
retain retake retell retie retina retire retort retro retry return reuse rev reveal revel revere
revert review revise revs reward rhea rhino rhinos rho rhyme rib ribbon ribbons ribs rice rices rich
richer richest rick ricks rid ridden riddle ride rider rides ridge ridged ridges rids rife riff
riffs rifle rift rifts rig right rigid rigor rigs rile riled riles rill rills rim rime rimed rimes
rims rind rinds ring ringed ringer rings rink rinks rinse riot riots rip ripe ripen riper ripple
rips rise risen riser rises risk risks risky rite rites ritzy rival rive riven river rivers rivet
roach road roads roam roams roan roans roar roars roast roaster rob robber robe robed robes robin
robing robins robot robs roc rock rocked rocker rocket rocks rocky rocs rod rode rodeo rods roe roes
rogue roil roils role roles roll roller rolls romp romps rondo rood roods roof roofed roofs rook
rookie rookies rooks room roomed roomer rooms roomy roost root roots rope roped roper ropes rose
roses roster rosy rot rota rotas rotate rote roti rotor rots rotten rotter rotund rouge rough round
rouse rout route routed router routes routs rove roved rover rovers roves row rowan rowdy rowed
rower rows royal rub rubber ruble rubs ruby rudder ruddy rude ruder rue rued rues ruff ruffs rug
rugby rugs ruin ruing ruins rule ruled ruler rules rum rumba rumbas rummy rumor rump rumps rums run
rune runes rung rungs runic runner runny runs runt runts rupee rural ruse ruses rush rushed rusher
rusk rusks rust rusted rustic rustle rustled rusts rusty rut ruts rye ryes

saber sable sac sack sacks sacred sacs sad saddle sadly safari safaris safe safely safer safes sag
saga sagas sage sages sago sags said sail sailor sails saint sake sakes salad salads salami salamis
sale sales saline sally salmon salon saloon salsa salsas salt salts salty salute salve salvo samba
sambas sample sand sandal sands sandy sane saner sanest sang sank sans sap sappy saps sardine sari
saris sash sass sassy sat sate sated sates satin satyr sauce saucer saucy sauna saute savant save
saved saver savers saves savor savvy saw sawed sawn saws sax say says scab scabs scald scale scalp
scaly scam scamp scams scan scans scant scar scarab scarce scare scarf scarfs scars scarves scary
scat scatter scene scenic scent school scion scoff scold scone scones scoop scoot scope scorch score
scores scoring scorn scour scout scow scowl scows scram scrap scrape scream scree screen screw
scroll scrub scrum scuba scud scuds scuff scull scum scums sea seal seals seam seaman seams seamy
sear search sears seas season seat seats sec secret sect sector sects sedan sedge see seed seeds
seedy seek seeks seem seems seen seep seeps seer seers sees seize seldom select self sell seller
sells selves semi semis senate send sends senior sense sensor sent sentry sepia sequel sere serene
serf serfs serial serif sermon serum serve server servers serves set sets settle setup seven sever
severe severs sew sewage sewed sewer sewn sews shack shad shade shadow shady shaft shag shah shahs
shake shaken shaky shale shall shalt sham shame shams shank shape shard share shark sharp shave
shawl she sheaf shear shed sheds sheen sheep sheer sheet shelf shell shelter shelves shh shield
shier shift shim shims shin shine shins shiny ship ships shire shirk shirt shiver shoal shock shod
shoe shoes shone shoo shook shoos shoot shop shops shore shorn short shot shots shout shove shovel
show shower shown shows showy shrank shred shrew shrimp shrine shrub shrug shrunk shuck shun shuns
shunt shut shuts shy shyly sic sick sicker sics side sided sides sidle siege sierra siesta sieve
sift sifts sigh sighs sight sigma sign signal signs silent silk silks silky sill sills silly silo
silos silt silts silty silver silvers sim simmer simple sin since sinew sinful sing singe singer
single sings sink sinker sinks sins sinus sip sips sir sire sired siren sires sirs sis sister
sisters sit sitar site sited sites sits six sixth sixty size sized sizes ska skate skein sketch skew
skews ski skid skids skied skier skies skiff skill skim skimp skims skin skins skip skips skirt skis
skit skits skulk skull skunk sky slab slabs slack slag slags slain slake slam slams slang slant slap
slaps slash slat slate slats slave slaw slaws slay slays sled sledge sleds sleek sleep sleet sleeve
slept slew slews slice slick slid slide slier slight slim slime slims slimy sling slink slip slips
slit slits sliver slob slobs sloe sloes slog slogs sloop slop slope slops slosh slot sloth slots
slow slowly slows slug slugs sluice slum slump slums slung slunk slur slurp slurs slush sly slyly
smack small smart smash smear smell smelt smile smirk smite smith smitten smock smog smogs smoke
smoky smooth smote smug smut snack snag snags snail snake snap snaps snare snarl sneak sneer snick
snide sniff snip snipe snips snit snits snob snobs snoop snore snort snot snout snow snows snowy
snub snubs snuck snuff snug soak soaks soap soaps soapy soar soars sob sober sobs social sock socket
socks sod soda sodas sodden sods sofa sofas soft soggy soil soils sol solar sold sole solemn soles
solid solo solos solve some son sonar sonata song songs sonic sonnet sonny sons soon soot sooth
soots sooty sop soppy sops sordid sore sorer sores sorry sort sorts sot sots sought soul souls sound
soup soups soupy sour source sours souse south sow sowed sown sows soy soya spa space spade span
spank spans spar spare spark sparkle spars sparse spas spasm spat spate spats spawn speak spear spec
speck specs sped speed spell spelt spend spent spew spews sphere spice spiced spices spicy spider
spied spiel spies spike spiky spill spilt spin spinach spine spins spiny spiral spire spirit spit
spite spits splash splat splatter splay split spoil spoilt spoke spoken sponge spoof spook spool
spoon spoor spore sport spot spots spotter spout sprain sprang sprat sprawl spray spread spree sprig
spring sprint sprite sprout spruce sprung spry spud spuds spume spun spur spurn spurs spurt spy
squad squall square squash squat squid squire squirt stab stable stabs stack staff stag stage stags
staid stain stains stair stake staking stale stalk stall stamp stamped stamps stand stank stanza
staple star starch stare stares staring stark stars start starve stash stashed state stated states
statue stave staves stay stays stead steady steak steal steam steamy steed steel steep steer stein
steins stem stems stench stent step steps stereo stereos stern stew stews stick sticky sties stiff
stile still stilt sting stink stint stir stirs stitch stoat stock stoic stoke stole stolen stolid
stomp stone stoned stoner stones stony stood stool stoop stop stops store stored stores stork storm
stormed stormy story stout stove stow stows strain strait strand strange strap straw stray streak
stream stress strew strewn strict stride strike string strip stripe strode stroke stroll strong
strove struck strum strung strut stub stubs stuck stud studio studs study stuff stump stun stung
stunk stuns stunt sty style suave sub subs subtle such suck sucks sudden suds sudsy sue sued suede
sues suet suffer sugar sugars suing suit suite suitor suits sulk sulks sulky sullen sully sum sumac
summer summit summon sumo sump sumps sums sun sung sunk sunken sunny suns sunset sup super superb
supper sups sure surely surer surf surfs surge surly sushi swab swabs swag swags swain swam swami
swamp swan swans swap swaps swarm swat swath swats sway sways swear sweat swede sweep sweet swell
swept swift swig swigs swill swim swims swine swing swipe swirl swish switch swollen swoon swoop
sword swore sworn swum swung sync synod syrup

tab tabby table tabled tables tablet taboo tabs tacit tack tacks tacky taco tacos tact tad tads
taffy tag tags tail tailor tailored tailors tails taint take taken taker takes talc talcs tale
talent talented talents tales talk talking talks tall tally talon talus tam tame tamed tamer tames
tamp tamped tamper tamps tams tan tang tangle tango tangos tangs tangy tank tanks tans tap tapas
tape taper tapes tapir taps tar tardy tare tared tares target taring tarn tarns taro taros tarot
tarp tarps tarring tarry tars tarsal tart tartan tarter tarts taser task tasks tassel taste tasted
taster tastes tasty tat tater tats tattoo tatty tau taught taunt taupe taus taut tavern tawny tax
taxed taxes taxi taxis tea teach teacher teaches teak teaks teal teals team teamed teams teapot tear
tears teary teas tease teasel teat tech teddy tee teed teem teems teen teens teeny tees teeth teethe
teether tell teller tells telly temp temper temple temples tempo tempos temps tempt ten tenant tend
tender tendon tends tenet tennis tennises tenon tenor tens tense tenser tent tenth tents tepee tepid
term termed terms tern terns terra terrain terror terry terse test tester tests testy tether text
texts than thane thank that thaw thaws the thee theft their them theme themed themes then there
therm these theta they thick thief thieves thigh thin thine thing think thins third thirst this tho
thong thorn thorns those thou thought thread threaded threads three threw thrill thrive throat throb
throne throw thrown thru thrum thud thuds thug thugs thumb thumbed thumbs thump thus thy thyme tiara
tiaras tibia tic tick ticket tickets ticking tickle ticks tics tidal tide tided tides tiding tidy
tie tied tier tiers ties tiff tiffs tiger tigers tight tilde tildes tile tiled tiles till tilled
tills tilt tilts timber timbers time timed timer times timid tin tinder tine tines tinge tinker
tinny tins tinsel tint tints tiny tip tips tipsy tiptoe tire tired tires tiring titan tithe title
titled titles toad toads toady toast toasted toaster toasts today toddy toe toed toes toff toffee
toffs tofu tofus tog toga togas togs toil toils token told toll tolls tom tomato tomatoes tomb tombs
tome tomes toms ton tonal tone toned toner tones tong tongs tongue tonic tonne tons too took tool
tools toot tooth toots top topaz topic topple tops tor torch torched torches tore torn torrent
torrid tors torso tort torte torts torus toss tot total tote toted totem totes tots totter toucan
toucans touch tough tour tours tout touts tow towed towel toweled towelled towels tower towered
towers town towns tows toxic toxin toy toyed toys trace traced track tract trade trader trades
trading tragic trail train trains trait tram tramp trams trance trap traps trash trashed travel
trawl tray trays tread treat treaty tree treed treeline trees trek treks tremor trench trend triad
trial tribe trice trick trickle tried tries trifle trill trim trims trio trios trip tripe triple
trips trite trod trodden troll troop trope trophy trot troth trots trough trout trove troves trowel
truce truck true truer truly trump trunk truss trust truth try tryst tsar tsars tsk tsks tsunami tub
tuba tubas tubby tube tubed tuber tubes tubs tuck tucks tuft tufts tug tugs tulip tulips tulle tum
tumble tummy tumor tun tuna tunas tundra tundras tune tuned tuner tunes tunic tunics tunnel tuns
turbo turf turfs turkey turn turnip turns turret turtle tush tusk tusker tusks tut tutor tutored
tutors tuts tutu tutus tux tuxedo tuxes twain twang tweak twee tweed tweet twelve twenty twice twig
twigs twill twin twine twins twirl twist twit twits two twos tying tyke tykes type typed types tyre
tyres tyro tyros

udder udders ugh ugly ulcer ulna ulnar ultra umber umbra umm ump umpire umpired umpires unable uncap
uncle uncles uncut under undid undo undue unfed unfit unify union unit unite united unites units
unity unless unlit unlock unmet unpack unpin unreal unrest unseen unset untie until unto untold
unwed unzip upbeat upend uphill upon upper ups upset upside upward urban urchin urge urged urgent
urges urn urns ursa usage use used useful user users uses usher ushered ushers using usual usurp
uteri uterus utopia utter

vacant vague vain vale vales valet valid valley valleys valor value valve valves vamp vamps van
vandal vane vanes vanish vans vape vapes vapid vapor vary vase vases vast vaster vat vats vault
vaunt veal veals vector veer veers veg vegan veil veils vein veins veld velvet velvets velvety
vendor veneer venom venoms vent vented vents venue venues verb verbal verbs verge verged verger
verges verse versed verses vert verve verves very vessel vest vestal vested vests vet vetch veto
vetoed vetoes vets vex vexed vexes via vial vials vibe vibes vicar vice vices victor video videos
vie vied vies view views vigil vigor vile viler vilest villa villain villains villas vim vine vines
vinyl viol viola violas violet violin violins viols viper vipers viral virus visa visas vise vises
vision visit visor vista vistas vital viva vivid vixen vocal vodka vogue voice void voids vole voles
volt volts vortex vote voted voter votes vouch vow vowed vowel vowels vows voyage vying

wacky wad wade waded wader wades wadi wadis wads wafer waft wafts wag wage waged wager wages wagon
wagoner wagons wags waif waifs wail wails waist wait waiter waits waive wake waked waken wakes walk
walks wall wallet wallow walls walnut walnuts walrus waltz wan wand wander wands wane waned wanes
want wants war ward warden wards ware wares warm warms warn warns warp warps warren wars wart warts
warty wary was wash washer washy wasp wasps waste watch water watery watt watts wave waved waver
waves wavy wax waxed waxes way ways weak weal weals wealth wean weans weapon wear wears weary weasel
weave weaver web webs wed wedge weds wee weed weeds weedy week weeks weep weeps weepy weft wefts
weigh weir weird weirs weld welder welding welds well welled wells welly welt welter welts wend
wends went wept were west wet wetly wets wetter wettest whack whale wham wharf what wheat wheats
whee wheel whelk whelp when where whet whets whew whey wheys which whiff while whim whims whine
whiny whip whips whir whirl whirs whisk whit white whits whiz who whoa whole whom whoop whorl whose
why wick wicks wide widen wider widow width wield wife wig wigs wild wile wiles will willow willows
wills wilt wilts wily wimpy win wince winch wind window windows winds windy wine wined wines wing
wings wink winks winner wins winter wipe wiped wiper wipes wire wired wires wiring wiry wise wiser
wish wished wisp wisps wispy wit witch with wither within wits witty wives wizard woe woes wok woke
woken woks wolf wolfed wolves woman womb wombat wombs women won wonder wonky wont wonts woo wood
wooden woods woody wooed woof woofs wool wools wooly woos woozy word words wordy wore work works
world worm worms wormy worn worry worse worst worth would wound wove woven wow wowed wows wrack wrap
wraps wrath wreak wreck wren wrench wrens wrest wrier wring wrist writ write writer writs written
wrong wrote wrung wry wryly

xenon

yacht yah yak yaks yam yams yang yank yanks yap yaps yard yardarm yards yarn yarns yaw yawl yawls
yawn yawns yaws yay yea yeah year yearly yearn years yeas yeast yell yellow yells yelp yelps yen
yens yep yes yet yeti yetis yew yews yield yikes yin yip yips yob yodel yoga yogas yogi yogis yogurt
yogurts yoke yoked yokel yokes yolk yolks yon yore you young your yours youth yow yowl yowls yucca
yuck yucky yule yules yum yummy yup yurt yurts

zag zany zap zaps zeal zeals zebra zebras zed zen zenith zero zeroed zeroes zeros zest zests zesty
zeta zig zinc zincs zing zings zip zippy zips zit zonal zone zoned zones zoo zoom zooms zoos
