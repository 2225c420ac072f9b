acer aether agented agonal alba albumins anded ankled anthemed aper atonic barned bas bast blear
bona brae bricker broomed cabined camerae candler ceca cedary cering cha chivy choc cometh cor
creeled daleth darer darking demode derv dicot dink eloper emmet ems ens enterer entrain erk ermined
fabler fah faro fer gage geed gonk hap helot heme hep hora horded imager infra ired ires iring kea
ked kins lacer lamped larker lase lased lav lave laves lech lerp ley lofter loper lorn loti luncher
mah malar mam mas mater meed melter mes minter moa modi moi moil moper mot mus musics nae narc
needler nicker nitro nous nurser nus oaked och ocker oga ohed omened omni oms oner ons ope oped opes
ora orang ors ortho paperer paster peached pedalo peen peke pend percha peri pica pico picot poi
pone pons poo pori pre rata ravened readd readme reeding reeler reeve rei repo rete rial rumen serer
soi ssh sterol stet tac tempi tenter termes til tole toper torr trad tubal utero vela ventail verset
weer wen weta yarded yer
