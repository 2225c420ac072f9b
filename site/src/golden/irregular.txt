arisen arose ate awoke awoken bade beaten became been began begot begun beheld bent bidden bit
bitten bled blew blown bore born borne bought bound bred broke broken brought built burnt came
caught chose chosen clad cleft clung crept dealt did done dove drank drawn dreamt drew driven drove
drunk dug dwelt eaten fallen fed fell felt fled flew flown flung forbade forgave forgot forsook
fought found froze frozen gave given gone got gotten grew ground grown had heard held hewn hid
hidden hung kept knelt knew known laid lain leant leapt learnt led left lent lit lost made meant met
mown paid pled proven ran rang ridden risen rode rose rung said sang sank sat saw sawn seen sent
sewn shaken shod shone shook shorn shot shown shrank shrunk slain slept slew slid slung slunk smelt
smitten smote snuck sold sought sown spat sped spelt spent spilt spoilt spoke spoken sprang sprung
spun stank stole stolen stood strewn strode strove struck strung stuck stung stunk sung sunk swam
swept swollen swore sworn swum swung taken taught thought threw thrown told took tore torn trod
trodden was went wept were woke woken won wore worn wound wove woven written wrote wrung

calves children dice elves feet geese halves hooves knives leaves lice lives loaves men mice oxen
people scarves selves shelves teeth thieves wives wolves women

aah aha ahem ahoy alas argh aww baa bah bam bang beep boo boom bravo brr clang doh drat duh eek eww
gah gee gosh hah heh hey hmm honk hooray huh ick jeez meh meow mmm moo nah nope oho oink oof ooh
oops ouch pah phew ping pow psst rah shh shoo tsk tut ugh umm wham whee whew whoa woof wow yay yeah
yep yikes yip yow yuck yum yup zap zing
