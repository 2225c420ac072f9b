# The River Under the Street

A word puzzle. Line up words as houses so that another word hides across every shared wall, as RAIN
hides in EXTRA INK. Each hidden word floods two basements, and the aim is one unbroken stream from
the spring to the harbor.

There are 100 streets. Twelve were laid out by hand and are named for real buried rivers, and the
rest are uncharted. The page is HTML and SVG, written in Stet, whose pages are experimental.
It has been tried only in Chromium.

## Playing

- Choose a word in the tray to build it on the marked lot, or drag it to any lot. A finger rests on
  a word to lift it. Tab and Enter work too.
- Choose a house, or its word in the tray, to take it down. Drag one house onto another to swap them.
  A house that's dropped off the street comes down, even on the strip.
- A mouse press is a click if it's let go on the same word or house, and was never more than 12
  pixels from where it began. One that goes further is a drag, and so is one that slides a few
  pixels and ends off what it pressed. A double click counts once, except on Undo.
- A finger or a pen that has lifted a word has the same rule, so it taps or drags, and never both.
  The picture doesn't scroll under it until it has gone past those 12 pixels. A tap on any button
  does the same however slow it is.
- **Dowse for a hint** clears a lot and gives away a hidden word, and **Build it for me** then builds
  its house. While the hint shows, any word that you choose in the tray goes on that lot and ends
  the hint. If the word stood on another lot, that one is left empty.
- A river is as deep as its hidden words have letters. Any complete street wins, and a tray's
  deepest earns a star, even if the hints built it.
- **Start over**, **Dig deeper** and **Build it again** go back to the given house at once. A star
  stays, and so does all that's in the notebook.
- **Undo**, Ctrl+Z or Cmd+Z takes back your last move. The keys do nothing while Notebook, Rivers or
  How to play is open.
- **Notebook** shows the pairs and rivers that you've found on this street. Opening and closing it
  changes nothing, not even a hint.
- Where the picture is too wide for the screen, a strip under it shows the whole street: each lot's
  word, the marked lot and the flooded cellars. It's only to look at.
- That picture scrolls sideways to show the whole marked lot when a hint appears or the window's
  width changes. A swipe is left alone until then, or until a move marks another place. With no
  marked lot, a new width leaves the picture alone.
- **Rivers** opens any street, and **How to play** can look up a word. The browser keeps your progress.

## The rules

1. A hidden word uses consecutive letters, and takes at least one from each house.
2. A cellar may demand an exact length or a watery word. The longest word that meets its demand is
   credited, and of two as long, the leftmost. So EXTRA INK gives RAIN in a watery cellar, and TRAIN
   in one that takes any word.
3. A join floods the two basements beside it. The water flows if it's connected to the spring, and
   otherwise lies still. The street is complete when every cellar has a word.
4. A word of the tray stands on one lot at most.
5. Every tray contains a complete street. You're given the first house of a deepest one, and may
   move it. Of two as deep, it comes from the first in alphabetical order.
6. A street keeps its name, its tray and its cellars when the game learns a word, and you keep your
   houses and stars. Its tray may gain complete streets, and so a new deepest and a new first house.
   If the houses that you left now win, that's recorded as soon as the page shows them.
7. A bad part of a save doesn't cost you the rest. A bad current street opens street 1, a bad house
   leaves its lot empty, a bad list of houses starts that street afresh, and a bad result counts as
   still buried. If the text itself is broken, each street whose own record is intact is kept,
   though street 1 may open. A street that's saved twice has the later houses that can be read, and
   its better result. One that the game doesn't have is kept, but isn't counted.
8. A save has no checksum, so damage that leaves it valid is believed. One that's past reading is set
   aside as unread, and nothing is recovered from it.
9. Tabs that are on the same street show the same houses. If one has slept through another's moves,
   your first move there brings it up to date, and changes no houses.
10. What can't be saved stays in its tab. Once there's room, that tab's next move saves all of its
    houses, results and notebooks, and keeps what other tabs saved. So does a move that only brings
    it up to date. Where two tabs changed one street's houses, the saved houses stand, and both tabs
    show them. Only opening a street doesn't change its houses.

## Undo

1. A move is whatever you do that changes the houses or the hint. Undo passes over anything else,
   such as only marking another lot. Marking one while a hint shows ends the hint, so that's a move.
   One press of a finger is one move at most.
2. Undo takes back moves one at a time, latest first, and never skips one. It puts back the houses,
   the marked lot, the message and the hint as they were just before the move. There's no redo.
3. The houses that it puts back are saved, so they're the ones that you find after a reload.
4. It goes back as far as when you opened the street. A reload, or opening any street, even the same
   one, leaves nothing to undo. The button then keeps its place, and is disabled.
5. Every press counts, even the second of a double click. The button stays at the middle of the
   window's foot, even as the win's panel comes or goes, so another press in the same spot never
   presses another button. It keeps the keyboard's focus while there's more to undo.
6. It never takes away a win, a star or anything in the notebook, even one that the move earned.
7. Each tab undoes its own moves. Once another tab changes the street's houses, there's nothing to
   undo, since going back would skip that tab's move. In a tab that slept through the change, Undo
   brings it up to date and takes nothing back.

## The notebook

1. A street's notebook holds just the pairs and complete streets that have stood on it, however they
   got there. A pair is two words on neighboring lots, in their order. No move, reload or other tab
   takes one away. Tabs share the notebook, and add to it.
2. It never gives the puzzle away. Beyond its two totals, of the tray's joins and rivers, neither it
   nor a mark tells anything of a pair that isn't noted.
3. It never misleads. Each word, mark and depth is what building those houses would give, by the
   words that the game knows today.
4. A pair is a join if it would flood any cellar of the street, and otherwise a dead end. Both lists
   are alphabetical. A join has the word that each demand would credit, taking the demands from the
   spring, once each, and naming each word once.
5. An unbuilt word is marked for the marked lot. It's "dry" if either pair that it would make is
   noted and wouldn't flood that cellar. It's "floods" if it would make a pair, and each is noted
   and would flood its cellar. A marked word keeps its place, and can still be built.
6. Each river is listed once, deepest first and then alphabetically. Choosing one is a move, which
   replaces the standing houses with its own and ends any hint.
7. Houses that a save has standing are noted as soon as the page shows them, which is how an older
   save's notebooks start. Its results stay, even where no river is noted.
8. A saved entry is dropped from the notebook if it can't be read, has a word twice or from outside
   the tray, or is a river that isn't complete. That costs nothing else, and a wholly bad notebook
   costs no houses or results. A river that's kept brings its pairs with it.
9. Notebooks are saved apart from houses and results, and are only added to. A bad entry that can be
   read stays in the save unseen, since it may be a river from a version that knows more words. A
   browser has no lock on a save, so if two tabs move within a few milliseconds, one's may be lost.

## Limits

- Two quick taps close together may count as one double tap, even on different words.
- On a short screen, you may have to scroll to see any of the tray.
- Two fingers that rest on a house may drag it.
- Enter presses whatever has the focus, even Next street.
- A damaged save isn't announced, and a dismissed notice of a failed save needn't come back.
- What a tab couldn't save is lost if it's reloaded or closed before a move that has room.

## The words

A word counts if it's in `site/src/words/known.txt`, which has about 8,700 of three to eight
letters. Two-letter words don't count. `watery.txt` has the words for water, its places and motions,
and what lives or floats in it. Those that are mostly used of other things, such as LAP, RUN and
RUSH, are dry. To teach the game a word, add it to `known.txt`, and to `watery.txt` if it's watery.
A dry one that hides in a tray goes in `site/src/golden/dry.txt` too.

An everyday word that hides across two words of a tray should count, with its ordinary endings.
Names, abbreviations and coarse words stay out, though a short form that's said as a word, such as
MATH, may count. This is how far that was checked:

- Every run of three or more letters across two words of any of the 100 trays, in either order, was
  put to Vim's English spelling dictionary, which accepted 1,766.
- All of those count, but for 101 names, abbreviations and coarse words, and 179 that were judged
  by hand to be rare, dialect or slang. The lists are in `site/src/golden`, and a test holds the
  game to them.
- Another 25 count that the dictionary lacks, such as MEDALED and PLED. They were found by hand, or
  from a list of irregular forms and exclamations. There may be more.
- Each known word that hides in a tray was judged by hand to be watery or dry, and a test asks that
  of any new one.
- Words that hide in no tray weren't checked. The game has no full dictionary, so **How to play** may
  not know even a common one, such as FAMILY.

If a word that's looked up is unknown, and runs across no two different words of any tray, in either
order, **How to play** says that it hides in no tray and you'll never need it.

## What's proved, and what's tested

These rules are proved for all words, trays and streets. The page that calls them and draws their
answers is only tested.

- **Words.** A cellar is credited with the longest known word that crosses its wall and meets its
  demand, and of two as long, the leftmost. It's dry only if there's no such word. A letter is lit
  just when a credited word covers it.
- **Water.** A cellar is flooded just when it has a word, and a basement just when a cellar beside
  it has. In both, the water is still just when there's a dry cellar between it and the spring. A
  street is complete just when no cellar is dry.
- **Moves.** A street holds only words of its tray, and none twice. Building a word changes only the
  lot that it goes to and the one that it came from. Taking a house down empties its lot, and
  changes no other. The next empty lot is looked for toward the harbor, and then from the spring.
- **Choosing a word** in the tray builds it on the hint's lot, if there's a hint. Otherwise it comes
  down if it's built, and goes on the next empty lot, if any, if it isn't. The lot that it leaves is
  empty, and every other house stays where it is.
- **The search** finds every complete street of a tray, and nothing else. Building one of those
  always wins, and nothing else does. A new street has just one house: the first of a deepest
  street. Of two as deep, it comes from the first in alphabetical order.
- **Stars.** A complete street earns the star just when its tray has no deeper one. That's by today's
  words: a star that was won before the game learned a word stays.
- **Hints.** There's a hint just when the street isn't complete. It gives a missing house of a
  complete street that keeps the most of your houses, and the word that's credited beside it there.
  From any street, dowsing and choosing the hint's word, at most once for each lot, completes it.
- **Looking up a word.** It's found to hide in no tray just when it's unknown, and runs across no two
  different words of any of the 100 trays. A known word is found to be watery or dry, by the lists.
- **Saves.** Recording a move keeps that street's houses, makes it the current one, and changes no
  other street's record. It never lowers a street's best result, though that a star ranks above a
  win, and a win above none, is only tested. An undamaged save with a street in it reads back as it
  was written, and opening a recorded street puts every house back on its lot. One that has never
  been opened starts as a new street.
- **Adding unsaved work to a newer save** gives each street the better of its two results, and the
  notebooks just the entries of both. A street has the saved houses if they've changed meanwhile,
  and otherwise the tab's own.
- **Undo's history.** It gains a step just when the houses or the hint change, and keeps all the
  earlier steps. Undo takes the latest step, if there's any, and no other.
- **Noting** a street adds the pairs that stand on it, and its river if it's complete. It adds nothing
  else, and takes nothing from any street's notebook.
- **A notebook** has just those of its street's saved rivers that are complete. It has their pairs,
  and each saved pair of two different words of the tray. That a river brings in no other pair, and
  so gives nothing away, is only tested. A noted pair is a join just when it would flood one of the
  street's cellars, and otherwise a dead end. Both lists are alphabetical, with no pair twice. The
  total of joins counts each of the tray's joins once.
- **What a notebook says.** A join lists just the street's demands that it meets. That the word
  beside each is the one that its cellar would credit is only tested. A river is listed with the
  depth that building it gives, and choosing it builds just its houses. An undamaged save of the
  notebooks reads back as it was written.
- **Marks.** An unbuilt word is "dry" just when building it would put a noted pair over a dry cellar.
  It's "floods" just when it would have a neighbor, and each pair that it made would be noted and
  over a flooded cellar. Swapping one untried neighbor for another never changes a mark.
- **Laying out a street** never asks whether a word is known or watery. That teaching the game a word
  can't change a tray or its cellars in some other way is only tested.

The proofs say that an answer is right, and mostly not that there will be one. Only finding a hidden
word and finding a hint are proved never to stop with an error.

Checked at run time: a tray is refused as it's opened unless it has a complete street. It's proved
that one with a cellar and a complete street is never refused. That all 100 pass is tested.

Only tested:

- Reading the word lists, and which words count or are watery, as above.
- Trimming and lowering the case of a word that's looked up, and wording the answer.
- That each street has the name, tray and cellars that it was published with, and that the houses
  which first won its star still complete it.
- What's kept of a damaged save or notebook, and the tally of rivers and stars.
- The order of a notebook's rivers, and of a join's words and demands, and that none is there twice.
- That the total in "Rivers found" counts no complete street twice.
- That the page notes only what has stood, in one tab or two, and from an older save.
- Which of two equally near streets a hint leads to, and which lot it takes first.
- That the hint button makes the moves that the proof follows, so that **Build it for me** gives the
  same street as choosing the hint's word. The two call one function.
- That each move reaches Undo's history, that Undo shows and saves the step that it takes, and that
  opening a street or another tab's move leaves nothing to undo.
- That nothing moves the Undo button or covers it, on screens from 320 pixels wide.
- That one press of a finger is one move at most, and that a slow tap does what a quick one does.
  Touch was emulated, and not tried on a real phone.
- That each move is saved with the result that it earned, in one tab or two, without replacing the
  rest of the save.
- That a tab whose save failed goes on hearing other tabs, knows which save its work was made from,
  and saves that work on its next move with room.
- That the street on the page is the one that's saved, that any win it shows is on record, that its
  pairs and river are noted, and that a hint's lot is empty and marked. These are checked after every
  event of every page test.
- All else that the page shows and does: drawing the lit letters, water and stars, the notebook, its
  marks and the strip, scrolling, messages, telling a click from a drag, dragging, the keyboard and
  a phone's screen. A double click that slides, a pen, and a touch while the picture is still
  gliding were only tried by hand.

## The code

    stet run --watch                  # serves the page, and needs Node 22.15 or later
    stet prove --thorough
    stet test --thorough --scripts    # some of the tests need Chromium

| In site/src | |
|-|-|
| `lexicon`, `wall`, `puzzle`, `street`, `choice`, `river` | The rules |
| `charts`, `surveys`, `levels` | The 100 streets |
| `dowsing`, `narration`, `lookup` | Hints, messages, and looking up a word |
| `pairs`, `notebook`, `marks` | The notebook's rules |
| `progress`, `notes`, `salvage`, `saving` | What's saved, reading it back, and failed saves |
| `game`, `history` | The state, the moves, and taking them back |
| `clicks`, `crane` | Clicks, taps and drags |
| `app`, `tray`, `tools`, `ending`, `atlas`, `help`, `notebook_sheet` | The views |
| `scene/` | The picture, and its strip |

The page uses Stet's look, icons, dialog, shortcuts and `extra/sortable/dragging`. It leaves out
`extra/sortable`'s lists, which close up around a moved row, since a lot has to stay empty above its
own cellars. It leaves out toasts, since the message about a move should stay until the next one.
The notebook leaves out `extra/data_table`, since its lists are lines of text in a fixed order, and
tabs, since its three lists read as one page. Undo leaves out `extra/undo`, which keeps steps to
redo and forgets those past a limit. Its steps are private, so a claim couldn't say that none is lost.
