# The River Under the Street

This is a word puzzle that you play in a browser. You line up words as houses so that another word
hides across every shared wall, as RAIN hides in EXTRA INK. Each hidden word floods two basements,
and the aim is one unbroken stream from the spring to the harbor.

There are 100 streets. Twelve were laid out by hand and are named for real buried rivers, and the
rest are uncharted.

## Start here

You need Stet, and Node 22.15 or later. Run this in the project's folder, and open the address that
it prints:

    stet run --watch

Street 1 opens with EXTRA on the first of four lots. A plus sign marks the lot that's built on next,
and the words that you can build are in the tray below. To win it:

1. Choose INK. The page says "RAIN runs through EXTRA INK."
2. Choose ITEM. It says "KITE runs through INK ITEM."
3. Choose PONY, which hides TEMPO. It says "The Walbrook reaches the harbor!"

Your river is 13 letters deep. This tray has none deeper, so it earns a star. Choose **Next street**
to go on.

## Playing

- Choose a word in the tray to build it on the marked lot, or drag it to any lot. Choose an empty
  lot to mark it. You can also choose with Tab and Enter.
- Choose a house, or its word in the tray, to take it down. Drag one house onto another to swap them.
- **Dowse for a hint** clears a lot and gives away a hidden word, and **Build it for me** then builds
  its house. While the hint shows, any word that you choose in the tray goes on that lot and ends
  the hint. If the word stood on another lot, that one is left empty.
- **Start over**, **Dig deeper** and **Build it again** go straight back to the given house.
- **Undo**, Ctrl+Z or Cmd+Z takes back your last move.
- **Notebook** shows the pairs and rivers that you've found on this street. You can look at it
  without ending a hint.
- **Rivers** opens any street, and **How to play** can look up a word.

## The rules

### Words and water

1. A hidden word uses consecutive letters, and takes at least one from each house.
2. The cellar under a wall may demand an exact length or a watery word. The longest word that meets
   its demand is credited, and of two as long, the leftmost. So EXTRA INK gives RAIN in a watery
   cellar, and TRAIN in one that takes any word.
3. A credited word floods the two basements beside it. The water flows if it's connected to the
   spring, and otherwise lies still. The street is complete when every cellar has a word.
4. A word of the tray stands on one lot at most.
5. A river is as deep as its hidden words have letters. Any complete street wins, and a tray's
   deepest earns a star, even if the hints built it.
6. Every tray contains a complete street. You're given the first house of a deepest one, and may
   move it. Of two as deep, it comes from the first in alphabetical order.
7. A win, a star or a notebook's entry is yours to keep, even if you undo the move that earned it.
   No move, reload or other tab takes one away, apart from the limits below.

### Undo

1. A move is whatever you do that changes the houses or the hint. Undo passes over anything else,
   such as only marking another lot. Marking one while a hint shows ends the hint, so that's a move.
2. Undo takes back moves one at a time, latest first, and never skips one. It puts back the houses,
   the marked lot, the message and the hint as they were just before the move, and saves those
   houses. There's no redo.
3. It goes back as far as when you opened the street. A reload, or opening any street, even the same
   one, leaves nothing to undo. The button is then disabled.
4. The button stays at the middle of the window's foot, even as the win's panel comes or goes, so
   another press in the same spot never presses another button. It keeps the keyboard's focus while
   there's more to undo.
5. Its keys do nothing while Notebook, Rivers or How to play is open.

### The notebook

1. A street's notebook holds just the pairs and complete streets that have stood on it, however they
   got there. A pair is two words on neighboring lots, in their order.
2. It never gives the puzzle away. Beyond its two totals, of the tray's joins and rivers, neither it
   nor a word's mark tells anything of a pair that isn't noted.
3. It never misleads. Each word, mark and depth is what building those houses would give, by the
   words that the game knows today.
4. A pair is a join if it would flood any cellar of the street, and otherwise a dead end. Both lists
   are alphabetical. A join has the word that each demand would credit, taking the demands from the
   spring, once each, and naming each word once.
5. An unbuilt word's mark tells of building it on the marked lot. It's "dry" if either pair that it
   would make is noted and wouldn't flood that cellar. It's "floods" if it would make a pair, and
   each is noted and would flood its cellar. A mark doesn't move a word, or stop you building it.
6. Each river is listed once, deepest first and then alphabetically. Choosing one replaces the
   street's houses with its own and ends any hint, as one move.

### Clicks, taps and drags

1. A press is a click or a tap if it's let go on the same word or house, and was never more than 12
   pixels from where it began. One that goes further is a drag, and so is one that slides a few
   pixels and ends off what it pressed. One press is never both, so it's one move at most.
2. A finger or a pen rests on a word to lift it, and then follows that rule as a mouse does. A tap
   on any button does the same however slow it is.
3. A double click counts once, except on Undo, where every press counts.
4. A house that's dropped off the street comes down, even on the strip.

### On a narrow screen

1. Where the picture is too wide for the screen, a strip under it shows the whole street: each lot's
   word, the marked lot and the flooded cellars. It's only to look at.
2. The picture scrolls sideways to show the whole marked lot when a hint appears or the window's
   width changes. A swipe is left alone until then, or until a move marks another place. With no
   marked lot, a new width leaves the picture alone.
3. The picture doesn't scroll under a lifted word until that has gone past the 12 pixels.

### Saves

1. The browser keeps your houses and results, and keeps the notebooks apart from them.
2. What can't be saved stays in its tab. Once there's room, that tab's next move saves all of its
   houses, results and notebooks.
3. A street keeps its name, its tray and its cellars when the game learns a word, and you keep your
   houses and stars. Its tray may gain complete streets, and so a new deepest and a new first house.
4. Saved houses are noted as soon as the page shows them, and if they now win, that's recorded too.
   This is how an older save's notebooks start. Its results stay, even where no river is noted.
5. A bad part of a save doesn't cost you the rest. A bad current street opens street 1, a bad house
   leaves its lot empty, a bad list of houses starts that street afresh, and a bad result counts as
   still buried. If the text itself is broken, each street whose own record is intact is kept,
   though street 1 may open. A street that's saved twice has the later houses that can be read, and
   its better result. One that the game doesn't have is kept, but isn't counted.
6. A saved entry is dropped from the notebook if it can't be read, has a word twice or from outside
   the tray, or is a river that isn't complete. That costs nothing else, and a wholly bad notebook
   costs no houses or results. A river that's kept brings its pairs with it.
7. The saved notebooks are only added to. A bad entry that can be read stays in the save unseen,
   since it may be a river from a version that knows more words.
8. A save has no checksum, so damage that leaves it valid is believed. One that's past reading is set
   aside as unread, and nothing is recovered from it.

### Other tabs

1. Tabs that are on the same street show the same houses. They share the notebooks, and add to them.
2. If a tab has slept through another's moves on its street, your first move or Undo there only
   brings it up to date. That still saves what it couldn't save before, if there's room.
3. Each tab undoes its own moves. Once another tab changes the street's houses, there's nothing to
   undo, since going back would skip that tab's move.
4. A tab that saves late keeps what other tabs have saved. Where two tabs changed one street's
   houses, the saved houses stand, and both tabs show them. Only opening a street doesn't change its
   houses.

## Limits

- The page has been tried only in Chromium, and Stet's pages are experimental. Touch was emulated,
  and not tried on a real phone.
- On a short screen, you may have to scroll to see any of the tray.
- Two quick taps close together may count as one double tap, even on different words.
- Two fingers that rest on a house may drag it.
- Enter presses whatever has the focus, even Next street.
- A damaged save isn't announced, and a dismissed notice of a failed save needn't come back.
- What a tab couldn't save is lost if it's reloaded or closed before a move that has room.
- A browser has no lock on a save, so if two tabs move within a few milliseconds, one's may be lost.

## The words

A word counts if it's in `site/src/words/known.txt`, which has about 8,700 of three to eight
letters. `watery.txt` has the words for water, its places and motions, and what lives or floats in
it. Those that are mostly used of other things, such as LAP, RUN and RUSH, are dry. To teach the
game a word, add it to `known.txt`, and to `watery.txt` if it's watery. A dry one that hides in a
tray goes in `site/src/golden/dry.txt` too.

An everyday word that hides across two words of a tray should count, with its ordinary endings.
Names, abbreviations and coarse words stay out, though a short form that's said as a word, such as
MATH, may count. This is how far that was checked:

- Vim's English dictionary accepted 1,766 of the runs of three or more letters across two words of a
  tray. All count, but for 101 names, abbreviations and coarse words, and 179 that were judged rare,
  dialect or slang. A test holds the game to those lists, which are in `site/src/golden`.
- Another 25 count that the dictionary lacks, such as MEDALED and PLED. There may be more.
- Each known word that hides in a tray was judged by hand to be watery or dry, and a test asks that
  of any new one.
- Words that hide in no tray weren't checked, so **How to play** may not know even FAMILY. If it
  doesn't know a word that runs across no two different words of any tray, it says that you'll never
  need it.

## What's proved, and what's tested

The puzzle's rules are proved: which word is credited, where the water goes, what wins or earns a
star, and that the hints lead to a win. So are the main rules of Undo's history, the notebook and
the saves. The page that calls those rules and draws their answers is only tested, as are the word
lists and reading a damaged save.

### Proved for all words, trays and streets

- **Words and water.** Rules 1 to 4 of that section hold, for the words in the lists. A cellar is dry
  only if none of those suits it, and a letter is lit just when a credited word covers it.
- **Moves.** A street holds only words of its tray. Building a word changes only the lot that it goes
  to and the one that it came from. Taking a house down empties its lot, and changes no other.
- **Choosing a word** in the tray builds it on the hint's lot, if there's a hint. Otherwise it comes
  down if it's built, and if not, goes on the next empty lot, if any, looking toward the harbor and
  then from the spring. The lot that it leaves is empty, and no other house moves.
- **The search** finds just the complete streets of a tray, and just those win. A new street has only
  the house that rule 6 of Words and water gives.
- **Stars.** A complete street earns the star just when its tray has no deeper one, by today's words.
- **Hints.** There's a hint just when the street isn't complete. It gives a missing house of a
  complete street that keeps the most of your houses, and the word that's credited beside it there.
  From any street, dowsing and choosing the hint's word, at most once for each lot, completes it.
- **Looking up a word** finds it needless just when it's unknown, and runs across no two different
  words of any tray. A known word is found to be watery or dry, by the lists.
- **Saves.** Recording a move keeps that street's houses, makes it the current one, and changes no
  other street's record. It never lowers a street's best result. Undamaged notebooks read back as
  they were written, as does an undamaged save with a street in it. Opening a recorded street puts
  every house back, and one that has never been opened starts as a new street.
- **Adding unsaved work to a newer save** gives each street the better of its two results, and the
  notebooks just the entries of both. A street has the saved houses if they've changed meanwhile,
  and otherwise the tab's own.
- **Undo's history** gains a step just when the houses or the hint change, and keeps all the earlier
  steps. Undo takes the latest step, if there's any, and no other.
- **Noting** a street adds just its pairs, and its river if it's complete. It takes nothing away.
- **A notebook** has just those of its street's saved rivers that are complete. It has their pairs,
  and each saved pair of two different words of the tray. A noted pair is a join just when it would
  flood one of the street's cellars, and otherwise a dead end. Both lists are alphabetical, with no
  pair twice, and the total counts each of the tray's joins once. A join lists just the demands that
  it meets. A river has the depth that building it gives, and choosing it builds just its houses.
- **Marks** are "dry" or "floods" just when the notebook's rule 5 says. Swapping one untried neighbor
  for another never changes a mark.
- **Laying out a street** never asks whether a word is known or watery.

The proofs say that an answer is right, and mostly not that there will be one. Only finding a hidden
word and finding a hint are proved never to stop with an error. A tray is refused as it's opened
unless it has a complete street, and one that has a cellar and such a street is proved to pass.

### Only tested

- **Words.** Tests cover reading the lists, which words count or are watery, and how a lookup treats
  spaces and capitals and words its answer.
- **Streets.** All 100 have a complete street. Each has the name, tray and cellars that it was
  published with, whatever words the game learns, and its first starred houses still complete it.
- **Hints.** Tests cover which of two equally near streets a hint leads to, and which lot it takes
  first. The button makes the moves that the proof follows, so **Build it for me** does just what
  choosing the hint's word does.
- **Undo.** Each move reaches its history, and it shows and saves the step that it takes. Opening a
  street, or another tab's move, leaves nothing to undo. Nothing moves the button or covers it, on
  screens from 320 pixels wide.
- **The notebook.** The page notes only what has stood, and a river brings in no other pair. A join
  has the words that its cellars would credit. Those, their demands and the rivers are in order, and
  none is listed or counted twice.
- **Saves and other tabs.** Each move is saved with its result, without replacing the rest of the
  save. A star ranks above a win, and a win above none. Tests also cover older and damaged saves, the
  tally in Rivers, and how a tab follows others and saves again after a failure.
- **The page.** Tests cover all else that it shows and does, including clicks, taps, drags, scrolling
  and the keyboard. A double click that slides, a pen, and a touch while the picture is gliding were
  only tried by hand.

After every event of every page test, the street on the page has to be the saved one, with any win
on record and its pairs and river noted. A hint's lot has to be empty and marked.

## The code

The page is HTML and SVG, written in Stet. These commands check it, and the tests need Chromium:

    stet prove --thorough
    stet test --thorough --scripts

| In site/src | What it has |
|-|-|
| `lexicon`, `wall`, `puzzle`, `street`, `choice`, `river` | The rules |
| `charts`, `surveys`, `levels` | The 100 streets |
| `dowsing`, `narration`, `lookup` | Hints, messages, and looking up a word |
| `pairs`, `notebook`, `marks` | The notebook's rules |
| `game`, `history` | The state, the moves, and taking them back |
| `progress`, `notes`, `salvage` | What's saved, and reading it back |
| `saves`, `failed_saves` | Keeping it in the browser, and trying again after a failed save |
| `presses`, `once_button` | Telling a click, a tap and a drag apart, and double clicks |
| `crane` | Carrying a dragged word, and putting it down |
| `app`, `tray`, `tools`, `ending` | The page, and its parts under the picture |
| `sheet`, `rivers_sheet`, `notebook_sheet`, `help` | Rivers, Notebook and How to play |
| `scene/` | The picture, its strip, and in `scrolling`, when it scrolls |

A file's tests are beside it, in a `.tests` file of the same name. Two subjects span several files,
and have their own: `undo.tests` and `tabs.tests`. The shared helpers are in `helpers.tests`.

The page uses Stet's look, icons, dialog, shortcuts and `extra/sortable/dragging`. It leaves out
these parts:

- The lists of `extra/sortable` close up around a moved row, but a lot has to stay empty.
- Toasts fade, but the message about a move should stay until the next one.
- `extra/data_table` and tabs don't suit the notebook, which is one page of lines in a fixed order.
- `extra/undo` keeps steps to redo and forgets old ones. Its steps are private, so a claim couldn't
  say that none is lost.
