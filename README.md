# The River Under the Street

A word puzzle. Line up words as houses so that another word hides across every shared wall, as RAIN
hides in EXTRA INK. Each hidden word floods two basements, and the aim is one unbroken stream from
the spring to the harbor.

There are 100 streets. Twelve were laid out by hand and are named for real buried rivers, and the
rest are uncharted. The page is HTML and SVG, written in Stet, whose pages are experimental.
It has been tried only in Chromium.

## Playing

- Choose a word in the tray to build it on the marked lot, or drag it to any lot. A finger rests on
  a word to lift it. Tab and Enter work too.
- Choose a house to take it down, or drag it onto another to swap them.
- **Dowse for a hint** gives away a hidden word. Asking again builds its house.
- A river is as deep as its hidden words have letters. Any complete street wins, and a tray's
  deepest earns a star.
- **Rivers** opens any street, and **How to play** can look up a word. The browser keeps your progress.

## The rules

1. A hidden word uses consecutive letters, and takes at least one from each house.
2. A cellar may demand an exact length or a watery word. The longest word that meets its demand is
   credited, and of two as long, the leftmost. So EXTRA INK gives RAIN in a watery cellar, and TRAIN
   in one that takes any word.
3. A join floods the two basements beside it. The water flows if it's connected to the spring, and
   otherwise lies still. The street is complete when every cellar has a word.
4. A word of the tray stands on one lot at most.
5. Every tray contains a complete street. You're given the first house of a deepest one, and may
   move it. Of two as deep, it comes from the first in alphabetical order.
6. A street keeps its name, its tray and its cellars when the game learns a word, and you keep your
   houses and stars. Its tray may gain complete streets, and so a new deepest and a new first house.

## The words

A word counts if it's in `site/src/words/known.txt`, which has about 8,600 of three to eight
letters. `watery.txt` has the words for water, its places and motions, and what lives or floats in
it. To teach the game a word, add it there.

An everyday word that hides across two words of a tray should count, with its ordinary endings.
Names, abbreviations and coarse words stay out, though a short form that's said as a word, such as
MATH, may count. This is how far that was checked:

- Every run of three or more letters across two words of any of the 100 trays, in either order, was
  put to Vim's English spelling dictionary, which accepted 1,766.
- All of those count, but for 101 names, abbreviations and coarse words, and 179 that were judged
  by hand to be rare, dialect or slang. The lists are in `site/src/golden`, and a test holds the
  game to them.
- Eight words that the dictionary lacks were found by hand, such as MEDALED. There may be more.
- Words that hide in no tray weren't checked, so **How to play** may not know even a common one.

## What's proved, and what's tested

Proved, for all words and streets:

- A credited word crosses its wall, is a known word and is accepted by its cellar, and no longer
  word is all three. A cellar is dry only if there's no such word.
- A basement is flooded just when a cellar beside it is joined. Its water is still just when there's
  a dry cellar between it and the spring. A street is complete just when no cellar is dry.
- A street holds only words of its tray, and none twice. Building a word changes only the lot that
  it goes to and the one that it came from.
- Every puzzle has a solution, and a street built that way is complete. This holds because each tray
  is checked as it's opened, and refused otherwise. That all 100 trays pass is tested.
- A street's tray and cellars are chosen without asking whether any word is known or watery.
- Rebuilding a saved street on the same tray and cellars puts every house back on its lot.
- Recording a move never lowers a river's best result, or changes another river's record.

Only tested:

- Reading the word lists, what each demand accepts, and how a tie is broken.
- Which words count, as above.
- That each street has the name, tray and cellars that it was published with, and that the houses
  which first won its star still complete it.
- A river's depth, and that the search finds every complete street, and so the deepest.
- That following the hints completes a street.
- All that the page shows and does: lit letters, water, messages, dragging, the keyboard, a phone's
  screen and saving.

## The code

    stet run --watch                  # serves the page, and needs Node 22.15 or later
    stet prove --thorough
    stet test --thorough --scripts    # some of the tests need Chromium

| In site/src | |
|-|-|
| `lexicon`, `wall`, `puzzle`, `street`, `river` | The rules |
| `charts`, `surveys`, `levels` | The 100 streets |
| `dowsing`, `narration`, `progress` | Hints, messages and what's saved |
| `game` | The state, and the moves |
| `app`, `tray`, `crane`, `ending`, `atlas`, `help` | The views |
| `scene/` | The picture |

The page uses Stet's look, icons, dialog and `extra/sortable/dragging`. It leaves out
`extra/sortable`'s lists, which close up around a moved row, since a lot has to stay empty above its
own cellars. It leaves out toasts, since the message about a move should stay until the next one.
