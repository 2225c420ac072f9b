# Reviews

## 2027-01-08, after Undo (3aa9177)

Four bugs, all in a slow tap of a finger. They were seen in the built page, in Chromium with emulated
touch at 390 by 844 pixels, and not on a real phone. Each starts with nothing saved. A dash is an
empty lot.

### Bugs, worst first

**1. A slow tap on a house at the screen's edge takes down a different house, and moves its own.**

- Input: on street 12, choose STAMP, UMPIRE, EFFORT, LAVA, PORCH and YETI. Touch the house UMPIRE, 10
  pixels from the screen's left edge. After 280 ms slip 1 pixel left, and let go 200 ms later.
- Right: SALAMI STAMP - EFFORT LAVA PORCH YETI, as when the finger doesn't slip, or slips to the
  right. If it's taken as a drag, two houses swap and none comes down. Either way one Undo puts it
  back, since "a slow tap is one move at most" (README.md, Undo 1).
- Got: `- STAMP SALAMI EFFORT LAVA PORCH YETI`. SALAMI, which wasn't touched, has left the spring for
  lot 3, and MIST is lost. Undo gives UMPIRE STAMP SALAMI …, which the player never built, and only a
  second Undo puts the street back. A 3 pixel slip that starts 25 pixels from the edge moves STAMP
  instead.

**2. A slow tap that slips over a wall swaps two houses and also takes one down.**

- Input: on street 1, choose ITEM and PONY. Touch the house PONY, 4 pixels from its wall with ITEM.
  After 330 ms slide 8 pixels left, and let go.
- Right: one move, by the same rule. That's EXTRA PONY ITEM - for a drag, or EXTRA ITEM - - for a tap.
- Got: EXTRA PONY - -, so the house that came down is ITEM. It takes two presses of Undo to get back.
  With a slide of 14 pixels it's EXTRA - ITEM -, and two presses too.

**3. A slow tap that slides 13 to 15 pixels is two moves, and throws a hint away.**

- Input: on street 1, choose ITEM, PONY and INK, and dowse. Touch INK in the tray. After 330 ms slide
  13 pixels right, still within it, and let go.
- Right: EXTRA INK PONY -, as with 11 pixels, since a word that's chosen while a hint shows goes on
  the hint's lot. If it's taken as a drag, it's EXTRA - PONY -, as with 18. Either is one move.
- Got: the houses stay EXTRA - PONY INK, and the hint is gone. Undo doesn't bring the hint back, but
  takes INK down.
- With no hint: choose INK, and tap it in the tray in the same way. The houses stay EXTRA INK - -, but
  Undo now takes INK down, and a second Undo builds it again.

**4. A slow tap on a built word in the tray doesn't take it down.** The author of Undo noticed this
one, but README.md doesn't give it as a limit.

- Input: on street 1, choose INK. Touch INK in the tray for 280 ms, without moving.
- Right: EXTRA - - -, as with a touch of 200 ms, or a slow tap on the house. README.md says "Choose a
  house, or its word in the tray, to take it down."
- Got: EXTRA INK - -, and no sign of why. It was the same at each length that was tried, up to 900 ms.

### For the owner to decide

- **Should Undo stay in one place when the win's panel comes or goes?** README.md covers a second
  press within half a second, and that works. A slower one can land on another button. At 375 by 667,
  win street 2 with TACO, VETO and YARN, choose Dig deeper, and tap the middle of Undo twice, 700 ms
  apart. The second tap is on Next street, which opens street 3, and street 2 then has nothing to
  undo. At 390 by 844 the right half of Undo does the same. There, two such taps on the win's own
  Undo dowse, and give away TOTAL.
- **Should a second Enter on Undo be able to open the next street?** Win street 1, reload, choose
  Build it again, and press Enter twice on Undo. Street 2 opens, since Undo keeps the focus only while
  there's more to undo. No houses are lost.
- **Should the player be told when a save was damaged?** One that's cut short loses the houses and
  the result after the cut, and one that's past reading starts the game afresh. Both are as README.md
  says, but the page says nothing.

### What else was tried, and held

- 6,000 random steps over all 100 streets, with 1,177 Undos and with drags, against a model that was
  written apart from the code. The credited words, depths, given houses, marks, notebooks, their
  totals, saved houses and each position that Undo put back all agreed.
- Ctrl+Z with Caps Lock, on a Cyrillic layout, during a drag, and under each sheet with nothing
  focused. Quick double taps on Undo as the win's panel comes and goes. A pen that slides.
- Undo in two tabs, on one street and on two. Storage that fills up and is then freed.
- Saves that are empty, cut short, doubled or deeply nested, or have a byte order mark, a house twice
  or a huge number.
- Every run of letters across two words of a tray, against the words of a large body of technical
  English and the endings of known words. No everyday word was found missing.
