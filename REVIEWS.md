# Reviews

## 2027-01-08, after Undo (3aa9177)

Four bugs, all in a slow tap of a finger. They were seen in the built page, in Chromium with emulated
touch at 390 by 844 pixels, and not on a real phone. Each starts with nothing saved. A dash is an
empty lot.

### Bugs, worst first

**1. A slow tap on a house at the screen's edge takes down a different house, and moves its own.**

- Input: on street 12, choose STAMP, UMPIRE, EFFORT, LAVA, PORCH and YETI. Touch the house UMPIRE, 10
  pixels from the screen's left edge. After 280 ms slip 1 pixel left, and let go 200 ms later.
- Right: SALAMI STAMP - EFFORT LAVA PORCH YETI, as when the finger doesn't slip, or slips to the
  right. If it's taken as a drag, two houses swap and none comes down. Either way one Undo puts it
  back, since "a slow tap is one move at most" (README.md, Undo 1).
- Got: `- STAMP SALAMI EFFORT LAVA PORCH YETI`. SALAMI, which wasn't touched, has left the spring for
  lot 3, and MIST is lost. Undo gives UMPIRE STAMP SALAMI …, which the player never built, and only a
  second Undo puts the street back. A 3 pixel slip that starts 25 pixels from the edge moves STAMP
  instead.

**2. A slow tap that slips over a wall swaps two houses and also takes one down.**

- Input: on street 1, choose ITEM and PONY. Touch the house PONY, 4 pixels from its wall with ITEM.
  After 330 ms slide 8 pixels left, and let go.
- Right: one move, by the same rule. That's EXTRA PONY ITEM - for a drag, or EXTRA ITEM - - for a tap.
- Got: EXTRA PONY - -, so the house that came down is ITEM. It takes two presses of Undo to get back.
  With a slide of 14 pixels it's EXTRA - ITEM -, and two presses too.

**3. A slow tap that slides 13 to 15 pixels is two moves, and throws a hint away.**

- Input: on street 1, choose ITEM, PONY and INK, and dowse. Touch INK in the tray. After 330 ms slide
  13 pixels right, still within it, and let go.
- Right: EXTRA INK PONY -, as with 11 pixels, since a word that's chosen while a hint shows goes on
  the hint's lot. If it's taken as a drag, it's EXTRA - PONY -, as with 18. Either is one move.
- Got: the houses stay EXTRA - PONY INK, and the hint is gone. Undo doesn't bring the hint back, but
  takes INK down.
- With no hint: choose INK, and tap it in the tray in the same way. The houses stay EXTRA INK - -, but
  Undo now takes INK down, and a second Undo builds it again.

**4. A slow tap on a built word in the tray doesn't take it down.** The author of Undo noticed this
one, but README.md doesn't give it as a limit.

- Input: on street 1, choose INK. Touch INK in the tray for 280 ms, without moving.
- Right: EXTRA - - -, as with a touch of 200 ms, or a slow tap on the house. README.md says "Choose a
  house, or its word in the tray, to take it down."
- Got: EXTRA INK - -, and no sign of why. It was the same at each length that was tried, up to 900 ms.

### For the owner to decide

- **Should Undo stay in one place when the win's panel comes or goes?** README.md covers a second
  press within half a second, and that works. A slower one can land on another button. At 375 by 667,
  win street 2 with TACO, VETO and YARN, choose Dig deeper, and tap the middle of Undo twice, 700 ms
  apart. The second tap is on Next street, which opens street 3, and street 2 then has nothing to
  undo. At 390 by 844 the right half of Undo does the same. There, two such taps on the win's own
  Undo dowse, and give away TOTAL.
- **Should a second Enter on Undo be able to open the next street?** Win street 1, reload, choose
  Build it again, and press Enter twice on Undo. Street 2 opens, since Undo keeps the focus only while
  there's more to undo. No houses are lost.
- **Should the player be told when a save was damaged?** One that's cut short loses the houses and
  the result after the cut, and one that's past reading starts the game afresh. Both are as README.md
  says, but the page says nothing.

### What else was tried, and held

- 6,000 random steps over all 100 streets, with 1,177 Undos and with drags, against a model that was
  written apart from the code. The credited words, depths, given houses, marks, notebooks, their
  totals, saved houses and each position that Undo put back all agreed.
- Ctrl+Z with Caps Lock, on a Cyrillic layout, during a drag, and under each sheet with nothing
  focused. Quick double taps on Undo as the win's panel comes and goes. A pen that slides.
- Undo in two tabs, on one street and on two. Storage that fills up and is then freed.
- Saves that are empty, cut short, doubled or deeply nested, or have a byte order mark, a house twice
  or a huge number.
- Every run of letters across two words of a tray, against the words of a large body of technical
  English and the endings of known words. No everyday word was found missing.

## 2027-01-08, a second look (fb4826e)

Two more bugs, seen in the built page in Chromium, with emulated touch for the second. The code is
the same as in the review above, so its four still stand. Each case starts with nothing saved.

### Bugs, worst first

**5. After one failed save and a move in another tab, a tab stops saving, and loses later stars.**
It needs the site's storage to have been full for a moment, which the game's own saves are too small
to cause.

- Input: fill the site's `localStorage` under another key. On street 1 choose INK, and dismiss "Your
  changes couldn't be saved on this device." Remove that key. In a second tab, open street 3, and
  close the tab. In the first, choose ITEM, PONY, Next street, TACO, VETO and TALENT. Rivers says
  "2 of 100 flowing" and "2 at full depth". Reload.
- Right: street 2 as it was won, and both stars, as happens without the second tab. There was room
  for each of those moves, and "The browser keeps your progress" (README.md).
- Got: street 3, "0 of 100 flowing" and "0 at full depth". Neither street's houses were saved, though
  both rivers are in the saved notebooks. A move and an Undo a minute later weren't saved either.
  The notice never came back, so nothing warned of the loss. If it isn't dismissed it stays up, and
  the stars are lost all the same.
- If the second tab chooses PONY on street 1 instead, it shows EXTRA PONY - - while the first shows
  EXTRA INK - -, against rule 9. The first tab's later pairs and rivers are then lost as well.

**6. Of two quick taps on different words, the second is ignored.**

- Input: on street 1 at 390 by 844 pixels, tap INK 4 pixels inside its right edge. After 300 ms tap
  ITEM, 4 pixels inside its left edge.
- Right: EXTRA INK ITEM -, as after 450 ms. "A double click counts once", but these are two words,
  each chosen once.
- Got: EXTRA INK - -, and no sign of why. It happened with the taps 17 and 19 pixels apart, and not
  24. A real phone may count taps that are further apart as a double one, which wasn't tried.

### For the owner to decide

- **Should a pinch be able to move a house?** At 390 by 844, choose INK, rest two fingers on its house
  for 300 ms, and spread them. The page doesn't zoom, and the street becomes INK EXTRA - -. After a
  rest of 200 ms it zooms, and nothing moves.
- **Should a hint always scroll into view?** At 390 by 844, on street 12, choose STAMP, UMPIRE and
  EFFORT, swipe back to the spring, and dowse. The hint's lot and cellar stay off the screen, though
  the message gives TROUT. Turning the phone upright can leave the marked lot off the screen too.
- **Should the notice of a failed save come back?** Once it's dismissed, a win that can't be saved
  gets no warning. Until then, at 1280 by 800, it covers the win's buttons unless you scroll.
- **Should a second Enter on the winning word open the next street?** It does, 150 ms after the first,
  so the win goes by unread and there's nothing to undo. Enter on Build it for me does the same.

### What else was tried, and held

- 3,100 positions over all 100 streets at 320 pixels wide, with 768 hints, against a separate model.
  The lit letters, water, strip, hints, messages about a built house and a screen reader's text for
  the cellars all agreed. The hints finished every street, and nothing overflowed sideways.
- Double and triple clicks and taps on the sheets' buttons, a backdrop, a street in Rivers, a noted
  river, the winning word and Next street. A double click that slides, the right and middle buttons,
  a held Enter, and a second finger on the tray.
- A tab that was frozen, or left and returned to by Back, while another played. Another tab's win
  during a drag or under a sheet. A save that's ruined while the page is open, and storage that's
  denied. Two tabs that move 20 ms apart lose nothing. At the same instant one's move is lost, as
  README.md warns, but a player couldn't do that.
- Nearly full notebooks for all 100 streets, whole and cut short. No press took over 100 ms.
- Forced colors, an Arabic locale and a phone on its side can all be read. Text at twice the size
  makes street 11 a little wider than a 375 pixel screen.
- Odd and very long text in the word lookup. It calls TURTLE dry, but that hides in no tray.
- The 2,800 most English-looking runs across a tray's words that no list has, read by hand. None was
  an everyday word.
