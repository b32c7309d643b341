# Reviews

## 2027-01-09, at 7936304

Two small bugs, both in what the page shows. Neither harms a saved life.

### Bugs

**1. While a choice is waiting, an invitation understates what missing it costs.**
- Input: in the life with seed 8, visit Quinn at 20 and tick "Meet every year". End each year until
  27, when the job offer and Quinn's wedding come together. Quinn's fondness is 59.
- Right answer: 16. README.md says "The page gives the loss as it will be after your traditions", and
  the yearly visit raises it to 65 first.
- What it did: the invitation says "Missing it costs a quarter of their fondness: 14 with Quinn."
  Press "Stay where you are", which changes nothing, and it says 16. Ending the year then costs 16.
  It also came up in 2 of 24 random lives, once as 16 in place of 20. The figure is always put right
  before the year can be ended.

**2. Sorted by name, the address book puts Robin last.**
- Input: in the life with seed 2, visit the first friend at 20 and tick "Meet every year". Have the
  child at 32, and say no to the rest. At 50, open "Address book" and press the heading "Friend".
- Right answer: … Otto, Priya, Robin, Wen. Everyone else is in alphabetical order.
- What it did: Ada, Cleo, Femi, Jun, Kofi, Otto, Priya, Wen, Robin. In another life Robin came after
  Sami, Tess and Wen.

### For the owner to decide

- **The eulogy often isn't the dead friend's best joke,** which is README.md's open question. The
  best was passed over at 27 funerals of 69, since no guest knew it, and one of those had no eulogy.
  When a lesser joke is told, neither the invitation nor the scene says that the best was passed
  over. Only "How to play" gives the rule.

### What was tried, and held

All but the two seeded lives above were tried on the built site, in Chromium.

- 24 whole lives were played through the page, with 6,641 gatherings and 615 invitations taken up.
  Each move was compared with a separate model of the rules: guests, prices, pay, eulogies, warnings,
  traditions, fondness, guest lists, the number of creases, and each friend's totals on the portrait.
  Only bug 1 differed. The slowest click took 0.3 seconds, and one life ended with 71 traditions.
- Double clicks and taps on a choice, an idea, a circle, a tradition and its ×, "Spend", "Go" and
  "Good night", at three screen sizes. No second press changed the life.
- Two tabs at once, full storage, and a save that was cut short. The page warns of the last two.
- Saves edited by hand. The three faults that README.md says are caught were caught. An unearned
  crease and a joke from the future were let in, as it says.
- Lives saved at four ages by the builds from before invitations and before eulogies. All opened, and
  played on to ninety.
- Names with markup, half an emoji, characters that XML forbids, or only spaces. Each saved portrait
  was well-formed.
- Five widths from 320 to 1,102 pixels, with four invitations open, thirteen friends, or the portrait.
  Nothing ran off the side, and no button was covered.

## 2027-01-09, second review, at 147681d

This looked where the first didn't, and found two more small bugs, both on the portrait. Neither
harms a saved life. The code hasn't changed since the first review, so its two bugs still stand.

The lives below are those of the tests' player, as in `open_at(90, 1)` for seed 1 at ninety.

### Bugs

**1. On a small phone, a finger right on a crease can name the wrong circle.**
- Input: open seed 1 at ninety, on a touch screen of 360 by 700 pixels. Tap the middle of the second
  crease, a crow's foot on the right of the screen, at about (240, 264).
- Right answer: Kofi and Mateo, since you were 25. README.md says that you "can touch any crease to
  see which circle of friends put it there", and a mouse click on that very spot gives this.
- What it did: "Crow's feet, from Kofi, since you were 29", which is the crease above. Only a tap
  near its outer end gets the right one.
- At 375 by 553, taps on the middles of 4 of its 33 creases named another circle. At 390 by 664 and
  412 by 800 none did, but on a face with all forty, the 22nd crease gave the 39th at 390 by 750.
  These were Chromium's emulated touches, by `Input.dispatchTouchEvent`, and not a real phone's.

**2. Once you've touched a crease, "Color every circle" does nothing.**
- Input: open seed 1 at ninety. Click or tap a line across the forehead, as the caption invites you
  to, and then switch on "Color every circle".
- Right answer: all 33 creases in color, as when the switch is pressed first.
- What it did: the switch shows as on, and only the touched circle's 4 creases have color. Switching
  again, touching the crease again and touching bare skin change nothing. The colors come once that
  circle's row is closed in the list, which on a phone is below the screen, and nothing says so.
- It's the same after "Pick a friend". With Esme picked, who drew no crease, the switch is on and
  not one crease has color.

### For the owner to decide

- **Searching the joke book for Wen also finds every story with "went" in it.** With seed 3 at
  ninety it finds 12 jokes, and she knows 8. The top two aren't hers, and no column gives a joke's
  whole circle, so that's hard to tell. The other names that were tried found just their own jokes.
- **A friend who stays away because of another guest may be said not to be close enough.** With
  seed 1 at 80, ask Kofi, Femi and Robin on a trip. Robin "doesn't feel close enough yet. Try a
  visit, just the two of you." Leave out Kofi, and Robin comes. Spend the evenings on that visit
  instead, and Robin still won't: now it's "would rather not, if Kofi is asked". In 19 of the 425
  times that this advice came up, leaving out those they avoid would have been enough.
- **A phone on its side has little room to plan in.** At 667 by 320, with an invitation open and a
  friend picked, the two fixed bars leave 114 pixels between them.

### What was tried, and held

All of it was on the built site, in Chromium.

- 12 whole lives, with 2,408 gatherings. The 984 suggestions that were taken up gave the guests,
  price and laughs that they promised. Each of 662 recaps had the right totals, jokes and creases,
  and told of every arrival, move, baby, spell of work, retirement and death. The diary added up,
  feelings were mutual, and no story named someone who wasn't there, or changed later.
- About 1,200 double clicks and taps, at random spots, ages and scroll positions, on four screens.
  These took in the diary, the dialogs and "See the plan". Many second presses landed on "Spend",
  "Go" or another tradition's ×, and none changed the life. Nor did a slow or shifted second tap on ×.
- The keyboard alone: beginning, planning, traditions, a choice, an invitation, both dialogs and
  saving the portrait. Holding Enter on "End the year" or "Drift on" counts once.
- Blocked storage, where the game plays on and warns. The Back button, after another tab had played.
  A second unreadable save, which is kept beside the first.
- The faces, by eye: each haircut and skin with forty creases, and a saved portrait with 17 circles.
  The screen of play in dark mode.
