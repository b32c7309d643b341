# Reviews

## 2027-01-09, at 7936304

Two small bugs, both in what the page shows. Neither harms a saved life.

### Bugs

**1. While a choice is waiting, an invitation understates what missing it costs.**
- Input: in the life with seed 8, visit Quinn at 20 and tick "Meet every year". End each year until
  27, when the job offer and Quinn's wedding come together. Quinn's fondness is 59.
- Right answer: 16. README.md says "The page gives the loss as it will be after your traditions", and
  the yearly visit raises it to 65 first.
- What it did: the invitation says "Missing it costs a quarter of their fondness: 14 with Quinn."
  Press "Stay where you are", which changes nothing, and it says 16. Ending the year then costs 16.
  It also came up in 2 of 24 random lives, once as 16 in place of 20. The figure is always put right
  before the year can be ended.

**2. Sorted by name, the address book puts Robin last.**
- Input: in the life with seed 2, visit the first friend at 20 and tick "Meet every year". Have the
  child at 32, and say no to the rest. At 50, open "Address book" and press the heading "Friend".
- Right answer: … Otto, Priya, Robin, Wen. Everyone else is in alphabetical order.
- What it did: Ada, Cleo, Femi, Jun, Kofi, Otto, Priya, Wen, Robin. In another life Robin came after
  Sami, Tess and Wen.

### For the owner to decide

- **The eulogy often isn't the dead friend's best joke,** which is README.md's open question. The
  best was passed over at 27 funerals of 69, since no guest knew it, and one of those had no eulogy.
  When a lesser joke is told, neither the invitation nor the scene says that the best was passed
  over. Only "How to play" gives the rule.

### What was tried, and held

All but the two seeded lives above were tried on the built site, in Chromium.

- 24 whole lives were played through the page, with 6,641 gatherings and 615 invitations taken up.
  Each move was compared with a separate model of the rules: guests, prices, pay, eulogies, warnings,
  traditions, fondness, guest lists, the number of creases, and each friend's totals on the portrait.
  Only bug 1 differed. The slowest click took 0.3 seconds, and one life ended with 71 traditions.
- Double clicks and taps on a choice, an idea, a circle, a tradition and its ×, "Spend", "Go" and
  "Good night", at three screen sizes. No second press changed the life.
- Two tabs at once, full storage, and a save that was cut short. The page warns of the last two.
- Saves edited by hand. The three faults that README.md says are caught were caught. An unearned
  crease and a joke from the future were let in, as it says.
- Lives saved at four ages by the builds from before invitations and before eulogies. All opened, and
  played on to ninety.
- Names with markup, half an emoji, characters that XML forbids, or only spaces. Each saved portrait
  was well-formed.
- Five widths from 320 to 1,102 pixels, with four invitations open, thirteen friends, or the portrait.
  Nothing ran off the side, and no button was covered.
