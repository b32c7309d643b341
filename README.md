# Laugh Lines

A gentle game about friends, running jokes, and the face that they leave you with. You start at
twenty with four acquaintances and forty free evenings a year. At ninety you get a portrait, and can
touch any crease to see which circle of friends put it there.

Pick friends on the map, and spend evenings on a visit, an introduction or a trip. The planner shows
who would come, what it would cost and which jokes would come up. Tick "Meet every year" to make a
tradition, and "Drift on" to let your traditions carry you for up to five years. Friends ask you to
their weddings, big birthdays and funerals, and mind if you don't come. At a funeral you give the
eulogy. The game is saved in the browser after every move, and the portrait can be saved as an SVG
file.

    stet run --watch    # serves it at http://127.0.0.1:8080
    stet test           # needs Node 22.15 or later, and Chromium for a few tests
    stet test --scripts # also measures saved portraits in Chromium
    stet prove
    stet release        # writes the site to site/dist

It's written in Stet, whose pages are experimental. It has only been tried in Chromium.

## The rules, and what's proved

Each rule here is proved, apart from what it calls only tested. The proofs are about what the game
works out. **What the page shows of that is only tested,** by tests that read back its figures and
lists. A gathering is a visit, an introduction or a trip, or a wedding, birthday or funeral that you
go to. The figures for each rule are in the sections further down.

- **Evenings are spent once, and never carry over.** Every gathering costs at least one, no year
  spends more than forty, and nothing gives one back. Only ending a year brings more, and then there
  are exactly forty.
- **A joke is retold only when at least two people who know it are together.** You are always one of
  them. Unless it's the eulogy, it comes up exactly when more than half of the living people who know
  it are there. Its pay follows the rules, and every laugh in the book was had at a gathering. The
  jokes that you're promised beforehand are the ones that are paid, once each.
- **A funeral has one eulogy at most, and no other gathering has one.** There is one whenever a guest
  knows one of the dead friend's jokes, and it's chosen and paid by the rules. Its joke is paid once
  there, and counts as one retelling. The eulogy that you're promised is the one that you give if you
  go now, and it's remembered for good.
- **A joke belongs to whoever was there,** and that circle never changes. A wedding always starts
  one, and a funeral never does. Whether another gathering does, and what a first telling pays, are
  only tested.
- **Friends accept according to their own free time and affections.** The guests are exactly those
  who were asked, are alive, have the evenings and are keen enough. Each gives up evenings of their
  own for the rest of the year, so nobody comes to more than they have time for. How fondness grows
  and fades, and who gets on, are only tested.
- **A friend's reason for declining is true.** One who has the time and would rather not names just
  those they avoid who are asked and have the time, and without them would be keen enough for the same
  kind of gathering. One who isn't close enough wouldn't be, even without those they avoid. That the
  names come in the order that you met them is only tested.
- **Moves, children and work make reunions dearer.** A gathering costs exactly the price in the
  rules. Twelve evenings are enough to see any living friend alone, if they have two left.
- **A gathering is refused only for one of these reasons,** and a refusal changes nothing. Which
  reason you're given is only tested, and so is the rule that a host who has the time always comes.
  - You're ninety, a choice is waiting, more than five are asked, or you can't afford it.
  - You planned it, and nobody accepts.
  - It's a visit or a trip whose guests haven't all met, or an introduction whose guests all have.
  - It's a wedding, birthday or funeral to which you have no open invitation.
  - It's a wedding or a birthday, and its host wouldn't come.
- **You go to an invitation at most once, only in its year, and only by your own choice.** Keeping
  traditions, ending a year and drifting never take you to one, and going to one leaves the others
  open. Its guest list never changes. The guests, price and retellings that you're promised are what
  happen if you go now.
- **An invitation only comes as a year begins,** never at ninety, and "Drift on" doesn't pass a new
  one. Given a year's news and your friends' fondness, the choice of who invites you follows the
  rules, and so does each host's choice of guests. It's only tested that those invitations reach you,
  with those guests and the host on their lists, and that they go by that year's news and fondness.
- **Missing invitations costs a friend a quarter of their fondness, once,** however many you miss.
  Only the host loses it, or at a funeral those on its list. It's only tested that this happens as a
  year ends, after traditions, and just for the invitations that are still open. An invitation has a
  figure for the loss exactly when the year can be ended. That the figure is right is only tested.
- **The reason for a missed tradition is true.** If it's too dear, the price is its real one, and is
  more than the evenings left. If nobody would come, each friend is rightly said to lack the time or
  not to be keen enough. That this goes by how things stand at the tradition's turn is only tested.
- **Every crease can be traced to a circle of friends** with whom you share a joke. A crease comes
  when the laughs have earned it, never goes, and never changes hands. On the portrait, every crease
  gets a line, and each circle has just its own creases, jokes and laughs. Which circle gets the next
  crease is only tested.
- **A friend's totals on the portrait add up the circles that they're in,** and no others. That they
  take in each circle once, even one that drew no crease, is only tested.
- **No friend has more creases than one whom the epitaph names,** counted as in those totals. It names
  everyone who has that many, and names nobody only if no friend has a crease. The order of the names
  is only tested.
- **"New life" only erases your life after a yes,** and only one function can write the save. Both
  rest on Stet's model of a page, which is experimental. It's only tested that nothing else erases a
  life or puts back an earlier one, and that a tab only changes the life that it's showing.

The proofs cover every call that finishes without a panic, and each method of a Life, including any
that's added later. They judge who comes, what it costs and what a joke pays by a second copy of those
rules in rules/rulebook.stet, which calls none of the game's code. To change one of those numbers,
change it in both.

**Checked at run time.** A saved life is checked as it's read, and isn't played if it has overspent
evenings, laughs that don't add up, or a eulogy that isn't in the book. The check doesn't cover
everything, so a save that's edited by hand can have creases that it never earned, or jokes dated in
the future. Whenever a friend takes on children or work, the game checks that they haven't yet given
any of that year's evenings.

**Only tested** is everything else: what happens to friends, such as who marries when, and the news of
it; that feelings are mutual; the crossroads, traditions, suggestions, warnings and stories; double
clicks, and the price on a phone; a crease's shape and color, that a click or a tap finds it, and which
are in memory; that a caption and a key fit; and saving, with two tabs and with lives from the first
release and from before eulogies. Five whole lives are checked against a fixed outcome, and one of
them goes to some invitations and misses others. Nothing tests that the faces look right.

## Invitations

- They come with a year's news, and last only that year. None come at ninety, and a life that was
  saved before there were any gets them from its next year on. "Drift on" stops at a year that
  brings one. You go at most once, and only by your own choice.
- Two friends in three marry, once, at an age from 25 to 45 that the seed decides. That's news even
  if you aren't invited, unless it was before you met. Big birthdays are at 50, 60, 70 and 80. For
  both, the host invites you if their fondness is at least 40 after the year's fading. You're asked
  to the funeral of anyone with whom you share a joke.
- The list is fixed as the invitation arrives, which is after the rest of the year's news. It has
  the host, if they're alive, and up to four living friends whom the host has met and doesn't avoid.
  Those they adore come first, then the fondest of you, then those you met earliest.
- Who comes is settled when you go. It takes 2 of their evenings and a keenness of 25, even if
  they're the only one. Strangers meet there. You can't go while a choice is waiting, or if a living
  host has run out of time, but you can go to a funeral alone.
- Going costs 4 evenings, plus the journey to the host's town, plus one each for your own small
  children and heavy work. Guests add nothing.
- Jokes, creases and fondness go as at a visit, except that a wedding always starts a joke and a
  funeral never does. At a friend's funeral, a joke that they knew pays double, unless it has been
  told already that year. One of those is the eulogy, which has its own rules below.
- None can become a tradition, but each keeps a tradition of visiting just those who came.
- If you don't go, even because you couldn't, the host loses a quarter of their fondness, with the
  loss rounded down. For a funeral, everyone on its list does. That's as the year ends, after
  traditions and before the fading, and once a year at most for each friend. The page gives the loss
  as it will be after your traditions.
- While a choice is waiting, an invitation says who would lose that quarter, and gives no figure, since
  your answer can change which traditions are kept. The figures appear once you've answered.
- You're warned before any gathering that would put an invitation out of reach, which includes going
  to another. One that's out of reach already brings no warning.
- Open invitations lie above the map, and the page scrolls to them when they arrive, or once a
  waiting choice is answered. They're mentioned beside "End the year", by name if there are one or
  two, and otherwise as the first and a count.

## The eulogy

- Going to a funeral gives it, for no more evenings. A funeral has one at most, and no other
  gathering has one.
- Of the jokes that the dead friend knew, and that at least one guest knows too, it's the one that
  has earned the most laughs so far. In a tie, it's the one that began first, even within a year.
  A joke that only you still know is never told, so if no guest knows one, there's no eulogy.
- It doesn't need more than half of its people. It pays a laugh for every friend who came, whether
  they know it or not, times the usual for its decades and for a trip, and then doubled. Having been
  told already that year doesn't lessen it.
- That takes the place of its ordinary pay, and is one retelling. Its circle stays as it was, and
  gets the laughs.
- The invitation names it with its pay, and counts that in the total, or else says why there'd be
  none. The scene has its title, story and laughs above the other jokes, and then the day's total.
  The diary keeps its title.
- A funeral that you went to before there were eulogies has none. One that's still open gets one.

## Where the brief was silent

- You always have forty evenings. Life makes reunions dearer by raising their price, and by taking
  away your friends' free time.
- A visit costs 2 evenings, an introduction 3 and a trip 6, plus one for each guest. Small children
  and heavy work each add one for everyone there who has them, including you. You also pay the
  journey to each guest's town, or just the longest on a trip. That's 5 to or from Port Lumen, or
  else 2 to or from Larkfield, or else 3, and one less after a promotion.
- A friend has 6 to 12 evenings a year, less 4 for children and 3 for work, plus 4 from the age of
  66, and never fewer than 2. A trip takes 5 of them, and anything else 2.
- A friend's keenness is their fondness for you, from 0 to 100, plus 15 for each person they adore
  and less 45 for each they avoid, among those who are asked and have the time. A trip takes 55, a
  visit alone 0, and anything else 25.
- Friends weigh who is asked, and not who comes, since a guest list is all that they have to go on.
  So someone can stay away because of a guest who declines too, or come for one who doesn't.
- A friend who has the time but declines, and would be keen enough for the same kind of gathering
  without the guests they avoid, says so. They name everyone they avoid who is asked and has the time,
  in the order that you met them. Otherwise they aren't close enough. An invitation's guests do the
  same.
- "Enough of those people" is more than half of the living ones, counting you. Friends don't retell
  jokes without you, so a joke whose other people have all died can't be told again.
- A joke pays a laugh for each friend there who knows it, times one more for each decade of its age,
  and double if it began on a trip. Told again in the same year, it pays one.
- A gathering has up to five guests, and goes ahead with those who accept. Strangers can only meet
  at an introduction. Anyone who has the time will see you alone, so no friendship is lost for good.
- An introduction always starts a joke, and so does a gathering that has none to retell. Otherwise
  the chance falls as old jokes pile up.
- Traditions are kept as the year ends, the longest neglected first. They're listed in that order,
  with those already kept last. One that will be missed says why, as things will stand at its turn:
  its price and the evenings that will be left, or else who lacks the time and who isn't keen
  enough. Time comes first if both are true.
- Friends move, have children, get busy, retire, and from 67 may die. You're offered a job at 27, a
  child at 32, a promotion at 43 and a move at 67. You always reach ninety.
- When a friend's heavy work, or small children, end and begin again in one year, the news only tells
  of the beginning.
- The nth crease comes at 12n² laughs, up to forty creases. A life spent alone leaves a smooth face.
- A crease goes to the circle with the most laughter not yet shown, even if they've died. If they had
  all died before it showed, it's "in memory of" them wherever it's announced or traced. A death
  comes at the start of the year that tells of it.
- A tap names the crease that a click on that spot would, on the portrait and in the mirror. Where a
  click would name none, a tap may name one nearby. Only Chromium's emulated touches have been tried.
- On the portrait you can pick any friend with whom you share a joke. That lights the creases of all
  their circles, and adds up the laughs, including those of circles that drew no crease.
- While "Color every circle" is on, every crease has its circle's color. If some are singled out, by a
  crease, a circle or a friend, the others are paler. If a friend drew none, none are paler.
- The epitaph names the friend with the most creases, living or dead, counted as "Pick a friend" counts
  them. In a tie it names them all, in the order that you met them. A smooth face has its own.
- The saved portrait's key names each circle's creases, with the age at which each came. The page
  grows as long as that needs.
- A long name is set smaller on the saved portrait, so that its caption stays on the dark panel. The
  file may be opened anywhere, so that goes by a table of widths for the widest of the usual fonts.
- Chance comes from the life's seed, so reloading changes nothing. There's no undo.
- A double click or tap on "End the year", "Drift on" or an invitation's "Go" counts once. The first
  press acts at once, and a click on any of them is dropped if it comes within half a second of the
  last, or within 0.9 seconds if the browser calls it a double click. Every press of a key counts.
- On a screen up to 860 pixels wide, the planner is below the friends. So while anyone is picked, a
  bar at the foot gives the price, or says that the plan can't be held, and leads to the planner.
- Tabs share one life. One that has fallen behind catches up in place of making your move, and "New
  life" asks again if the life has changed since it asked.
- A save that can't be read isn't offered back. The page says that it couldn't be read, and beginning
  again leaves its text in the browser under "laugh-lines.unread".

## The code

| In site/src | |
|-|-|
| rules/ | The game, with no vars or views. Start at life.stet, or at rulebook.stet for the rules alone |
| art/ | Faces, creases, lettering and the map's seating, as plain data |
| stories/ | What the jokes are about, one to a line |
| session.stet | The saved game, and what's open on the page |
| views/ | The screens, each with its styles and page tests |

The page uses Stet's look, data table, tabs, dialog, tooltips and icons. It leaves out avatar, since
friends have faces; toasts, since news should stay until it's read; extra/sortable, since traditions
take turns by themselves; extra/zoomable, since the map fits whole and becomes a list on a phone; and
extra/undo, since an evening is spent once. The bar with a plan's price is neither a toast, whose
words can't follow the picks, nor a dialog's sheet, which would block them. The portrait's friend is
picked in a plain select, and not a combobox, since there are too few names to need typing.
