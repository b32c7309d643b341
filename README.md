# Laugh Lines

Laugh Lines is a gentle game about friends, running jokes, and the face that they leave you with. You
start at twenty with four acquaintances and forty free evenings a year. Evenings with friends start
jokes, the jokes pay laughs for decades, and the laughs draw the creases on your face. There's no way
to lose. At ninety you get a portrait, and can touch any crease to see which circle of friends put it
there.

The game is a web page with no server, and it's saved in your browser after every move.

## How to start it

You need Stet, the language that it's written in, and Node 22.15 or later. This is a first evening,
and it goes the same way in any new life.

1. Run this command in the project's folder, and open http://127.0.0.1:8080.

       stet run

2. Choose a face if you like, and press "Begin at twenty". If the page opens on a life that you've
   already begun, "New life" gives that one up and starts another.
3. Under "Who will you see?", press the first idea. It's a visit with one of your acquaintances, and
   says "Not seen yet this year · 3 evenings".
4. Press "Spend 3 evenings".

The scene shows "A new running joke", with its title and its story, and pays "1 laugh". The top of
the page says "37 evenings left", and the mirror says "11 more to your first crease." The friend and
the story differ from one life to the next. See that friend again, and the joke is retold.

## How to play

Pick friends on the map, and spend evenings on a visit, an introduction or a trip. The planner shows
who would come, what it would cost and which jokes would come up. After a good evening, tick "Meet
every year" to make it a tradition. "End the year" brings forty new evenings, and "Drift on" lets your
traditions carry you for up to five years. Friends ask you to their weddings, big birthdays and
funerals, and mind if you don't come. At ninety, "Save the portrait" gives you an SVG file to keep.

## The rules

A *gathering* is a visit, an introduction or a trip that you plan, or a friend's day that you go to.
A *friend's day* is their wedding, big birthday or funeral. That friend is its *host*, and you're
asked to it by an *invitation*. A *circle* is the friends who were there when a joke began.

### Years and evenings

- You have forty evenings every year. They're spent once and never carry over, every gathering costs
  at least one, and nothing gives one back. Only ending a year brings more.
- Life makes reunions dearer by raising their price, and by taking away your friends' free time.
- Friends move, marry, have children, get busy, retire, and from 67 may die. A death comes at the
  start of the year that tells of it. You always reach ninety.
- When a friend's heavy work, or small children, end and begin again in one year, the news only tells
  of the beginning.
- You're offered a job at 27, a child at 32, a promotion at 43 and a move at 67. The year can't end
  while one of those choices is waiting.
- Chance comes from the life's seed, so reloading changes nothing. There's no undo.

### Gatherings and their price

- A gathering has up to five guests, and goes ahead with those who accept. Strangers can only meet at
  an introduction or on a friend's day.
- A visit costs 2 evenings, an introduction 3 and a trip 6, plus one for each guest. Small children
  and heavy work each add one for everyone there who has them, including you.
- You also pay the journey to each guest's town, or just the longest on a trip. That's 5 to or from
  Port Lumen, or else 2 to or from Larkfield, or else 3, and one less after a promotion.
- A refusal changes nothing, and a gathering is refused only for one of these reasons.
  - You're ninety, a choice is waiting, more than five are asked, or you can't afford it.
  - You planned it, and nobody accepts.
  - It's a visit or a trip whose guests haven't all met, or an introduction whose guests all have.
  - It's a friend's day to which you have no open invitation.
  - It's a wedding or a birthday, and its host wouldn't come. A host who has the time always comes.

### Who comes

- The guests are exactly those who were asked, are alive, have the evenings and are keen enough.
- A friend has 6 to 12 evenings a year, less 4 for children and 3 for work, plus 4 from the age of
  66, and never fewer than 2. A trip takes 5 of them for the rest of the year, and anything else 2.
- A friend's fondness for you goes from 0 to 100. It grows when you meet, and fades every year.
- Their keenness is their fondness, plus 15 for each person they adore and less 45 for each they
  avoid, among those who are asked and have the time. Feelings between friends are mutual.
- A trip takes a keenness of 55, a visit alone 0, and anything else 25. So no friendship is lost for
  good: twelve evenings are enough to see any living friend alone, if they have two left.
- Friends weigh who is asked, and not who comes, since a guest list is all that they have to go on.
  So someone can stay away because of a guest who declines too, or come for one who doesn't.
- A friend who has the time but declines says why, at any gathering. If they'd be keen enough for the
  same kind of gathering without the guests they avoid, they name everyone they avoid who is asked and
  has the time, in the order that you met them. Otherwise they aren't close enough.

### Jokes

- A joke belongs to whoever was there when it began, and that circle never changes.
- An introduction or a wedding always starts a joke, and a funeral never does. Any other gathering
  starts one if it has none to retell, and otherwise the chance falls as old jokes pile up.
- A joke is retold only when at least two people who know it are together, and you are always one of
  them. So a joke whose other people have all died can't be told again.
- Unless it's the eulogy, a joke comes up exactly when more than half of the living people who know it
  are there, counting you.
- It pays a laugh for each friend there who knows it, times one more for each decade of its age, and
  double if it began on a trip. At the funeral of a friend who knew it, that's doubled. Told again in
  the same year, it pays one, even at a funeral.

### Traditions

- Traditions are kept as the year ends, the longest neglected first. They're listed in that order,
  with those already kept last.
- One that will be missed says why, as things will stand at its turn. It gives its price and the
  evenings that will be left, or else who lacks the time and who isn't keen enough. Time comes first
  if both are true.
- A friend's day can't become a tradition, but it keeps a tradition of visiting just those who came.

### Invitations

- An invitation comes with a year's news, and lasts only that year. None comes at ninety, and "Drift
  on" stops at a year that brings one.
- Two friends in three marry, once, at an age from 25 to 45 that the seed decides. That's news even
  if you aren't invited, unless it was before you met. Big birthdays are at 50, 60, 70 and 80. For
  both, the host invites you if their fondness is at least 40 after the year's fading. You're asked
  to the funeral of anyone with whom you share a joke.
- The guest list is fixed as the invitation arrives, which is after the rest of the year's news. It
  has the host, if they're alive, and up to four living friends whom the host has met and doesn't
  avoid. Those they adore come first, then the fondest of you, then those you met earliest.
- You go at most once, and only by your own choice. Keeping traditions, ending a year and drifting
  never take you, and going to one invitation leaves the others open.
- Who comes is settled when you go. It takes 2 of their evenings and a keenness of 25, even if
  they're the only one. You can go to a funeral alone.
- Going costs 4 evenings, plus the journey to the host's town, plus one each for your own small
  children and heavy work. Guests add nothing.
- Creases and fondness go as at a visit. So do jokes, except where "Jokes" and "The eulogy" say
  otherwise.
- If you don't go, even because you couldn't, the host loses a quarter of their fondness, with the
  loss rounded down. For a funeral, everyone on its list does. That's as the year ends, after
  traditions and before the fading, and once a year at most for each friend.
- The invitation gives that loss as it will be after your traditions. While a choice is waiting, it
  says who would lose a quarter and gives no figure, since your answer can change which traditions
  are kept.
- You're warned before any gathering that would put an invitation out of reach, which includes going
  to another. One that's out of reach already brings no warning.
- Open invitations lie above the map, and the page scrolls to them when they arrive, or once a
  waiting choice is answered. They're mentioned beside "End the year", by name if there are one or
  two, and otherwise as the first and a count.

### The eulogy

- At a funeral you give the eulogy, for no more evenings. A funeral has one at most, and no other
  gathering has one.
- Of the jokes that the dead friend knew, and that at least one guest knows too, it's the one that
  has earned the most laughs so far. In a tie, it's the one that began first, even within a year.
  If no guest knows one, there's no eulogy.
- It doesn't need more than half of its people. It pays a laugh for every friend who came, whether
  they know it or not, times the usual for its decades and for a trip, and then doubled. Having been
  told already that year doesn't lessen it.
- That takes the place of its ordinary pay, and is one retelling. Its circle stays as it was, and
  gets the laughs.
- The invitation names it with its pay, and counts that in the total, or else says why there'd be
  none. The scene has its title, story and laughs above the other jokes, and then the day's total.
  The diary keeps its title for good.

### Creases

- The nth crease comes at 12n² laughs, up to forty creases. A life spent alone leaves a smooth face.
- A crease goes to the circle with the most laughter not yet shown, even if they've died. It never
  goes, and never changes hands.
- If its circle had all died before it showed, it's "in memory of" them wherever it's announced or
  traced.
- A tap names the crease that a click on that spot would, on the portrait and in the mirror. Where a
  click would name none, a tap may name one nearby.

### The portrait

- You can pick any friend with whom you share a joke. That lights the creases of all their circles,
  and adds up the laughs, including those of circles that drew no crease.
- While "Color every circle" is on, every crease has its circle's color. If some are singled out, by a
  crease, a circle or a friend, the others are paler. If that friend drew none, none are paler.
- The epitaph names the friend with the most creases, living or dead, counted as "Pick a friend" counts
  them. In a tie it names them all, in the order that you met them. A smooth face has its own epitaph.
- The saved portrait's key names each circle's creases, with the age at which each came. The page
  grows as long as that needs.
- A long name is set smaller on the saved portrait, so that its caption stays on the dark panel. The
  file may be opened anywhere, so that goes by a table of widths for the widest of the usual fonts.

### Clicks and small screens

- A double click or tap on "End the year", "Drift on" or an invitation's "Go" counts once. The first
  press acts at once, and a click on any of them is dropped if it comes within half a second of the
  last, or within 0.9 seconds if the browser calls it a double click. Every press of a key counts.
- On a screen up to 860 pixels wide, the planner is below the friends. So while anyone is picked, a
  bar at the foot gives the price, or says that the plan can't be held, and leads to the planner.

### Saving

- "New life" only erases your life after a yes, and asks again if the life has changed since it asked.
- Tabs share one life. One that has fallen behind catches up in place of making your move.
- A save that can't be read isn't offered back. The page says that it couldn't be read, and beginning
  again leaves its text in the browser under "laugh-lines.unread".
- A life that was saved before the game had invitations gets them from its next year on. In one that
  was saved before it had eulogies, a funeral that you went to has none, and an open one gets one.

## What's proved, and what's only tested

### Proved

Stet proves these for every input. They're about what the game works out, and not what the page draws.

- **Evenings.** No year spends more than forty, no gathering is free, and nothing gives an evening
  back. Only ending a year brings more, and then there are exactly forty.
- **Gatherings.** The guests and the price are exactly those in the rules, and those that you're
  promised beforehand. Nobody comes to more than they have time for. A gathering is refused only for a
  listed reason, and then nothing changes. Twelve evenings are enough to see any living friend alone,
  if they have two left.
- **Reasons.** A friend's reason for declining is true, and names just the people that the rules say.
  The reason for a missed tradition has its real price, or rightly says who lacks the time and who
  isn't keen enough.
- **Jokes.** A joke comes up and is paid exactly as the rules say, and never without a friend who
  knows it. The jokes that you're promised are the ones that are paid, once each, and every laugh in
  the book was had at a gathering. A joke belongs for good to whoever was there. A wedding always
  starts one, and a funeral never does.
- **Invitations.** One only comes as a year begins, never at ninety, and "Drift on" doesn't pass a new
  one. Given a year's news and your friends' fondness, who invites you and whom they ask follow the
  rules. The guest list never changes. You go at most once, in its year and by your own choice, and
  going leaves the others open.
- **Missed invitations.** Given the invitations that you missed, just the friends who mind lose a
  quarter of their fondness, once. An invitation has a figure for that exactly when the year can end.
- **The eulogy.** Only a funeral has one, and it does whenever a guest knows one of the dead friend's
  jokes. It's chosen and paid by the rules, counts as one retelling, is the one that you were
  promised, and is remembered for good.
- **Creases.** Every crease belongs to a circle with whom you share a joke. It comes when the laughs
  have earned it, never goes, and never changes hands.
- **The portrait.** Every crease gets a line, and each circle has just its own creases, jokes and
  laughs. A friend's totals add up the circles that they're in, and no others. The epitaph names just
  the friends with the most creases, and names nobody only if no friend has one.
- **Saving.** "New life" only erases your life after a yes, and only one function can write the save.
  Both rest on Stet's model of a page, which is experimental.

The proofs cover every call that finishes without a panic, and each method of a Life, including any
that's added later.

### Checked as the game runs

A saved life is checked as it's read, and isn't played if it has overspent evenings, laughs that don't
add up, or a eulogy that isn't in the book. Whenever a friend takes on children or work, the game
checks that they haven't yet given any of that year's evenings.

### Only tested

Everything else is only tested. These are the main things, and those that lie closest to a proof.

- **The page.** Tests read back the figures and lists that it shows. They also cover suggestions,
  warnings, stories, double clicks and the price on a phone.
- **Friends' lives and yours.** Tests cover what happens to friends and the news of it, how fondness
  grows and fades, who gets on, that feelings are mutual, and your four choices.
- **Gatherings.** Tests cover which reason a refusal gives, that a host who has the time always comes,
  and that a friend who declines names people in the order that you met them.
- **Jokes.** Tests cover whether a gathering other than a wedding or a funeral starts one, and what a
  first telling pays.
- **Traditions.** Tests cover how they're kept, and that the reason for a missed one goes by how
  things stand at its turn.
- **Invitations.** Tests cover that the invitations which the rules choose reach you, with the host
  and their guests on the list, and go by that year's news and fondness.
- **Missed invitations.** Tests cover that the loss comes as the year ends, after traditions, and just
  for those that are still open. They also cover that an invitation's figure for it is right.
- **Creases.** Tests cover which circle gets the next one, its shape and color, which are in memory,
  and that a click or a tap finds it.
- **The portrait.** Tests cover that a friend's totals take in each circle once, even one that drew no
  crease, the order of the epitaph's names, and that the saved file's caption and key fit.
- **Saving.** Tests cover that nothing else erases a life or puts back an earlier one, that a tab only
  changes the life that it's showing, and that the oldest saves and those without eulogies open.
- **Whole lives.** Five are checked against a fixed outcome, and one of them goes to some invitations
  and misses others.

Nothing tests that the faces look right.

## Known limits

- Sorted by name, the address book puts Robin last.
- The joke book's search finds a name inside a word, such as Wen in "went".
- A phone on its side has little room between the two fixed bars.
- The check on a saved life doesn't cover everything. A save that's edited by hand can have creases
  that it never earned, or jokes dated in the future.
- Stet's pages are experimental. The game has only been tried in Chromium, and taps only with its
  emulated touches.

## Working on the code

    stet run --watch    # serves the page, and rebuilds it as you edit
    stet test           # needs Chromium for some of the tests
    stet test --scripts # also measures saved portraits in Chromium
    stet prove
    stet release        # writes the site to site/dist

| In site/src | |
|-|-|
| rules/ | The game, with no vars or views. Start at life.stet, or at rulebook.stet for the rules alone |
| art/ | Faces, creases, lettering and the map's seating, as plain data |
| stories/ | What the jokes are about, one to a line |
| session.stet | The saved game, and what's open on the page |
| views/ | The screens and the parts that they share, each with its styles and page tests |
| staging.tests, days.tests | The made-up lives that tests start from |
| helpers.tests | Ways for a test to open the page on a life |

The proofs judge who comes, what it costs and what a joke pays by a second copy of those rules in
rules/rulebook.stet, which calls none of the game's code. To change one of those numbers, change it in
both. The other spec functions, and the tests' own workings such as `reason_owed` and `news_owed`,
also repeat the game on purpose, so keep them apart from the code that they check.

The page uses Stet's look, data table, tabs, dialog, tooltips and icons. It leaves out avatar, since
friends have faces; toasts, since news should stay until it's read; extra/sortable, since traditions
take turns by themselves; extra/zoomable, since the map fits whole and becomes a list on a phone; and
extra/undo, since an evening is spent once. The bar with a plan's price is neither a toast, whose
words can't follow the picks, nor a dialog's sheet, which would block them. The portrait's friend is
picked in a plain select, and not a combobox, since there are too few names to need typing.
