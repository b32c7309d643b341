# Laugh Lines

A gentle game about friends, running jokes, and the face that they leave you with. You start at
twenty with four acquaintances and forty free evenings a year. At ninety you get a portrait, and can
touch any crease to see which circle of friends put it there.

Pick friends on the map, and spend evenings on a visit, an introduction or a trip. The planner shows
who would come, what it would cost and which jokes would come up. Tick "Meet every year" to make a
tradition, and "Drift on" to let your traditions carry you for up to five years. The game is saved in
the browser after every move, and the portrait can be saved as an SVG file.

    stet run --watch    # serves it at http://127.0.0.1:8080
    stet test           # needs Node 22.15 or later, and Chromium for a few tests
    stet prove
    stet release        # writes the site to site/dist

It's written in Stet, whose pages are experimental. It has only been tried in Chromium.

## The rules, and what's proved

These are proved of the code in site/src/rules, for every call that returns.

- **Evenings are spent once, and never carry over.** Every gathering costs at least one, no year
  spends more than forty, nothing gives one back, and each new year has exactly forty. A gathering
  that's refused changes nothing. Which ones are refused is only tested.
- **A joke is retold only when at least two people who know it are together.** You are always one of
  them. It pays every time that they're also more than half of the living people who know it, and at
  no other gathering. How much it pays, and the list of who has died, are only tested.
- **A joke belongs to whoever was there,** and its circle never changes.
- **Friends accept according to their own free time and affections.** The guests are exactly those
  who were asked, have the evenings, and are keen enough. Each gives up evenings of their own, and
  never more than they have. How their free time and keenness are worked out is only tested.
- **Every crease can be traced to a circle of friends** with whom you share a joke. A crease never
  goes, and never changes hands. Which circle gets the next one is only tested.

Everything else is only tested: the prices, and that moves, children and work raise them; what
happens to friends; the crossroads, traditions and suggestions; saving; and all that the page draws
or says. Page tests read back its figures and lists. Nothing tests that the faces look right.

## Where the brief was silent

- You always have forty evenings. Life makes reunions dearer by raising their price, and by taking
  away your friends' free time.
- "Enough of those people" is more than half of the living ones, counting you. Friends don't retell
  jokes without you, so a joke whose other people have all died can't be told again.
- A joke pays a laugh for each friend there who knows it, times one more for each decade of its age,
  and double if it began on a trip. Told again in the same year, it pays one.
- A gathering has up to five guests, and goes ahead with those who accept. Strangers can only meet
  at an introduction. Anyone who has the time will see you alone, so no friendship is lost for good.
- An introduction always starts a joke, and so does a gathering that has none to retell. Otherwise
  the chance falls as old jokes pile up.
- Friends move, have children, get busy, retire, and from 67 may die. You're offered a job at 27, a
  child at 32, a promotion at 43 and a move at 67. You always reach ninety.
- The nth crease comes at 12n² laughs, up to forty creases. A life spent alone leaves a smooth face.
- Chance comes from the life's seed, so reloading changes nothing. There's no undo.

## The code

| In site/src | |
|-|-|
| rules/ | The game, with no vars or views. Start at life.stet |
| art/ | Faces, creases and the map's seating, as plain data |
| stories/ | What the jokes are about, one to a line |
| session.stet | The saved game, and what's open on the page |
| views/ | The screens, each with its styles and page tests |

The page uses Stet's look, data table, tabs, dialog, tooltips and icons. It leaves out avatar, since
friends have faces; toasts, since news should stay until it's read; extra/sortable, since traditions
take turns by themselves; extra/zoomable, since the map fits whole and becomes a list on a phone; and
extra/undo, since an evening is spent once.
