The load-bearing lasagna | {a} made a lasagna so dense that it later held a door open.
Gerald | {a} named the spider in the bath, and now asks after his career.
“Technically a soup” | {a} defended the risotto with these words. They now cover most failures.
The good chair | {a} was told that it was fine to sit on. It had been fine until then.
The eleventh rule | {a} made up a rule in the middle of a card game, and still enforces it.
“Warm regards” | {a} ended a furious letter to the landlord this way, then said it to a parking meter.
The smoke alarm waltz | It went off in three-four time, so {a} asked you to dance.
The Duke of Margarine | {a} misread a label aloud, and was given the title for life.
The haunted toaster | It popped up, empty, the moment that {a} said there's no such thing as ghosts.
“Two minutes away” | {a} sent this message from what turned out to be the bath.
The spare screw | You and {a} built a bookcase with one screw left over. It's given back every birthday.
Smart casual | {a} asked what to wear, and came dressed to bury an admiral.
Emergency cheese | {a} produced it from a coat pocket, and has never said what the emergency was.
The cat's verdict | {a} sang one verse. The cat stood up, looked round at everyone, and left the house.
“It's pronounced quiche” | {a} had only ever seen it written down, and went in with great confidence.
The jigsaw's last piece | After four hours, it was found stuck to {a}'s elbow.
The neighbor's wave | {a} waved back for a whole minute at a man who was cleaning his window.
Upside-down cake | It wasn't meant to be, until {a} opened the box.
The committee | {a} can't choose a takeaway without one. There are minutes.
“As a pedestrian” | {a} began an opinion on opera this way. Now all opinions begin this way.
The plastic fern | {a} watered it for three years, and was proud of how well it was doing.
The charade | {a} spent nine minutes miming “Jaws.” The closest guess was “dentistry.”
The long sneeze | {a} was about to sneeze for most of an evening. Everyone is still waiting.
Salt for sugar | {a} finished the whole slice, weeping, rather than be rude.
The fitted sheet | {a} offered to show you how to fold one, and had to be helped out of it.
“Noted, Barbara” | {a} said this to the oven timer. Nobody knows a Barbara.
The mystery key | {a} has carried it for years, and tries it hopefully in every lock.
The power cut | {a} told a ghost story by candlelight, and was the only one frightened.
The decoy biscuits | {a} keeps bad ones in the tin to protect the good ones, and got them mixed up.
The pub quiz | {a} overruled the whole table on the capital of Australia.
The whisper | {a}'s discreet remark about the next table was answered by the next table.
Sourdough Kevin | {a} brought the starter along, since it doesn't like to be left.
The small horse | {a} admired a stranger's dog at length. It wasn't a dog.
“Structurally, yes” | {a}'s answer, when asked if the chicken was cooked.
The home haircut | {a} said “oops” very quietly, and then asked if you owned a hat.
The birthday that wasn't | {a} threw you a surprise party in the wrong month. You keep both now.
The umbrella | {a} borrowed it, lent it back to you, and asked you to be careful with it.
The interval | {a} left at the interval and reviewed the ending warmly.
The gravy boat | {a} launched it down the table with a short speech. It was lost with all hands.
The reading glasses | {a} searched the house for them while wearing two pairs.
The fox | It looked in at the window just as {a} said, “and I've never told a soul.”
“For the table” | {a} ordered three puddings for the table. The table didn't get any.
The push door | {a} pulled at it, announced that the place was shut, and went home.
The voicemail | {a} forgot to hang up, and left you eleven minutes of a pep talk to a pigeon.
The last potato | Everyone was too polite to take it. {a} mailed it to you the next week.
