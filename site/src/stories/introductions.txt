The handshake hug | {a} went for one and {b} for the other. They still greet each other that way.
“Colin” | {a} misheard {b}'s name, and {b} was too polite to say so until dessert.
The same sweater | {a} and {b} arrived in it. Neither would take it off.
The lighthouse keeper | {a} somehow got the idea that {b} was one, and had so many questions.
The coat swap | {a} went home in {b}'s coat, and ran the errands on the list in its pocket.
The olive | {a} speared at it, and it landed in {b}'s drink. {b} said, “How did you know?”
“After you” | {a} and {b} were so polite at the door that the restaurant closed.
The great scone schism | Jam first, said {a}. {b} put down the knife and asked for that to be repeated.
The mutual enemy | {a} and {b} found that they'd been wronged by the same driving examiner.
The bill | {a} and {b} fought so hard to pay it that each now has half, framed.
The briefing | You told {a} not to mention owls. You had meant to tell {b}, who lasted a minute.
The toast | {a} rose, tapped a glass, broke it, and said “to {b}” as if that explained things.
The wobbly table | {a} and {b} spent the evening under it with beer mats, and came up friends.
The duet | {a} and {b} both knew the song. They were different songs.
The review | {a} was very funny about a terrible play. {b} had been the tree.
The long goodbye | {a} and {b} said a warm farewell, and then walked the same way for two miles.
The twin | {a} was sure of having met {b} before. {b} invented a twin, who has since married.
The raffle ham | {a} and {b} won it jointly, ten minutes after meeting. Custody was complicated.
The stuck zipper | {b} met {a} as a voice from inside a raincoat.
“And you must be Tuesday” | {a} had the right note in the wrong column of the diary. {b} answers to it.
The bow | {a} dropped a fork just as {b} came in. {b} bowed back.
The two trifles | {a} and {b} each brought one. There was a vote, and it's still disputed.
The wrong table | {a} had a lovely half hour with a stranger, while {b} watched from across the room.
The name tags | {a} made them for the occasion. {b}'s said “Other.”
