“I do, yes, thanks” | {a} was asked the big question, and answered as if offered more peas.
The leaning cake | It lost a degree an hour, and {a} finally cut it from underneath.
Table eleven | {a} seated you all by the fire door. You still book under that name.
The ring bearer | {a} had trained the dog for months, but never near a buffet.
The bouquet | {a} threw it straight into the ceiling fan, so everyone got some.
“Just a few words” | {a}'s speech had an interval.
Uncle Somebody | He's in every photograph, and {a} has never found out whose he was.
The first dance | The band had the wrong list, and {a} waltzed gravely to a sea shanty.
The doves | {a} released two. They walked.
The price tag | {a} knelt at the front, and the whole room learned what the shoes had cost.
The confetti | {a} ordered it by weight, and misplaced a decimal point.
“Awfully wedded” | {a} had three tries at it, and the registrar accepted the second.
The getaway car | {a} left to cheers and tin cans, and came back on foot for a push.
The seven gravy ladles | {a} had put only one thing on the list that anyone could afford.
The marquee | {a} poked the bulge in its roof, to see if it was water.
The objection | It was only a hiccup, but {a} turned round and asked for the reasons.
