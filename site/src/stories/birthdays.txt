The surprise | You hid for an hour in the dark. So did {a}, who thought it was for someone else.
The candle incident | {a} insisted on one for every year. The firefighters stayed for cake.
“Thirty-nine, plus tax” | {a} gave this as an age, and has been adjusting the rate ever since.
The backward balloons | The two numbers swapped places, and {a} was offered the children's menu.
The slideshow | {a} wept at every baby picture before learning that they came with the projector.
“Happy Birthday, No Nuts” | {a} had ordered the cake by phone, and the baker wrote it all down.
The high note | {a} began the song too high, and everyone could see what was coming.
The cartwheel | {a} announced that it was still possible. The first half was.
The returning vase | {a} unwrapped it with joy, having given it away ten years before.
The piñata | {a} fought it for twenty minutes. It was the lampshade.
The wish | {a} took so long over it that the icing is now mostly wax.
“An early night” | {a} promised one, and was last seen leading a conga toward the bus depot.
The singing card | {a} couldn't make it stop. It's still going, faintly, in the shed.
The vintage | {a} had saved the bottle for decades. It was excellent on the salad.
The words of wisdom | Asked what life had taught, {a} thought hard and said, “Soak the pan.”
The birthday nap | {a} went up for a cardigan, and hears that it was a wonderful party.
