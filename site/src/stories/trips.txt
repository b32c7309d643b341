The goose | It took {a}'s sandwich, then the map, and then, in a sense, command.
The wrong ferry | {a} said that all ferries go to the same place, really. Norway was lovely.
“Sea view” | There was one, if {a} held your ankles.
The shortcut | {a} saved you ten minutes, over the course of two days.
The tent pole | {a} had packed one. Everyone slept in a kind of envelope.
The phrase book | {a} asked for the bill, and was congratulated on the engagement.
The Museum of String | It rained, it was open, and {a} had to be asked to leave at closing time.
The tide | {a} had read the timetable and chose the picnic spot. It was last year's timetable.
The false summit | {a} made a moving speech at the top. Then the mist lifted.
Room nine | {a} slept soundly in room six, and so did the couple who had booked it.
The pedal boat | {a} steered, the lifeguard rowed, and the swan pressed no charges.
“Light drizzle” | {a}'s word for the weather that took the car.
The other suitcase | {a} spent the week dressed as a retired dentist from Ghent, and it suited.
The local delicacy | {a} had thirds before the waiter explained that it was the candle.
The cow | It walked with you for six miles. {a} still sends it a card.
The night train | {a} got off for one minute to buy peanuts, in pajamas.
The group photograph | {a} set the timer and ran. You have fourteen pictures of {a} running.
The guided tour | {a} answered one question, and was followed by forty people all afternoon.
The roundabout | {a} went round eleven times, rather than admit anything.
The hot spring | {a} called it healing and stayed in for an hour. It was the laundry's outflow.
The souvenir | {a} haggled for an hour, and got the price up.
The folk dance | {a} only stood up to find the toilets, and came second.
The hammock | {a} got in at noon, and was got out at three.
The whale | Everyone saw it but {a}, who was reading aloud from a leaflet about whales.
The thermos | {a} carried it up a mountain, and it turned out to be the gravy.
The maze | {a} had a system. A child was sent in.
The echo | {a} shouted hello across the valley, and the valley said, “Do you mind?”
The village fete | {a} was mistaken for the judge, and the marrow growers haven't forgotten.
The left luggage | {a} hid the ticket somewhere safe, which was inside the luggage.
The sunrise | {a} got everyone up at four and sat you down facing west.
