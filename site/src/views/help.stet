import widgets/dialog

pub view Help(on.close) {
  <dialog.Dialog aria-label="How to play" class="help" on.close={on.close()}>
    <h2 tabindex="-1" autofocus>"How to play"</h2>
    <p>"There's no way to lose. There are seventy years, and a portrait at the end of them."</p>
    <h3>"Evenings"</h3>
    <p>
      "You get forty a year, and they never carry over. Pick friends, and spend some on a visit, an "
      "introduction or a trip. Distance, small children and heavy work all add to the price."
    </p>
    <h3>"Friends"</h3>
    <p>
      "They come if they have the evenings and the wish to. Anyone with time will see you alone. "
      "Company takes some fondness, and a trip takes more. It matters who else you ask, too. "
      "Fondness grows when you meet, and fades a little every year."
    </p>
    <h3>"Jokes"</h3>
    <p>
      "A joke belongs to whoever was there. It's retold when more than half of the living people who "
      "know it are together, counting you, and that always means at least two."
    </p>
    <p>
      "It pays a laugh for each friend there who knows it, and as much again for every ten years of "
      "its age. A joke born on a trip pays double. One that's been told already this year gets a "
      "single laugh."
    </p>
    <h3>"Traditions"</h3>
    <p>
      "After a good evening, tick “Meet every year”. Traditions are kept for you as each year ends, "
      "the longest neglected first. “Drift on” lets up to five years pass that way."
    </p>
    <h3>"Invitations"</h3>
    <p>
      "A friend whose fondness is at least 40 asks you to their wedding, and when they turn 50, 60, "
      "70 and 80. You're asked to the funeral of anyone with whom you share a joke. An invitation "
      "lasts only its year, and “Drift on” stops for it."
    </p>
    <p>
      "Going costs 4 evenings, plus the journey, plus one each for your own small children and heavy "
      "work. The host picks the guests, who cost you nothing, and strangers meet there. You can't go "
      "once a living host has run out of time, so you're warned before a plan puts a day out of reach."
    </p>
    <p>
      "The day goes like a visit, and keeps a tradition of visiting just those who came. A wedding "
      "always starts a joke. A funeral never does, but the jokes that your friend knew pay double, "
      "unless they've been told already that year."
    </p>
    <p>
      "If you don't go, the host loses a quarter of their fondness as the year ends. For a funeral, "
      "everyone on its list does. Nobody loses that twice in a year."
    </p>
    <h3>"The eulogy"</h3>
    <p>
      "At a funeral you stand up and tell your friend's best joke: the one of theirs that has earned "
      "the most laughs, or the oldest in a tie. It doesn't need more than half of its people, but it "
      "does take one guest who knows it. Any that no guest knows are passed over, so there may be no "
      "eulogy."
    </p>
    <p>
      "In place of its ordinary pay, it gets a laugh for every friend who came, even if it's new to "
      "them. That's multiplied as usual for its age and for a trip, and then doubled, even if it's "
      "been told already that year. It takes no extra evenings, and the joke stays with its own circle."
    </p>
    <h3>"Your face"</h3>
    <p>
      "Age only turns your hair white. Every crease is laughter, and belongs to one circle of friends."
    </p>
    <footer><button class="primary" on.click={on.close()}>"Back to it"</button></footer>
  </dialog.Dialog>
}

pub view FirstSteps() {
  <section class="note">
    <h2>"Starting out"</h2>
    <ol>
      <li><b>"Make jokes early."</b>" They pay more with every decade."</li>
      <li>
        <b>"Introduce people."</b>" Seeing friends together costs less than seeing them apart."
      </li>
      <li>
        <b>"Start a tradition."</b>
        " Tick “Meet every year”, and it's kept for you while you drift on."
      </li>
    </ol>
  </section>
}
