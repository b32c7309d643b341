// The records of a life, under the map and the portrait.
import widgets/tabs
import ../game { Game }
import ./address_book { FriendTable }
import ./diary { Diary }
import ./joke_book { JokeTable }

table Book | title: Str {
  jokes    | "Joke book"
  friends  | "Address book"
  diary    | "Diary"
}

pub view Books(game: Game) {
  var book = Book.jokes

  <section class="note books">
    <tabs.Tabs
      id="books"
      aria-label="Books"
      items={Book.all}
      selected={@book}
      on.select={@book = value}
    >
      view label(tab) { {tab.title} }
    </tabs.Tabs>
    <tabs.Panel id="books" class="stack">
      match @book {
        :jokes => <JokeTable life={game.life}/>
        :friends => <FriendTable game={game}/>
        :diary => <Diary game={game}/>
      }
    </tabs.Panel>
  </section>
}
