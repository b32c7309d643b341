// Everyone you have known, and how they get on.
import fields { Fields }
import extra/data_table { column }
import ../game { Game }
import ../rules/friend { Feeling, Friend }
import ../rules/life { Life }
import ../rules/people { Person }
import ../wording { names }
import ./cameo { Cameo }

data FriendRow is Fields {
  person: Person,
  town: Text,
  fondness: Int,
  jokes: Int,
  adores: Text,
  avoids: Text,
}

fn felt_for(friend: Friend, feeling: Feeling) -> Text {
  names(friend.feelings.keys().filter(other => friend.feelings.get(other) == feeling))
}

fn row_of(friend: Friend, life: Life) -> FriendRow {
  FriendRow {
    person: friend.person,
    town: if friend.is_gone { "Died at {friend.age}" } else { friend.town.title },
    fondness: friend.fondness,
    jokes: life.book.jokes.count(joke => joke.circle.has(friend.person)),
    adores: felt_for(friend, :adores),
    avoids: felt_for(friend, :avoids),
  }
}

pub view FriendTable(game: Game) {
  live columns = [
    column("person", "Friend"),
    column("town", "Lives in"),
    column("adores", "Adores", sortable: false),
    column("avoids", "Avoids", sortable: false),
    column("fondness", "Fondness", numeric: true),
    column("jokes", "Jokes", numeric: true),
  ]
  live rows = game.life.friends.map(friend => row_of(friend, game.life))
  live table = data_table.table(@rows, row => row.person.name, @columns, default_sort: "-fondness")

  <data_table.Table table={@table} label="Friends">
    view cell(row, field) {
      if field == "person" {
        <div class="entry">
          <Cameo game={game} person={row.person}/>
          <span>{row.person.first_name} " " <small>{row.person.quirk}</small></span>
        </div>
      } else {
        "{@table.cell_text(row, field)}"
      }
    }
  </data_table.Table>
}
