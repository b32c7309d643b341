// Every running joke, in a table that can be searched and sorted.
import fields { Fields }
import extra/data_table { column }
import ../rules/jokes { Joke }
import ../rules/life { Life }
import ../rules/people { Person }
import ../stories { story_of }
import ../wording { names }

data JokeRow is Fields {
  title: Text,
  story: Text,
  // Everyone who was there, so that a search finds the dead too.
  circle: Text,
  needs: Text,
  born: Int,
  last_told: Int,
  laughs: Int,
}

// Who has to be with you for the joke to be retold.
fn needs(joke: Joke, departed: [Person]) -> Text {
  living = joke.circle.filter(person => not departed.has(person))
  needed = joke.friends_needed(departed)
  if living.is_empty() { return "Only you know it now" }
  if needed == 1 { return names(living, conjunction: "or") }
  "Any {needed} of {names(living)}"
}

fn rows_of(life: Life) -> List<JokeRow> {
  List.filled_by(life.book.jokes.size, i => {
    (joke, story) = (life.book.jokes[i], story_of(life, i))
    JokeRow {
      title: story.title,
      story: story.text,
      circle: names(joke.circle),
      needs: needs(joke, life.departed()),
      born: joke.born,
      last_told: joke.last_told,
      laughs: joke.laughs,
    }
  })
}

pub view JokeTable(life: Life) {
  live columns = [
    column("title", "Joke", also_shows: ["story", "circle"]),
    column("needs", "Who it takes"),
    column("born", "Began at", numeric: true),
    column("last_told", "Last told", numeric: true),
    column("laughs", "Laughs", numeric: true),
  ]
  live table = data_table.table(rows_of(life), row => row.title, @columns, default_sort: "-laughs")

  if life.book.jokes.is_empty() {
    <p class="empty">"No jokes yet. Spend an evening with anyone, and there will be."</p>
    return
  }

  <data_table.Search table={@table} label="Find a joke or a friend"/>
  <data_table.Table table={@table} label="Jokes">
    view cell(row, field) {
      if field == "title" {
        <div class="joke"><i>{row.title}</i> " " <small>{row.story}</small></div>
      } else {
        "{@table.cell_text(row, field)}"
      }
    }
  </data_table.Table>
  <data_table.Footer table={@table}/>
}
