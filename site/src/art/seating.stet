// Where towns and people go on the map. Everyone gets a cell of a honeycomb, so nobody overlaps.
import ../rules/friend { Friend }
import ../rules/people { Person }
import ../rules/towns { Town }

pub const map_width = 760
pub const map_height = 620

pub data Point { x: Int, y: Int }

fn cell(column: Int, row: Int) -> Point {
  Point { x: 58 + column * 92 + row % 2 * 46, y: 54 + row * 100 }
}

pub table site_of(town: Town) -> Point {
  :highcombe   => cell(0, 1)
  :larkfield   => cell(3, 2)
  :port_lumen  => cell(6, 1)
  :saltby      => cell(1, 4)
  :kingsbridge => cell(5, 4)
}

fn cells_without_towns() -> List<Point> {
  var cells = List<Point>()
  for row in 0..6 {
    for column in 0..8 - row % 2 { cells.push(cell(column, row)) }
  }

  cells.filter(point => not Town.all.any(town => site_of(town) == point))
}

fn distance_squared(a: Point, b: Point) -> Int { (a.x - b.x).pow(2) + (a.y - b.y).pow(2) }

// Lower is better. Of equally near cells, the one farthest from the other towns is the clearest.
fn seat_rank(point: Point, town: Town) -> (Int, Int) {
  from_all = Town.all.sum(other => distance_squared(point, site_of(other)))
  (distance_squared(point, site_of(town)) / 8000, -from_all)
}

// Seats each friend near their town. The towns take turns, so a crowded one can't push out
// another's only resident.
pub fn seats_for(friends: [Friend]) -> Map<Person, Point> {
  var free = cells_without_towns(), seats = Map<Person, Point>()
  for turn in 0..friends.size {
    for town, residents in friends.group_by(friend => friend.town) {
      resident = residents.get(turn) else continue
      nearest = free.find_min_by(point => seat_rank(point, town)) else continue
      seats[resident.person] = free.remove(nearest)
    }
  }

  seats
}

test "a crowded town gives everyone a seat of their own, and leaves its neighbor the nearest" {
  var friends = Person.all[..14].map(person => Friend(person, 30, :larkfield, 8, 50))
  friends.push(Friend(:wen, 30, :highcombe, 8, 50))
  seats = seats_for(friends)
  expect Set.of(seats.values()).size == 15
  expect seats.get(:wen) == cell(0, 0)
}
