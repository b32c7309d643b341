// The few choices in your own life that change what friendship costs.
import json { Json }
import ./bill { You }
import ./fate { childhood_years }
import ./friend { Friend }
import ./towns { Town }

pub table Crossroads | age: Int {
  city_job           | 27
  child              | 32
  promotion          | 43
  retirement         | 67
}

pub Crossroads is Json

pub const city = Town.kingsbridge
pub const city_job_years = 4
pub const promotion_years = 8

// Your age when your child is grown up, and becomes someone to invite.
pub const child_grown_at = Crossroads.child.age + 18

// The other town where the most fondness for you lives. If there's none, it's the seaside.
pub fn retirement_town(you: You, friends: [Friend]) -> Town {
  elsewhere = Town.all.filter(town => town != you.town)
  elsewhere.max_by(town => (fondness_in(town, friends), town == :saltby)) else :saltby
}

fn fondness_in(town: Town, friends: [Friend]) -> Int {
  friends.sum(friend => if friend.town == town and not friend.is_gone {
    friend.fondness
  } else {
    0
  })
}

pub fn say_yes(edit you: You, crossroads: Crossroads, friends: [Friend]) {
  match crossroads {
    :city_job => {
      you.town = city
      you.burdens.work = city_job_years
    }
    :child => you.burdens.children = childhood_years
    :promotion => {
      you.is_well_off = true
      you.burdens.work = promotion_years
    }
    :retirement => you.town = retirement_town(you, friends)
  }
}
