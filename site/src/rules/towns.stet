import json { Json }

pub table Town | title: Str {
  larkfield    | "Larkfield"
  highcombe    | "Highcombe"
  saltby       | "Saltby"
  kingsbridge  | "Kingsbridge"
  port_lumen   | "Port Lumen"
}

pub Town is Json

pub const hometown = Town.larkfield
pub const overseas = Town.port_lumen

// The evenings that it takes to get from one town to another and back. The roads all meet in your
// hometown.
pub fn journey(from: Town, to: Town) -> Int {
  claim (result == 0) == (from == to)
  claim 0 <= result <= 5

  if from == to { return 0 }
  if from == overseas or to == overseas { return 5 }
  if from == hometown or to == hometown { 2 } else { 3 }
}

claim every from: Town {
  every to: Town { journey(from, to) == journey(to, from) }
}
