{
  "seed":1,
  "friends":[
    {"person":"otto","age":29,"town":"larkfield","leisure":8,"fondness":83,"feelings":[["kofi","likes"],["mateo","likes"]],"burdens":{"children":0,"work":0},"evenings_given":5,"years_unseen":0,"is_gone":false},
    {"person":"kofi","age":27,"town":"larkfield","leisure":9,"fondness":89,"feelings":[["otto","likes"],["mateo","likes"]],"burdens":{"children":0,"work":0},"evenings_given":7,"years_unseen":0,"is_gone":false},
    {"person":"mateo","age":30,"town":"larkfield","leisure":10,"fondness":92,"feelings":[["otto","likes"],["kofi","likes"]],"burdens":{"children":0,"work":0},"evenings_given":10,"years_unseen":0,"is_gone":false},
    {"person":"jun","age":30,"town":"larkfield","leisure":12,"fondness":11,"feelings":[],"burdens":{"children":0,"work":0},"evenings_given":0,"years_unseen":8,"is_gone":false},
    {"person":"hugo","age":30,"town":"larkfield","leisure":12,"fondness":22,"feelings":[],"burdens":{"children":0,"work":0},"evenings_given":0,"years_unseen":3,"is_gone":false}
  ],
  "you":{"town":"larkfield","burdens":{"children":0,"work":0},"is_well_off":false},
  "calendar":{
    "this_year":[
      {
        "plan":{"occasion":"trip","invited":["kofi","mateo","jun"]},
        "guests":["kofi","mateo"],
        "evenings":8,
        "retold":[{"joke":2,"laughs":4},{"joke":0,"laughs":2},{"joke":1,"laughs":2},{"joke":3,"laughs":2},{"joke":4,"laughs":2},{"joke":5,"laughs":2},{"joke":6,"laughs":2},{"joke":7,"laughs":1}]
      },
      {
        "plan":{"occasion":"trip","invited":["otto","kofi","mateo","hugo"]},
        "guests":["otto","mateo"],
        "evenings":8,
        "retold":[{"joke":0,"laughs":1},{"joke":1,"laughs":1},{"joke":2,"laughs":1},{"joke":4,"laughs":1},{"joke":5,"laughs":1},{"joke":6,"laughs":1},{"joke":7,"laughs":1}]
      },
      {"plan":{"occasion":"visit","invited":["kofi","jun","hugo"]},"guests":["kofi"],"evenings":3,"retold":[{"joke":1,"laughs":1},{"joke":2,"laughs":1},{"joke":3,"laughs":1},{"joke":7,"laughs":1}]}
    ],
    "past":[
      {"gatherings":0,"evenings":0,"laughs":0},
      {"gatherings":2,"evenings":10,"laughs":6},
      {"gatherings":2,"evenings":13,"laughs":7},
      {"gatherings":3,"evenings":23,"laughs":14},
      {"gatherings":5,"evenings":28,"laughs":20},
      {"gatherings":4,"evenings":24,"laughs":26},
      {"gatherings":4,"evenings":20,"laughs":29},
      {"gatherings":5,"evenings":26,"laughs":34}
    ]
  },
  "book":{
    "jokes":[
      {"circle":["otto","kofi","mateo"],"occasion":"introduction","born":21,"last_told":28,"retellings":17,"laughs":30},
      {"circle":["kofi","mateo"],"occasion":"visit","born":21,"last_told":28,"retellings":26,"laughs":32},
      {"circle":["kofi","mateo"],"occasion":"trip","born":23,"last_told":28,"retellings":22,"laughs":35},
      {"circle":["kofi"],"occasion":"trip","born":24,"last_told":28,"retellings":13,"laughs":19},
      {"circle":["mateo"],"occasion":"trip","born":24,"last_told":28,"retellings":12,"laughs":18},
      {"circle":["mateo"],"occasion":"trip","born":25,"last_told":28,"retellings":8,"laughs":13},
      {"circle":["otto","kofi","mateo"],"occasion":"visit","born":26,"last_told":28,"retellings":6,"laughs":11},
      {"circle":["otto","kofi"],"occasion":"visit","born":27,"last_told":28,"retellings":4,"laughs":6}
    ]
  },
  "creases":[{"circle":["otto","kofi","mateo"],"age":22},{"circle":["kofi","mateo"],"age":25},{"circle":["mateo"],"age":27}],
  "traditions":[
    {"plan":{"occasion":"visit","invited":["otto","kofi","mateo"]},"last_kept":27},
    {"plan":{"occasion":"visit","invited":["kofi","mateo"]},"last_kept":27},
    {"plan":{"occasion":"trip","invited":["kofi","mateo"]},"last_kept":28},
    {"plan":{"occasion":"visit","invited":["otto","mateo"]},"last_kept":27},
    {"plan":{"occasion":"trip","invited":["otto","kofi"]},"last_kept":27},
    {"plan":{"occasion":"visit","invited":["otto","kofi"]},"last_kept":27}
  ],
  "chronicle":[{"age":22,"news":{"moves":["mateo","highcombe"]}},{"age":24,"news":{"moves":["mateo","larkfield"]}},{"age":25,"news":{"arrives":["hugo","at_work"]}}],
  "choices":[["city_job",false]]
}
