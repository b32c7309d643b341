{
  "seed":1,
  "friends":[
    {"person":"hugo","age":78,"town":"saltby","leisure":8,"fondness":80,"feelings":[],"burdens":{"children":0,"work":0},"evenings_given":0,"years_unseen":0,"is_gone":true},
    {"person":"esme","age":78,"town":"larkfield","leisure":8,"fondness":80,"feelings":[],"burdens":{"children":0,"work":0},"evenings_given":0,"years_unseen":0,"is_gone":true},
    {"person":"ada","age":78,"town":"larkfield","leisure":8,"fondness":66,"feelings":[["dev","adores"]],"burdens":{"children":0,"work":0},"evenings_given":2,"years_unseen":0,"is_gone":false},
    {"person":"dev","age":78,"town":"larkfield","leisure":8,"fondness":66,"feelings":[["ada","adores"]],"burdens":{"children":0,"work":0},"evenings_given":2,"years_unseen":0,"is_gone":false}
  ],
  "you":{"town":"larkfield","burdens":{"children":0,"work":0},"is_well_off":false},
  "calendar":{"this_year":[{"plan":{"occasion":"funeral","invited":["ada","dev"],"host":{"person":"hugo","age":78,"town":"saltby"}},"guests":["ada","dev"],"evenings":6,"retold":[{"joke":0,"laughs":24},{"joke":1,"laughs":4}]}],"past":[{"gatherings":0,"evenings":0,"laughs":90},{"gatherings":0,"evenings":0,"laughs":30},{"gatherings":0,"evenings":0,"laughs":0},{"gatherings":0,"evenings":0,"laughs":0},{"gatherings":0,"evenings":0,"laughs":0},{"gatherings":0,"evenings":0,"laughs":0},{"gatherings":0,"evenings":0,"laughs":0},{"gatherings":0,"evenings":0,"laughs":0},{"gatherings":0,"evenings":0,"laughs":0},{"gatherings":0,"evenings":0,"laughs":0},{"gatherings":0,"evenings":0,"laughs":0},{"gatherings":0,"evenings":0,"laughs":0},{"gatherings":0,"evenings":0,"laughs":0},{"gatherings":0,"evenings":0,"laughs":0},{"gatherings":0,"evenings":0,"laughs":0},{"gatherings":0,"evenings":0,"laughs":0},{"gatherings":0,"evenings":0,"laughs":0},{"gatherings":0,"evenings":0,"laughs":0},{"gatherings":0,"evenings":0,"laughs":0},{"gatherings":0,"evenings":0,"laughs":0},{"gatherings":0,"evenings":0,"laughs":0},{"gatherings":0,"evenings":0,"laughs":0},{"gatherings":0,"evenings":0,"laughs":0},{"gatherings":0,"evenings":0,"laughs":0},{"gatherings":0,"evenings":0,"laughs":0},{"gatherings":0,"evenings":0,"laughs":0},{"gatherings":0,"evenings":0,"laughs":0},{"gatherings":0,"evenings":0,"laughs":0},{"gatherings":0,"evenings":0,"laughs":0},{"gatherings":0,"evenings":0,"laughs":0},{"gatherings":0,"evenings":0,"laughs":0},{"gatherings":0,"evenings":0,"laughs":0},{"gatherings":0,"evenings":0,"laughs":0},{"gatherings":0,"evenings":0,"laughs":0},{"gatherings":0,"evenings":0,"laughs":0},{"gatherings":0,"evenings":0,"laughs":0},{"gatherings":0,"evenings":0,"laughs":0},{"gatherings":0,"evenings":0,"laughs":0},{"gatherings":0,"evenings":0,"laughs":0},{"gatherings":0,"evenings":0,"laughs":0},{"gatherings":0,"evenings":0,"laughs":0},{"gatherings":0,"evenings":0,"laughs":0},{"gatherings":0,"evenings":0,"laughs":0},{"gatherings":0,"evenings":0,"laughs":0},{"gatherings":0,"evenings":0,"laughs":0},{"gatherings":0,"evenings":0,"laughs":0},{"gatherings":0,"evenings":0,"laughs":0},{"gatherings":0,"evenings":0,"laughs":0},{"gatherings":0,"evenings":0,"laughs":0},{"gatherings":0,"evenings":0,"laughs":0},{"gatherings":0,"evenings":0,"laughs":0},{"gatherings":0,"evenings":0,"laughs":0},{"gatherings":0,"evenings":0,"laughs":0},{"gatherings":0,"evenings":0,"laughs":0},{"gatherings":0,"evenings":0,"laughs":0},{"gatherings":0,"evenings":0,"laughs":0},{"gatherings":0,"evenings":0,"laughs":0},{"gatherings":0,"evenings":0,"laughs":0}]},
  "book":{"jokes":[{"circle":["hugo","ada"],"occasion":"trip","born":25,"last_told":78,"retellings":1,"laughs":114},{"circle":["esme","dev"],"occasion":"visit","born":40,"last_told":78,"retellings":1,"laughs":34}]},
  "creases":[{"circle":["hugo","ada"],"age":78},{"circle":["hugo","ada"],"age":78},{"circle":["esme","dev"],"age":78}],
  "traditions":[],
  "chronicle":[{"age":78,"news":{"dies":"hugo"}},{"age":78,"news":{"dies":"esme"}}],
  "choices":[],
  "invitations":[
    {"age":78,"occasion":"funeral","host":{"person":"hugo","age":78,"town":"saltby"},"listed":["ada","dev"],"attendance":{"guests":["ada","dev"],"jokes_before":2,"started_a_joke":false}},
    {"age":78,"occasion":"funeral","host":{"person":"esme","age":78,"town":"larkfield"},"listed":["ada","dev"]}
  ]
}
