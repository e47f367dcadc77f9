{
  "terrain": [
    "........#...............",
    "........#....%%%........",
    "........#...%%%%%...##..",
    "...###......%%%%....#...",
    "...#.........%%.....#...",
    "...#................#...",
    "......~~~......####.....",
    ".....~~~~~..............",
    ".>.##~~~~~~.............",
    "...##.~~~~~~~....%%%....",
    "........~~~~~~..%%%%%...",
    "..%%%.....~~~~~..%%%....",
    ".%%%%%..#...~~~.......^.",
    "..%%%..#.....~~....###..",
    "......#......~~.........",
    ".....#........~~..#.....",
    "..............~~..#.....",
    "...####.....>.~~..#.....",
    "...............~~......."
  ],
  "starts": [
    {"team":"red","x":2,"y":1},
    {"team":"blue","x":21,"y":16}
  ],
  "prizes": [
    {"name":"A","x":17,"y":4},
    {"name":"B","x":6,"y":5},
    {"name":"C","x":9,"y":14}
  ],
  "characters": [
    {"name":"Soldier","ground":10,"mud":20,"water":30},
    {"name":"Scout","ground":6,"mud":24,"water":18},
    {"name":"Tank","ground":15,"mud":18,"water":null},
    {"name":"Diver","ground":12,"mud":20,"water":5}
  ],
  "arrival_times": [
    {"character":"Soldier","prize":"A","red":170,"blue":122},
    {"character":"Soldier","prize":"B","red":68,"blue":194},
    {"character":"Soldier","prize":"C","red":168,"blue":156},
    {"character":"Scout","prize":"A","red":105,"blue":81},
    {"character":"Scout","prize":"B","red":42,"blue":123},
    {"character":"Scout","prize":"C","red":108,"blue":96},
    {"character":"Tank","prize":"A","red":249,"blue":177},
    {"character":"Tank","prize":"B","red":102,"blue":291},
    {"character":"Tank","prize":"C","red":273,"blue":537},
    {"character":"Diver","prize":"A","red":205,"blue":145},
    {"character":"Diver","prize":"B","red":82,"blue":152},
    {"character":"Diver","prize":"C","red":158,"blue":137}
  ]
}
