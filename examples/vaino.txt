# A sauna with a jetty.
house Väinö
color L #a9743f
color T #5d7f3a
color w #94d2f2 glass
color ~ #2a7fd0 glass

| LLLL~~~~ LLLL.... LLLL.... TTTT.... ........
| LLLLLLL~ L....... L....... TTTT.... .TT.....
| LLLL~~~~ L..L.... L..L.... TTTT.... .TT.....
| LLLL~~~~ LLLL.... LwwL.... TTTT.... ........
