# A greenhouse.
house Helmi
color W #f7f7f2
color M #6a4528
color V #3f9b3a
color o orange
color g #bdf0e0 glass

| WWWWWW gggggg gggggg ......
| WMMMMW gV.V.g go...g gggggg
| WMMMMW g....g g....g WWWWWW
| WMMMMW g.V.Vg g...og gggggg
| WWWWWW gggggg gggggg ......
