# A red cottage. The roof is drawn as a gable seen from above, and then stood up.
house Aino
color R #b5342a
color W #f4f1e8
color D #6b4226
color K #4a4f58
color w #8fd0f5 glass

| WRRRRRRW WRRRRRRW WRRRRRRW
| R......R w......w R......R
| R......R w......w R......R
| WRRRRDRW WRwwRDRW WRRRRRRW

part roof
  turn x 90
  mirror z
  turn z 90
  move 0 -1 3
  | ..KK.. ..KK.. ..KK.. ..KK.. ..KK.. ..KK.. ..KK.. ..KK..
  | .KRRK. .K..K. .K..K. .K..K. .K..K. .K..K. .K..K. .KRRK.
  | KRRRRK K....K K....K K....K K....K K....K K....K KRRRRK
end

part chimney
  move 2 1 6
  | W W
end
