house Eino
  at 0 0 0

house Väinö
  turn z 90
  mirror x
  at 11 0 0
