# A lighthouse, with a lamp that carries a flag.
house Eino
color R #c0392b
color W white
color S #8d9199
color y gold
color g #ffe9a0 glass
color B #1c4fa0

| SSSSSS ...... ...... ...... ...... ...... ...... ...... ......
| SSSSSS .RRRR. .RRRR. .WWWW. .WWWW. .RRRR. .RRRR. .WWWW. .WWWW.
| SSSSSS .R..R. .R..R. .W..W. .W..W. .R..R. .R..R. .W..W. .WWWW.
| SSSSSS .R..R. .R..R. .W..W. .W..W. .R..R. .R..R. .W..W. .WWWW.
| SSSSSS .R.RR. .R.RR. .WWWW. .WWWW. .RRRR. .RRRR. .WWWW. .WWWW.
| SSSSSS ...... ...... ...... ...... ...... ...... ...... ......

part lamp
  move 2 2 9
  | yy gg RR
  | yy gg RR
  part flag
    move 0 0 3
    | S.. SBB SWW
  end
end
