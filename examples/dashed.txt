 +--------+          +--------+      + - - - - - +
 | client |          | server |- - ->:  planned  :
 +--------+          +--------+      + - - - - - +
     :                   :                 :
     :----- GET / ------>:                 v
     :                   :             .- - - -.
     :<- - - 200 OK - - -:             : cache :
     :                   :             '- - - -'
     :<..... event ......:
     :                   :      ╭╌╌╌╌╌╌╌╮    ..........
                                ╎ draft ├┄┄┄►: id: 7  :
 Loading... and a - - b stay.   ╰╌╌╌╌╌╌╌╯    '........'
