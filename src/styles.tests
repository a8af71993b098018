import ./helpers { expect_explained }

test "without styles, dashed lines are text and heavy ones are strokes" {
  expect_explained(:plain, `
    1  + - - - +   |<......|
       t t t t t   StttttttS
    2  : later :   |======>|
       t ttttt t   SSSSSSSAS
    3  + - - - +
       t t t t t
    `)
}

test "a heavy stroke has its own role, and all else keeps its own" {
  expect_explained(:styled, `
    1  +==+==>  x == y  ╔═╤━┓
       ChhJhhA  t tt t  ChJhC
    2  |  *=o   a=b     ║ │ ┃
       S  DhD   ttt     h S h
    `)
}

test "the messages of a sequence diagram have their styles" {
  expect_explained(:styled, `
    1  |---- query ------>|
       SSSSS ttttt SSSSSSAS
    2  |<- - - rows - - - |
       SAd d d tttt d d d S
    3  |<..... 200 OK ....|
       SAddddd ttt tt ddddS
    4  |<================>|
       SAhhhhhhhhhhhhhhhhAS
    `)
}

test "a table may have a heavy rule and a dashed wall" {
  expect_explained(:styled, `
    1  +======+======+
       ChhhhhhJhhhhhhC
    2  | type | size |
       S tttt S tttt S
    3  +------+------+
       JSSSSSSJSSSSSSJ
    4  |   options   |
       S   ttttttt   S
    5  :     ...     :
       d     ttt     d
    6  +-------------+
       CSSSSSSSSSSSSSC
    `)
}

test "an equals sign that's drawn only with plain strokes isn't called heavy" {
  expect_explained(:styled, `
    1    =     a   b
         S     t   t
    2   / \     \ /    A===B
        S S     S S    thhht
    3  a   b     =
       t   t     S
    `)
}

test "an equals sign is heavy unless plain curves take all of it" {
  expect_explained(:styled, `
    1  .=.  .==.  .=.   ━    ==>==
       CSC  ChhC  ChC   S    hhAhh
    2  | |  |  |  ┃ ┃  / \
       S S  S  S  h h  S S
    `)
}

test "no line is shown in a style that the picture doesn't give it" {
  expect_explained(:styled, `
    1   ━    ╌   \    .=.   .=.   .==.  .=.
        S    S   S    CSC   CSC   ChhC  ChC
    2  / \  / \   ┃   | |  (   )  |  |  ┃ ┃
       S S  S S   S   S S  C   C  S  S  h h
    3            /    '-'   '-'
                 S    CSC   CSC
    `)
}
