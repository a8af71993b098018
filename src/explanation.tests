import ./helpers { expect_explained }

test "each character has its code below it" {
  grid = Grid.parse("o-+-.\n  | v\n\n日 a-b")
  expect render(grid, Drawing.of(grid), Styles.off()) == """
    1  o-+-.
       DSJSC
    2    | v
         S A
    4  日 a-b
       tt ttt

    t text, S stroke, J junction, C curve, A arrowhead, D dot\n
    """
}

test "a tab is shown as spaces, and a carriage return not at all" {
  grid = Grid.parse("+------+\r\n| 日本 |\t--> x\r\n+------+\r\n")
  expect render(grid, Drawing.of(grid), Styles.off()) == """
    1  +------+
       CSSSSSSC
    2  | 日本 |        --> x
       S tttt S        SSA t
    3  +------+
       CSSSSSSC

    t text, S stroke, J junction, C curve, A arrowhead, D dot\n
    """
}

test "two arrows that merge have a head" {
  expect_explained(:plain, `
    1  +---+ +---+
       CSSSC CSSSC
    2  | a | | b |
       S t S S t S
    3  +---+ +---+
       CSSSC CSSSC
    4     \   /     A   B
          S   S     t   t
    5      \ /       \ /    \ /
           S S       S S    S S
    6       v         V      ▼
            A         A      A
    7    +-----+      C      |
         CSSSSSC      t      S
    8    | sum |
         S ttt S
    9    +-----+
         CSSSSSC
    `)
}

test "a v is a point on a diamond or a triangle, but not for lying in a box" {
  expect_explained(:plain, `
    1    ^    +-----+  +-------+    C
         C    CSSSSSC  CSSSSSSSC    t
    2   / \    \   /   | a   b |    ^
        S S    S   S   S t   t S    C
    3  < ? >    \ /    |  \ /  |   / \
       C t C    S S    S  S S  S   S S
    4   \ /      v     |   v   |  A   B
        S S      C     S   A   S  t   t
    5    v             |   c   |
         J             S   t   S
    6    |             +-------+
         S             CSSSSSSSC
    `)
}

test "a loop that has another arrow in it ends in an arrowhead" {
  expect_explained(:plain, `
     1      +---+
            CSSSC
     2      | s |
            S t S
     3      +---+
            CSSSC
     4      /   \
            S   S
     5     v     v
           A     A
     6  +---+   +---+
        CSSSC   CSSSC
     7  | a |   | b |
        S t S   S t S
     8  +---+   +---+
        CSSSC   CSSSC
     9      \   /
            S   S
    10       \ /
             S S
    11        v
              A
    `)
}

test "a heavy stroke has its own role, and all else keeps its own" {
  expect_explained(:styled, `
    1  +==+==>  x == y  ╔═╤━┓
       ChhJhhA  t tt t  ChJhC
    2  |  *=o   a=b     ║ │ ┃
       S  DhD   ttt     h S h
    `)
}

test "without styles, dashed lines are text and heavy ones are strokes" {
  expect_explained(:plain, `
    1  + - - - +   |<......|
       t t t t t   StttttttS
    2  : later :   |======>|
       t ttttt t   SSSSSSSAS
    3  + - - - +
       t t t t t
    `)
}

test "dashed box-drawing characters make a box and an arrow" {
  expect_explained(:styled, `
    1  ┏━━━━━━┓     ╭╌╌╌╌╌╮
       ChhhhhhC     CdddddC
    2  ┃ live ┠┄┄┄┄►╎ new ╎
       h tttt JddddAd ttt d
    3  ┗━━━━━━┛     ╰╌╌╌╌╌╯
       ChhhhhhC     CdddddC
    `)
  expect_explained(:styled, `
    1  ╌ ╍ ┄ ┅ ┈ ┉ ╎ ╏ ┆ ┇ ┊ ┋
       d d d d d d d d d d d d
    `)
}

test "four periods are a dashed line, and three are text" {
  expect_explained(:styled, `
    1  a...b  a....b  <...>  <....>  .. ..
       ttttt  tddddt  ttttt  AddddA  tt tt
    `)
}

test "the messages of a sequence diagram have their styles" {
  expect_explained(:styled, `
    1  |---- query ------>|
       SSSSS ttttt SSSSSSAS
    2  |<- - - rows - - - |
       SAd d d tttt d d d S
    3  |<..... 200 OK ....|
       SAddddd ttt tt ddddS
    4  |<================>|
       SAhhhhhhhhhhhhhhhhAS
    `)
}

test "a dashed box has corners, and arrows meet it" {
  expect_explained(:styled, `
    1       |
            S
    2       v
            A
    3  + - - - - - +    +----+
       C d d d d d C    CSSSSC
    4  :  planned  :- ->| db |
       d  ttttttt  dd dAS tt S
    5  + - - - - - +    +----+
       C d d d d d C    CSSSSC
    `)
}

test "a table may have a heavy rule and a dashed wall" {
  expect_explained(:styled, `
    1  +======+======+
       ChhhhhhJhhhhhhC
    2  | type | size |
       S tttt S tttt S
    3  +------+------+
       JSSSSSSJSSSSSSJ
    4  |   options   |
       S   ttttttt   S
    5  :     ...     :
       d     ttt     d
    6  +-------------+
       CSSSSSSSSSSSSSC
    `)
}

test "a lifeline hangs from a plain border" {
  expect_explained(:styled, `
    1  +---+      +---+
       CSSSC      CSSSC
    2  | a |      | b |
       S t S      S t S
    3  +---+      +---+
       CSSSC      CSSSC
    4    :          :
         d          d
    5    :  GET /   :
         d  ttt t   d
    6    :--------->:
         dSSSSSSSSSAd
    7    : < - - - -:
         d A d d d dd
    `)
}

test "punctuation stays text with styles" {
  expect_explained(:styled, `
    1  +------------+  Loading...  <...>
       CSSSSSSSSSSSSC  tttttttttt  ttttt
    2  | id   : int |  a - - b   x == y
       S tt   t ttt S  t t t t   t tt t
    3  | name : str |
       S tttt t ttt S
    4  | at 12:30   |  std::map  key:
       S tt ttttt   S  tttttttt  tttt
    5  +------+-----+
       CSSSSSSJSSSSSC
    6         |
              S
    7         :80
              ttt
    `)
}

test "a dashed box may have round corners, or none" {
  expect_explained(:styled, `
    1  .- - - -.   ---====- - - --->
       Cd d d dC   SSShhhhd d d SSSA
    2  : cache :
       d ttttt d
    3  '- - - -'   .........
       Cd d d dC   ddddddddd
    4      :       : spare :
           d       d ttttt d
    5      v       :.......:
           A       ddddddddd
    `)
}

test "a dashed line reaches a round corner that stands on a junction" {
  expect_explained(:styled, `
    1  / - - - \
       C d d d C
    2  |       + - - ->
       S       J d d dA
    3  \-------/
       CSSSSSSSC
    `)
}

test "an equals sign that's drawn only with plain strokes isn't called heavy" {
  expect_explained(:styled, `
    1    =     a   b
         S     t   t
    2   / \     \ /    A===B
        S S     S S    thhht
    3  a   b     =
       t   t     S
    `)
}

test "nor is any other line shown in a style that the picture doesn't give it" {
  expect_explained(:styled, `
    1   ━    ╌   \    .=.   .=.   .==.  .=.
        S    S   S    CSC   CSC   ChhC  ChC
    2  / \  / \   ┃   | |  (   )  |  |  ┃ ┃
       S S  S S   S   S S  C   C  S  S  h h
    3            /    '-'   '-'
                 S    CSC   CSC
    `)
}

test "a dashed line crosses a space to a slash that's drawn, and not to a label's" {
  expect_explained(:styled, `
    1  - - - / - - -    - - - /    GET / - - -
       d d d J d d d    d d d S    ttt t d d d
    2        +          - - - /    C++ - - -
             J          d d d S    ttt d d d
    3                   - - - |
                        d d d S
    `)
}

test "an equals sign is heavy unless plain curves take all of it" {
  expect_explained(:styled, `
    1  .=.  .==.  .=.   ━    ==>==
       CSC  ChhC  ChC   S    hhAhh
    2  | |  |  |  ┃ ┃  / \
       S S  S  S  h h  S S
    `)
}
