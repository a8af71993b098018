test "each character has its code below it" {
  grid = Grid.parse("o-+-.\n  | v\n\n日 a-b")
  expect render(grid, Drawing.of(grid), Styles.off()) == """
    1  o-+-.
       DSJSC
    2    | v
         S A
    4  日 a-b
       tt ttt

    t text, S stroke, J junction, C curve, A arrowhead, D dot\n
    """
}

test "a tab is shown as spaces, and a carriage return not at all" {
  grid = Grid.parse("+------+\r\n| 日本 |\t--> x\r\n+------+\r\n")
  expect render(grid, Drawing.of(grid), Styles.off()) == """
    1  +------+
       CSSSSSSC
    2  | 日本 |        --> x
       S tttt S        SSA t
    3  +------+
       CSSSSSSC

    t text, S stroke, J junction, C curve, A arrowhead, D dot\n
    """
}
