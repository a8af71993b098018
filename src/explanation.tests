test "each character has its code below it" {
  grid = Grid.parse("o-+-.\n  | v\n\n日 a-b")
  expect render(grid, Drawing.of(grid)) == """
    1  o-+-.
       DSJSC
    2    | v
         S A
    4  日 a-b
       tt ttt

    t text, S stroke, J junction, C curve, A arrowhead, D dot\n
    """
}
