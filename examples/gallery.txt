 .---------.      +--------------+       .------.
 | Browser |----->| load-balancer+----->( cache  )
 '----+----'      +------+-------+       '------'
      ^                  |
      |  read-only       v                  ^
      |           +------+-------+         / \    yes
      '-----------+ a-b  | --dry |------->< ? >--------.
                  +------+-------+         \ /         |
                  | -5   |and/or |          v          v
                  +------+-------+          |         .-.
                                            '------->| x |
 /-----------------\    ┌───────┬─────┐        no     '-'
 | outer           |    │ 日本  │ é-ü │
 |  +-----------+  |    ├───────┼─────┤     o--o--o---*  main
 |  | snake_case|  |◄───┤ C++   │ v2  │         \    /
 |  +-----------+  |    ╰───────┴─────╯          o--o    topic
 \-----------------/
                          __             +------+        root
     /\       _____      /  \__         /      /|        |-- src/
    /  \     |     |     \__/  \       +------+ |        |   `-- main.c
   /____\    |_____|     /  \__/       |      | +        `-- README
                         \__/          |      |/
       8       __    __                +------+       .---.
      / \   __|  |__|  |__                           /     \
     3   9                   |<---- 40 mm ---->|     \     /
                                                      '---'
 A well-known v, "quoted" text, and/or x^2 <= y... all stay as they are.
