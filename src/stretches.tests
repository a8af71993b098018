import ./grid { Grid }
import ./outline { paths_of }

fn styled_paths_of(rows: [Str]) -> List<Text> {
  (drawn, looks) = styles.draw(Grid.parse(rows.join("\n")))
  strokes.join(drawn.mesh)
    .flat_map(stroke => of(drawn, looks, stroke))
    .map(stretch => "{stretch.style.name} {stretch.path_data}")
}

test "two styles that meet end to end change at the edge between their cells" {
  expect styled_paths_of([each("--==--", "──═━──")])
    == ["plain M0,10 L20,10", "heavy M20,10 L40,10", "plain M40,10 L60,10"]
  expect styled_paths_of(["─╼━"]) == ["plain M0,10 L15,10", "heavy M15,10 L30,10"]
  expect styled_paths_of(["──╸"]) == ["plain M0,10 L20,10", "heavy M20,10 L25,10"]
}

test "a line keeps its style up to the center of what it runs into" {
  expect styled_paths_of([each("==+--", "==*--", "══┿──", "━━┬──")])[..2]
    == ["heavy M0,10 L25,10", "plain M25,10 L50,10"]
  expect styled_paths_of(["==|=="]) == ["heavy M0,10 L50,10", "plain M25,20 L25,0"]
  expect styled_paths_of(["---", " ┃"]) == ["plain M0,10 L30,10", "heavy M15,10 L15,40"]
}

test "a box that has one style is one closed path" {
  for box in [["╔══╗", "║  ║", "╚══╝"][..], ["┏┓", "┗┛"], [" .=.", "┃   ┃", " '='"]] {
    expect styled_paths_of(box) == ["heavy {paths_of(box)[0]}"]
  }
}

test "a loop is only cut where its style changes" {
  expect styled_paths_of(["+--+", "|  |", "+==+"]) == [
    "heavy M31,50 L9,50",
    "plain M9,50 A4,4 0 0 1 5,46 L5,14 A4,4 0 0 1 9,10 L31,10 A4,4 0 0 1 35,14 L35,46 A4,4 0 0 1 31,50",
  ]
}

test "a heavy arrow is plain for its last step, unless its line goes on" {
  expect styled_paths_of(["===>"]) == ["heavy M0,10 L35,10"]
  expect styled_paths_of(["===>|"])[..2] == ["heavy M0,10 L40,10", "plain M40,10 L45,10"]
  expect styled_paths_of([" ┃", " v", "---"])[..2] == ["heavy M15,0 L15,40", "plain M15,40 L15,50"]
  expect styled_paths_of(["   ┃", "---v---"])[..2] == ["heavy M35,0 L35,20", "plain M35,20 L35,30"]
  expect styled_paths_of(["==>--"]) == ["heavy M0,10 L25,10", "plain M25,10 L50,10"]
  expect styled_paths_of(["-->=="]) == ["plain M0,10 L30,10", "heavy M30,10 L50,10"]
  expect styled_paths_of(["==>=="]) == ["heavy M0,10 L50,10"]
}

test "a dashed arrow is dashed as far as its tip" {
  expect styled_paths_of(["....>|"])[0] == "dashed M0,10 L55,10"
  expect styled_paths_of(["....>...."]) == ["dashed M0,10 L90,10"]
}

test "a curve between a dashed line and another is dashed" {
  expect styled_paths_of(["╌╌╮", each("  │", "  ┃")])[0] == "dashed M0,10 L15,10 A10,10 0 0 1 25,20"
}

test "a stretch is measured along its curves" {
  (source, length) = each(("╌╌╮\n  ╎", "50.71"), ("╌╌.\n   \\", "56.47"))
  (drawn, looks) = styles.draw(Grid.parse(source))
  [stroke] = strokes.join(drawn.mesh) else panic("it's one stroke")
  expect of(drawn, looks, stroke).sum(stretch => stretch.length).to_fixed(2) == length
}

test "a dashed line is one segment, gaps and all" {
  expect styled_paths_of(["- - -"]) == ["dashed M0,10 L50,10"]
  expect styled_paths_of(["- - -|- - -"])[0] == "dashed M0,10 L110,10"
  expect styled_paths_of(["---====- - - --->"]) == [
    "plain M0,10 L30,10",
    "heavy M30,10 L70,10",
    "dashed M70,10 L130,10",
    "plain M130,10 L165,10",
  ]
}

test "a line that points at a gap meets the dashed line there" {
  expect styled_paths_of(["- - -", " |"]) == ["dashed M0,10 L50,10", "plain M15,10 L15,40"]
}

test "a dashed box is one closed path, where the solid one would be" {
  expect styled_paths_of(["+ - - - +", ":       :", "+ - - - +"])
    == ["dashed {paths_of(["+-------+", "|       |", "+-------+"])[0]}"]
}
