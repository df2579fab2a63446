import ./columns { Sheet }
import ./helpers { answered, one_of }
import ./verdicts { Choice }

fn shop() -> Columns { Columns(Sheet.of(["SKU", "Title", "Description", "Price"])) }

fn row_of(cells: [Text], category: Str = "Grocery") -> Row { Row { cells, category } }

fn shown(row: Row, columns: Columns, rules: Rules = Rules {}) -> List<Text> {
  texts_of(rewrite_row(row, columns, rules).cells).map(text => text.replace("\u{a0}", " "))
}

// Answers the first amount of the description.
fn answer(row: Row, columns: Columns, choice: Choice, rules: Rules = Rules {}) -> Rules {
  mark = rewrite_row(row, columns, rules).cells[columns.layout.description].marks[0]
  rules.after(mark.finding.key_for(choice), choice)
}

test "only the ticked cells are converted, and none bears on another" {
  row = row_of(["6 ft", "TV, max clearance", `55"`, " 5 lb"], category: "Electronics")
  expect shown(row, shop()) == ["6 ft", "TV, max clearance", "140 cm", " 5 lb"]
}

test "what's said of ounces reaches another row only if every cell is the same" {
  cells: List<Text> = ["H1", "Honey", "Size: 12 oz.", "5"]
  rules = answer(row_of(cells), shop(), :weight)
  expect shown(row_of(cells), shop(), rules: rules)[2] == "Size: 340 g."

  var other = cells
  other[each(0..4)].add(" ")
  expect shown(row_of(other), shop(), rules: rules) == other
  expect shown(row_of(["H1H", "oney", "Size: 12 oz.", "5"]), shop(), rules: rules)[2]
    == "Size: 12 oz."
}

test "in a simple sheet it reaches each copy of the description, and no row of another sheet" {
  simple = Columns(Sheet.of(["SKU", "Description"]))
  rules = each(
    answer(row_of(["H1", "Size: 12 oz."]), simple, :weight),
    answered("Size: 12 oz.", "Grocery", [:weight]),
  )
  expect shown(row_of(["H2", "Size: 12 oz."]), simple, rules: rules)[1] == "Size: 340 g."
  expect shown(row_of(["H1", "", "Size: 12 oz.", ""]), shop(), rules: rules)[2] == "Size: 12 oz."
}

test "any other answer reaches the prose of every row" {
  rules = answer(row_of(["A", "Oak", "A 6 ft bench", ""]), shop(), :keep)
  expect shown(row_of(["B", "A 6 ft bench", "6 ft", "9"]), shop(), rules: rules)
    == ["B", "A 6 ft bench", "1.83 m", "9"]
}

// README.md lists this among the limits.
test "a row is held if its result has been pasted back, and the ounces answered there" {
  row = row_of(["H1", "Jar, 4 in tall", "Size: 12 oz.", "5"])
  pasted = Row { ..row, cells: texts_of(rewrite_row(row, shop(), Rules {}).cells) }
  rules = answer(pasted, shop(), :weight)
  held = rewrite_row(row, shop(), rules).cells
  expect texts_of(held) == row.cells
  expect held.flat_map(cell => cell.marks.map(mark => mark.verdict))
    == [:held(:unsteady), :held(:ounces)]
  expect shown(row, shop(), rules: answer(row, shop(), :fluid, rules: rules))
    == ["H1", "Jar, 10.2 cm tall", "Size: 355 ml.", "5"]
}

const scraps: List<Text> = [
  "", "12 oz", "A 9 oz tin, 4 in tall", "28 in", `55"`, "500LB", "Holds 220 lb", "6-12 oz cans",
  `43" or 55", 30 lb`, "Top:\n9 ft\n2 ft",
]

const headings: List<Text> = [
  "Title", "Bullet", "Max Load", "Clearance", "Screen Size", "Model", "Size",
]

const choices: List<Choice> = [:weight, :fluid, :keep, :measurement, :count]

test "a second run changes no row, whatever is answered in the row or in its result" (
  cells: [(u8, u8); 3],
  answers: List<(u8, u8, Bool)>,
) {
  var sheet = Sheet.of(
    [Text("SKU"), Text("Description")].list() + cells.map(it => Text(one_of(headings, it.0)))
  )
  sheet.ticked = [2, 3, 4]
  columns = Columns(sheet)
  row = row_of(
    [Text("1 ft"), Text("A 12 oz jar")].list() + cells.map(it => Text(one_of(scraps, it.1)))
  )

  var rules = Rules {}
  for (pick, choice_at, is_in_result) in answers[..min(answers.size, 5)] {
    result = Row { ..row, cells: texts_of(rewrite_row(row, columns, rules).cells) }
    marks = rewrite_row(if is_in_result { result } else { row }, columns, rules).cells
      .flat_map(cell => copy cell.marks)
    if marks.is_empty() { continue }
    choice = choices[Int(choice_at) % choices.size]
    rules = rules.after(marks[Int(pick) % marks.size].finding.key_for(choice), choice)
  }

  once = Row { ..row, cells: texts_of(rewrite_row(row, columns, rules).cells) }
  expect texts_of(rewrite_row(once, columns, rules).cells) == once.cells
}
