import ./helpers { metric, metric_under, rewrite_under }
import ./rewriting { Rules }

fn ticked(headings: [Text]) -> List<Text> {
  Columns(Sheet.of(headings)).ticked().map(at => copy headings[at])
}

test "prose starts ticked, in any capitals and with underscores for spaces" {
  prose = each(
    "Title",
    "NAME",
    "Product Title",
    "item_name",
    " Item Title",
    "Short description",
    "Bullet 1",
    "bullet_point3",
    "KEY FEATURES",
  )
  expect ticked(["SKU", prose, "Body (HTML)"]) == [prose, "Body (HTML)"]
}

test "nothing else does" {
  other = each("Tags", "Brand Name", "Model Name", "SEO Title", "Titles", "Product", "")
  expect ticked(["SKU", other, "product_description"]) == ["product_description"]
}

test "the description is always ticked, and the category and a reference that's no title never are" {
  var sheet = Sheet.of(["SKU", "Category", "Title", "Description", "Tags"])
  for column in 0..5 { sheet.set_ticked(column, true) }
  expect Columns(sheet).ticked() == [2, 3, 4]
  for column in 0..5 { sheet.set_ticked(column, false) }
  expect Columns(sheet).ticked() == [3]
  expect [0, 1, 2, 3, 4].filter(it => Columns(sheet).is_optional(it)) == [2, 4]
  expect Columns(Sheet.of([each("Title", "product_name"), "Description"])).is_optional(0)
}

test "a sheet is simple if it has only a description, a category and an unticked reference" {
  expect Columns(plain_sheet).is_simple and Columns(Sheet.of(["Description", "Type"])).is_simple
  expect not Columns(Sheet.of(["SKU", "Description", "Price"])).is_simple
  var titled = Sheet.of(["Category", "Title", "Description"])
  expect not Columns(titled).is_simple
  titled.set_ticked(1, false)
  expect Columns(titled).is_simple
}

test "prose is read as a description is" {
  heading = each(
    "Title",
    "Bullet 2",
    "Bullet #1",
    "Feature #",
    "Description (Display)",
    "Description (required, max 2000)",
    "Model Description",
    "Screen Features",
  )
  cell = each("28 in", `55"`, "500LB", "2-28 in")
  expect metric_under(heading, cell, "Electronics") == metric(cell, category: "Electronics")
}

test "but a heading of prose that names a limit, a model or a trade size is still heeded" {
  expect metric_under(each("Feature: Clearance", "Clearance description"), "28 in", "Electronics")
    == "71.2 cm"
  expect metric_under("Feature: Model", "500LB", "Electronics") == "500LB"
  expect metric_under("feature_screen_size", `55"`, "Electronics") == `55"`
}

test "an answer reaches every prose column, or else stays under its heading" {
  // Headings with the same number share their answers.
  headings = [
    ("Title", 0), ("Bullet 1", 0), ("Feature: Load", 0), ("Depth", 1), (" DEPTH", 1),
    ("Depth 2", 2), ("Width", 3), ("", 4),
  ]
  ((asked, group), (other, other_group)) = (each(headings), each(headings))
  finding = rewrite_under(asked, "28 in", "Electronics").marks[0].finding
  rules = Rules {}.after(finding.key_for(:keep), :keep)
  expect metric_under(other, "28 in", "Electronics", rules: rules)
    == if group == other_group { "28 in" } else { "71 cm" }
  expect metric("28 in", category: "Electronics", rules: rules)
    == if group == 0 { "28 in" } else { "71 cm" }
}

test "a ticked cell that's too long is found, and one that isn't ticked has no limit" {
  (longest, columns) = ("é".repeat(20_000), Columns(Sheet.of(["Title", "Description", "Notes"])))
  expect columns.find_too_long([longest, longest, "{longest}s"]) is none
  expect columns.find_too_long(["", "{longest}s", ""]) == 1
  expect columns.find_too_long(["{longest}s", "", ""]) == 0
}

test "of several descriptions, a plain one is the description or else the first, and all start ticked" {
  (first, second, description) = each(
    ("Short Description", "Long Description", 1),
    ("Short Description", "Product Description", 2),
    ("LongDescription", "Body (HTML)", 2),
    ("Meta Description", "Text", 2),
  )
  columns = Columns(Sheet.of(["SKU", first, second]))
  expect columns.layout.description == description and columns.ticked() == [1, 2]
}
