import ./columns { Columns }
import ./helpers { one_of }

// Each row's reference, category and description.
fn read(text: Str, split: Split = :lines, category: Str = "") -> List<Text> {
  listings_in(read_sheet(text, split, category))
    .map(it => "{it.reference}/{it.category}/{it.description}")
}

fn listings_in(paste: Paste) -> List<Listing> {
  paste.rows.map(row => listing_in(row, Columns(paste.sheet).layout))
}

// The header, and then the rows.
fn table_of(text: Str) -> List<List<Text>> {
  paste = read_sheet(text, :lines, "")
  [paste.sheet.headings].list() + paste.rows
}

fn finished_from(rows: [List<Text>]) -> List<Finished> {
  rows.map(cells => Finished { cells, open_questions: 1 })
}

test "plain text has a description on each line, or in each paragraph" {
  text = "Max load:\n50 lb\n\n\nA pan, 12\" wide\n"
  expect read(text) == ["//Max load:", "//50 lb", "//A pan, 12\" wide"]
  expect read(text, split: :paragraphs, category: " Home ")
    == ["/Home/Max load:\n50 lb", "/Home/A pan, 12\" wide"]
  expect read(each("", " \n\n", "\t")) == []
}

test "a bar marks off a category only if every description has one" {
  expect read("Tools | A saw | 7 lb\nToys|A ball") == ["/Tools/A saw | 7 lb", "/Toys/A ball"]
  expect read("A saw | 7 lb\nA ball") == ["//A saw | 7 lb", "//A ball"]
}

test "cells from a spreadsheet need no header" {
  expect read(each("Tools\tA 7\" saw blade", "A 7\" saw blade\tTools"))
    == ["/Tools/A 7\" saw blade"]
  expect read("S-1\tTools\tA long saw\nS-2\t\tA ball\nA lone line", category: "Toys")
    == ["S-1/Tools/A long saw", "S-2/Toys/A ball", "/Toys/A lone line"]
  expect read("Signs\t\"Route 66\" sign, 12\"\nToys\tA ball")
    == ["/Signs/\"Route 66\" sign, 12\"", "/Toys/A ball"]
}

test "a header names the columns, and every one is kept" {
  text = each(
    "Price,Product Description,Title,SKU,Category\n9,\"A saw, 7\"\"\",Saw,S-1,Tools",
    "Price;Description;Title;SKU;Category\r\n9;A saw, 7\";Saw;S-1;Tools\r\n",
    "Price\tDescription\tTitle\tSKU\tCategory\n9\tA saw, 7\"\tSaw\tS-1\tTools",
  )
  expect read(text) == ["S-1/Tools/A saw, 7\""]
  expect table_of(text) == [
    [
      "Price",
      if text.has(';') or text.has('\t') { "Description" } else { "Product Description" },
      "Title",
      "SKU",
      "Category",
    ],
    ["9", "A saw, 7\"", "Saw", "S-1", "Tools"],
  ]
  expect (read_sheet(text, :lines, "").sheet.separator == :semicolon) == text.has(';')
}

test "every row that isn't wholly blank is kept as it was pasted, even with no description" {
  text = " SKU ,Category,Description,,Note\n 007 , Toys ,,, a \n , ,,,\n\n8\n,,,x,".replace(
    ",",
    each(",", ";", "\t"),
  )
  expect table_of(text) == [
    [" SKU ", "Category", "Description", "", "Note"],
    [" 007 ", " Toys ", "", "", " a "],
    ["8", "", "", "", ""],
    ["", "", "", "x", ""],
  ]
}

test "the category for rows that have none isn't put in the cells of a sheet" {
  paste = read_sheet("Category,Description\n,A ball", :lines, " Toys ")
  expect paste.rows == [["", "A ball"]] and paste.usual_category == "Toys"
}

test "a header still needs a description column" {
  expect read("SKU,Title\nA1,A ball") == ["//SKU,Title", "//A1,A ball"]
  expect read("Description\nA ball, red") == ["//Description", "//A ball, red"]
}

test "a heading in quotes may have a comma, a tab or a line break" {
  heading = each("Size, in inches", "Max\nload", "a\tb", "a,Description,b")
  separator = each(",", ";")
  expect table_of("SKU{separator}\"{heading}\"{separator}Description\nA1")
    == [["SKU", heading, "Description"], ["A1", "", ""]]
}

test "a spreadsheet's column that goes past its header is kept" {
  expect table_of("SKU\tDescription\nA1\tA ball\t\t9\t\nA2")
    == [["SKU", "Description", "", ""], ["A1", "A ball", "", "9"], ["A2", "", "", ""]]
}

test "an inch mark in one of a spreadsheet's cells doesn't cut another's lines into rows" {
  text = "Description\tScreen\r\n\"28\"\" wide\n9 ft\"\t55\"\r\n\"Route\" 66\t\"TV\"\r\n"
  expect table_of(text)
    == [["Description", "Screen"], ["28\" wide\n9 ft", "55\""], ["\"Route\" 66", "\"TV\""]]
}

test "apostrophes are taken off only if the paste has the open questions, which are left out" {
  separator = each(",", ";", "\t")
  expect table_of("Description,'=Note\n'- a,'=b".replace(",", separator))
    == [["Description", "'=Note"], ["'- a", "'=b"]]
  guarded = each(
    "Description,'=Note,Open questions\n'- a,'=b,2\n,,0",
    "Description,Open questions,'=Note\n'- a,2,'=b",
  )
  expect table_of(guarded.replace(",", separator)) == [["Description", "=Note"], ["- a", "=b"]]
  expect read("Toys\t'- A ball") == ["/Toys/'- A ball"]
}

test "an older file for upload, which has the column of open questions, keeps the seller's apostrophes" {
  expect read("\u{feff}Reference,Category,\"Description\",Open questions\r\n,,'- Oak,0\r\n")
    == ["//'- Oak"]
}

test "what's exported reads back as it was" (descriptions: List<Text>) {
  listings = (descriptions + ["- 12\" wide,\n\t\"deep\"", "=A1", "'Tis 5'"])
    .filter(description => not description.is_blank())
    .map(description => Listing { reference: "007", category: "A, B", description })
  rows = listings.map(listing => listing.cells())
  (finished, expected) =
    (finished_from(rows), Paste { sheet: Sheet.of(plain_sheet.headings), rows })
  expect read_sheet(write_csv(plain_sheet, finished), :lines, "") == expected
  expect read_sheet(write_for_upload(plain_sheet, finished), :lines, "") == expected
  expect read_sheet(write_for_clipboard(plain_sheet, finished), :lines, "") == expected
}

test "a description isn't taken for a header because it has a column's name in it" {
  expect read("Add your logo, text, or photo. 12 in wide\nA shelf, 12 in wide, oak")
    == ["//Add your logo, text, or photo. 12 in wide", "//A shelf, 12 in wide, oak"]
  expect read("Body\tA rich lotion, 5 fl oz\nHair\tA mild shampoo")
    == ["/Body/A rich lotion, 5 fl oz", "/Hair/A mild shampoo"]
  expect read(each("SKU, Unit price, Description\nS-1,9,A saw", "Name,Cost,Text\nS-1,9,A saw"))
    == ["S-1//A saw"]
}

test "a CSV's description isn't cut short at a comma that has no quotes round it" {
  expect read("Category,Description\nToys,A ball\nAuto,Tows 3,500 lb") fails Problem.extra_cells(2)
  expect read("\"W,H,D\",Description\n1,Tows 3,500 lb") fails Problem.extra_cells(1)
  expect read("Category,Description\nToys,A ball,,") == ["/Toys/A ball"]
}

test "a first cell of several lines doesn't keep the rows from being read as cells" {
  expect read("\"Clearance:\n36\"\" above\"\tHoods\n\"A long saw\"\tTools")
    == ["/Hoods/Clearance:\n36\" above", "/Tools/A long saw"]
}

const scraps: List<Text> = [
  "text", "body", "name", "title", "type", "description", "oak", "or photo", "3,500 lb", "12 in",
]

fn prose_of(chosen: [u8]) -> Text {
  "Add a logo" + chosen.map(it => ", {scraps[Int(it) % scraps.size]}").join("")
}

test "whatever words a description has, it's read whole or the paste is refused" (
  first: List<u8>,
  second: List<u8>,
) {
  (a, b) = (prose_of(first), prose_of(second))
  text = each(
    "{a}\n{b}",
    "Toys | {a}\nToys | {b}",
    "Body\t{a}\nText\t{b}",
    "Category,Description\nToys,{a}\nToys,{b}",
    "Description,Category,Notes\n{a},Toys,\n{b},Toys,",
    "Category;Description\nToys;{a}\nToys;{b}",
  )
  paste = read_sheet(text, :lines, "") catch _ {
    // Only a CSV can be broken by a comma.
    expect text.contains(",Description") or text.starts_with("Description,")
    expect a.has(',') or b.has(',')
    return
  }

  expect listings_in(paste).map(it => copy it.description) == [a, b]
}

const marks: List<Text> = [
  "'", "'", "- ", "=", "+", "@", "\n", "\r\n", "\t", ",", ";", "\"", "Oak", "5",
]

fn marked(chosen: [u8]) -> Text { chosen.map(it => copy marks[Int(it) % marks.size]).join("") }

const names: List<Text> = [
  "SKU", "Category", "Title", "Description", "Text", " notes", "Size, in", "a;b", "",
]

// A heading is a name, some marks or both, and a row may be shorter than the header.
test "the file for upload has each heading and cell as it is, and each export reads back as it was" (
  others: List<(u8, List<u8>, Bool)>,
  position: u8,
  cells: List<List<List<u8>>>,
  separator: Separator,
) {
  var headings = others[..min(others.size, 6)].map(
    ((name, signs, has_name)) => marked(signs[..min(signs.size, 3)])
      + if has_name { one_of(names, name) } else { "" }
  )
  headings.insert(
    Int(position) % (headings.size + 1),
    each("Description", " product_desc", "\nDesc"),
  )
  sheet = Sheet.of(headings, separator: if headings.size == 1 { :comma } else { separator })
  rows = filled_rows(cells.map(row => List.filled_by(headings.size, at => if at < row.size {
    marked(row[at])
  } else {
    ""
  })))

  finished = finished_from(rows)
  (upload, download) = (write_for_upload(sheet, finished), write_csv(sheet, finished))
  expect csv.rows(upload, sheet.separator.sign) == [headings].list() + rows
  expect read_sheet(upload, :lines, "") == Paste { sheet, rows }
  expect read_sheet(download, :lines, "") == Paste { sheet, rows }
  expect read_sheet(write_for_clipboard(sheet, finished), :lines, "")
    == Paste { sheet: Sheet.of(headings), rows }

  // The download differs by its apostrophes and its last column.
  counted = csv.rows(download, sheet.separator.sign)
  expect counted.map(row => row[headings.size..].join("|")).join(" ")
    == "Open questions{" 1".repeat(rows.size)}"
  expect counted.map(row => row[..headings.size].map(cell => cell.replace("'", "")))
    == ([headings].list() + rows).map(row => row.map(cell => cell.replace("'", "")))
}

test "the seller's own apostrophe before a dash is told from an added one" {
  description = each("'- Oak", "- Oak")
  finished = finished_from([Listing { description }.cells()])
  expect read(write_for_upload(plain_sheet, finished)) == ["//{description}"]
  expect read(write_csv(plain_sheet, finished)) == ["//{description}"]
}

test "a blank column doesn't take the place of one that has something in it" {
  expect read("1\t\tFurniture\tAn oak bench") == ["1/Furniture/An oak bench"]
  expect read("1\t\tAn oak bench\t") == ["1//An oak bench"]
}

test "cells with no header all reach the sheet, or else the paste is refused" (
  before: List<Bool>,
  after: List<Bool>,
) {
  others = before[..min(before.size, 4)].list() + [false] + after[..min(after.size, 4)]
  var cells = List.filled_by(others.size, at => if others[at] { "Cell {at}" } else { "" })
  cells.insert(min(before.size, 4), "An oak bench")
  filled = cells.filter(cell => cell != "")
  paste = read_sheet(cells.join("\t"), :lines, "") catch _ {
    expect filled.size > 3
    return
  }

  expect paste.rows[0].filter(cell => cell != "").sorted() == filled.sorted()
}

const heading_signs: List<Text> = [" ", "_", "-", " (", ") ", "*", ": ", ".", "/", " <", "; ", ", "]

test "a heading of up to three words names the description, whatever signs it has" (
  signs: (u8, u8, u8, u8),
  is_shouted: Bool,
  separator: Separator,
) {
  words = each("Description", "Long Description", "description 2", "Seller's Description Français")
  var heading = Text(one_of(heading_signs, signs.3))
  for at, word in words.words().list() {
    heading.add(word + one_of(heading_signs, [signs.0, signs.1, signs.2][at]))
  }

  if is_shouted { heading = heading.upper_ascii() }
  headings: List<Text> = ["Item", heading, "Cost", "Notes"]
  row: List<Text> = ["1", "Oak, 48 in", "99", "New"]
  paste = read_sheet("{headings.join("\t")}\n{row.join("\t")}", :lines, "")
  expect paste == Paste { sheet: Sheet.of(headings), rows: [row] }
  expect Columns(paste.sheet).layout.description == 1

  sheet = Sheet.of(headings, separator: separator)
  written =
    each(write_csv(sheet, finished_from([row])), write_for_upload(sheet, finished_from([row])))
  expect read_sheet(written, :lines, "") == Paste { sheet, rows: [row] }
}

test "a file's separator isn't taken for a sign in its description's heading" {
  expect table_of("SKU;Description;Price,EUR\n1;Oak;9")[1] == ["1", "Oak", "9"]
  expect table_of("ID;*Description;A,B\n1;Oak;9")[1] == ["1", "Oak", "9"]
  expect table_of("SKU;Long Description\n1;Oak")[1] == ["1", "Oak"]
}

test "a first line that only speaks of a description is no header" {
  line = each(
    "Bench, see the description, 48 in wide",
    "bench, see the description, oak",
    "See the description, Oak",
    "Great description, 48 in wide",
    `Description: Oak bench, 48"`,
    "Description: 48 in; Oak",
    "Oak bench with description,Brown",
    "Long Description",
  )
  expect read("{line}\nStool, 18 in high") == ["//{line}", "//Stool, 18 in high"]
  cell = each("No description", "See the description.", "Description: 48 in")
  expect read("Toys\t{cell}\nToys\tA ball") == ["/Toys/{cell}", "/Toys/A ball"]
}
