fn read(text: Str, split: Split = :lines, category: Str = "") -> List<Text> {
  read_sheet(text, split, category).listings
    .map(it => "{it.reference}/{it.category}/{it.description}")
}

test "plain text has a description on each line, or in each paragraph" {
  text = "Max load:\n50 lb\n\n\nA pan, 12\" wide\n"
  expect read(text) == ["//Max load:", "//50 lb", "//A pan, 12\" wide"]
  expect read(text, split: :paragraphs, category: " Home ")
    == ["/Home/Max load:\n50 lb", "/Home/A pan, 12\" wide"]
  expect read(each("", " \n\n", "\t")) == []
}

test "a bar marks off a category only if every description has one" {
  expect read("Tools | A saw | 7 lb\nToys|A ball") == ["/Tools/A saw | 7 lb", "/Toys/A ball"]
  expect read("A saw | 7 lb\nA ball") == ["//A saw | 7 lb", "//A ball"]
}

test "cells from a spreadsheet need no header" {
  expect read(each("Tools\tA 7\" saw blade", "A 7\" saw blade\tTools"))
    == ["/Tools/A 7\" saw blade"]
  expect read("S-1\tTools\tA long saw\nS-2\t\tA ball\nA lone line", category: "Toys")
    == ["S-1/Tools/A long saw", "S-2/Toys/A ball", "/Toys/A lone line"]
  expect read("Signs\t\"Route 66\" sign, 12\"\nToys\tA ball")
    == ["/Signs/\"Route 66\" sign, 12\"", "/Toys/A ball"]
}

test "a header names the columns, and the ones that aren't used are counted" {
  text = each(
    "Price,Product Description,Title,SKU,Category\n9,\"A saw, 7\"\"\",Saw,S-1,Tools",
    "Price;Description;Title;SKU;Category\r\n9;A saw, 7\";Saw;S-1;Tools\r\n",
    "Price\tDescription\tTitle\tSKU\tCategory\n9\tA saw, 7\"\tSaw\tS-1\tTools",
  )
  expect read(text) == ["S-1/Tools/A saw, 7\""]
  expect read_sheet(text, :lines, "").unused_columns == 2
}

test "what's exported reads back as it was" (descriptions: List<Text>) {
  listings = (descriptions + ["- 12\" wide,\n\t\"deep\"", "=A1", "'Tis 5'"])
    .filter(description => not description.is_blank())
    .map(description => Listing { reference: "007", category: "A, B", description })
  finished = listings.map(listing => Finished { cells: listing.cells(), open_questions: 1 })
  expected = Sheet { listings }
  expect read_sheet(write_csv(finished), :lines, "") == expected
  expect read_sheet(write_for_upload(finished), :lines, "") == expected
  expect read_sheet(write_for_clipboard(finished), :lines, "") == expected
}

test "a description that's too long is refused" {
  longest = "é".repeat(20_000)
  expect read("A ball\n{longest}").size == 2
  expect read("A ball\n{longest}s") fails Problem.too_long(2)
}

test "a description isn't taken for a header because it has a column's name in it" {
  expect read("Add your logo, text, or photo. 12 in wide\nA shelf, 12 in wide, oak")
    == ["//Add your logo, text, or photo. 12 in wide", "//A shelf, 12 in wide, oak"]
  expect read("Body\tA rich lotion, 5 fl oz\nHair\tA mild shampoo")
    == ["/Body/A rich lotion, 5 fl oz", "/Hair/A mild shampoo"]
  expect read(each("SKU, Unit price, Description\nS-1,9,A saw", "Name,Cost,Text\nS-1,9,A saw"))
    == ["S-1//A saw"]
}

test "a CSV's description isn't cut short at a comma that has no quotes round it" {
  expect read("Category,Description\nToys,A ball\nAuto,Tows 3,500 lb") fails Problem.extra_cells(2)
  expect read("\"W,H,D\",Description\n1,Tows 3,500 lb") fails Problem.extra_cells(1)
  expect read("Category,Description\nToys,A ball,,") == ["/Toys/A ball"]
}

test "a first cell of several lines doesn't keep the rows from being read as cells" {
  expect read("\"Clearance:\n36\"\" above\"\tHoods\n\"A long saw\"\tTools")
    == ["/Hoods/Clearance:\n36\" above", "/Tools/A long saw"]
}

const scraps: List<Text> = [
  "text", "body", "name", "title", "type", "description", "oak", "or photo", "3,500 lb", "12 in",
]

fn prose_of(chosen: [u8]) -> Text {
  "Add a logo" + chosen.map(it => ", {scraps[Int(it) % scraps.size]}").join("")
}

test "whatever words a description has, it's read whole or the paste is refused" (
  first: List<u8>,
  second: List<u8>,
) {
  (a, b) = (prose_of(first), prose_of(second))
  text = each(
    "{a}\n{b}",
    "Toys | {a}\nToys | {b}",
    "Body\t{a}\nText\t{b}",
    "Category,Description\nToys,{a}\nToys,{b}",
    "Description,Category,Notes\n{a},Toys,\n{b},Toys,",
    "Category;Description\nToys;{a}\nToys;{b}",
  )
  sheet = read_sheet(text, :lines, "") catch problem {
    if problem is :too_long(_) {
      expect max(a.size, b.size) > 20_000
      return
    }

    // Only a CSV can be broken by a comma.
    expect text.contains(",Description") or text.starts_with("Description,")
    expect a.has(',') or b.has(',')
    return
  }

  expect sheet.listings.map(it => copy it.description) == [a, b]
}

const marks: List<Text> = [
  "'", "'", "- ", "=", "+", "@", "\n", "\r\n", "\t", ",", ";", "\"", "Oak", "5",
]

fn marked(chosen: [u8]) -> Text { chosen.map(it => copy marks[Int(it) % marks.size]).join("") }

test "the file for upload has each cell as it is, and both files read back as they were" (
  cells: List<(List<u8>, List<u8>)>,
) {
  listings = cells.map(((name, text)) => Listing {
    reference: marked(name).trim(),
    category: marked(name).trim(),
    description: "{marked(text)}.",
  })

  finished = listings.map(listing => Finished { cells: listing.cells(), open_questions: 0 })
  (upload, download) = (write_for_upload(finished), write_csv(finished))
  expect csv.rows(upload, ',')[1..]
    == listings.map(it => [it.reference, it.category, it.description, "0"].list())
  expect read_sheet(each(upload, download), :lines, "") == Sheet { listings }

  // Only apostrophes are taken out, though the header may gain some quotes.
  expect upload.cut('\n').1?.replace("'", "") == download.cut('\n').1?.replace("'", "")
}

test "the seller's own apostrophe before a dash is told from an added one" {
  (own, bullet) = (Listing { description: "'- Oak" }, Listing { description: "- Oak" })
  expect read(write_for_upload([Finished { cells: own.cells(), open_questions: 0 }]))
    == ["//'- Oak"]
  expect read(write_csv([Finished { cells: bullet.cells(), open_questions: 0 }])) == ["//- Oak"]
}
