import test_tabs { BrowserTab, css, open_tab, wait }
import ./helpers { cells_of, download, paste_rows, paste_sheet, read }

with test_tabs

fn open_dialog() -> BrowserTab {
  tab = open_tab("/")
  tab.click("Paste yours")
  tab
}

test "pasted rows are previewed, and then take the place of the samples" {
  tab = open_dialog()
  expect tab.is_disabled("Add 0 descriptions")
  tab.type("Category, if a row has none", "Gadgets")
  tab.type(css("dialog textarea"), "B-1\tBikes\tIt has 26\" wheels\nB-2\t\tIt has a 10 ft cord")
  expect read(tab, ".preview small")
    == ["B-1 · Bikes, read as Bikes and cars", "B-2 · Gadgets, which has no trade sizes of its own"]
  expect read(tab, ".preview .shown") == [`26"`, "3.05 m"]

  tab.click("Add 2 descriptions")
  expect read(tab, ".product-cell strong") == ["B-1", "B-2"]
  expect read(tab, ".status-cell .status") == ["Unchanged", "Ready"]
}

test "a second paste goes after the first, and both outlast a reload" {
  tab = open_tab("/")
  paste_rows(tab, ["Toys | A 10 ft rope"])
  paste_rows(tab, ["Toys | A 20 ft rope"])
  tab.reload()
  expect read(tab, ".listings .shown") == ["3.05 m", "6.1 m"]
}

test "closing the dialog keeps what was typed, and adding it clears that" {
  tab = open_dialog()
  tab.type(css("dialog textarea"), "A 10 ft rope")
  tab.press("escape")
  tab.click("Paste yours")
  tab.click("Add 1 description")
  tab.click("Paste yours")
  expect tab.value(css("dialog textarea")) == ""
}

test "a paragraph keeps its heading" {
  tab = open_dialog()
  tab.type(css("dialog textarea"), "Clearance:\n- Top 36 in\n\nA rope")
  tab.type(css("dialog select"), "paragraphs")
  tab.click("Add 2 descriptions")
  expect read(tab, ".listings .shown") == ["92 cm"]
}

test "a dropped CSV is read, and one that's broken or isn't text says so" {
  tab = open_dialog()
  tab.add_file("good.csv", "text/csv", "SKU,Price,Description\nR-1,5,A 10 ft rope".bytes)
  tab.add_file("broken.csv", "text/csv", "SKU,Description\nR-1,\"A rope".bytes)
  tab.add_file("sheet.xlsx", "application/zip", [0x50, 0xff, 0xfe])

  tab.drop_files(css(".paste-zone"), ["good.csv"])
  expect read(tab, "dialog .alert, .preview .shown") == ["3.05 m"]
  tab.drop_files(css(".paste-zone"), ["broken.csv"])
  expect read(tab, "dialog .alert") == ["The CSV can't be read at line 2. A quote may be missing."]
  expect tab.is_disabled("Add 0 descriptions")
  tab.drop_files(css(".paste-zone"), ["sheet.xlsx"])
  expect read(tab, "dialog .alert")[0].starts_with("That file isn't UTF-8 text.")
}

test "a CSV whose description has been cut at a comma is refused" {
  tab = open_dialog()
  tab.paste(css("dialog textarea"), "Category,Description\nAuto,Tows 3,500 lb")
  expect read(tab, "dialog .alert")
    == ["Row 1 under the header has too many cells. Put quotes round a cell that has a comma."]
  expect tab.is_disabled("Add 0 descriptions")
}

test "a long catalog is rewritten in batches, and a change midway reaches all of it" {
  tab = open_tab("/")
  paste_rows(tab, List.filled_by(600, at => "Toys | Rope {at}. It's 10 ft long. Max load 220 lb."))
  tab.type("Number style", "german")
  wait(1s)
  expect read(tab, ".totals strong") == ["600", "600", "0", "0"]
  tab.type("Search descriptions", "99,7")
  wait(1s)
  expect tab.is_visible("1–25 of 600")
}

test "a catalog that's pasted as one paragraph is refused" {
  tab = open_dialog()
  tab.type(css("dialog select"), "paragraphs")
  tab.paste(css("dialog textarea"), "A 10 ft rope\n".repeat(2000))
  expect read(tab, "dialog .alert")
    == ["Description 1 has over 20,000 characters. Is it really several?"]
}

test "descriptions that the browser has no room to save are still rewritten, and the editor is told" {
  tab = open_tab("/")
  tab.set_storage_full(true)
  paste_rows(tab, ["Toys | A 10 ft rope"])
  expect read(tab, ".listings .shown") == ["3.05 m"]
  expect tab.screen().contains("be saved")
}

test "a file's cells keep their own line endings" {
  tab = open_dialog()
  text = "\u{feff}Description,Note\r\nA rope,\"a\r\nb\nc\"\r\n"
  tab.add_file("shop.csv", "text/csv", text.bytes)
  tab.drop_files(css(".paste-zone"), ["shop.csv"])
  tab.click("Add 1 description")
  tab.click("Export")
  tab.click("Download for upload")
  expect tab.downloads()[0].body == text.bytes
}

test "a sheet whose description has a longer heading keeps every column" {
  heading = each(
    "Long Description",
    "Item Description",
    "*Description",
    "long_description",
    "Description (HTML)",
  )
  text = each(
    "SKU\tTitle\t{heading}\tPrice\n1\tBench\tOak bench, 48 in wide. Holds 220 lb.\t99",
    "SKU,Title,{heading},Price\n1,Bench,\"Oak bench, 48 in wide. Holds 220 lb.\",99",
  )
  tab = open_tab("/")
  paste_sheet(tab, text, 1)
  expect cells_of(download(tab)) == [
    ["SKU", "Title", heading, "Price"],
    ["1", "Bench", "Oak bench, 122 cm wide. Holds 99.7 kg.", "99"],
  ]
}

test "of two descriptions both are converted, and only the second can be unticked" {
  tab = open_dialog()
  tab.paste(css("dialog textarea"), "SKU\tShort Description\tLong Description\n1\t48 in\t6 ft")
  expect tab.is_disabled("Convert Short Description")
  expect not tab.is_disabled("Convert Long Description")
  tab.click("Add 1 description")
  expect cells_of(download(tab))[1] == ["1", "122 cm", "1.83 m"]
}

test "four columns with no header are refused, and three are added" {
  cells = "1\tFurniture\tOak bench, 48 in wide. Holds 220 lb."
  tab = open_dialog()
  tab.type(css("dialog textarea"), "{cells}\t99")
  expect read(tab, "dialog .alert")
    == ["This paste has more than three columns, so it needs a header with a Description column."]
  expect tab.is_disabled("Add 0 descriptions")

  tab.type(css("dialog textarea"), cells)
  tab.click("Add 1 description")
  expect cells_of(download(tab))[1] == ["1", "Furniture", "Oak bench, 122 cm wide. Holds 99.7 kg."]
}
