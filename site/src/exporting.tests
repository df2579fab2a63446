import test_tabs { BrowserTab, css, open_tab, wait }
import ./helpers { cells_of, download, open_section, paste_rows, paste_sheet, read, shop_sheet }

with test_tabs

fn open_export() -> BrowserTab {
  tab = open_tab("/")
  paste_rows(tab, [
    "Tools | XR-5lb holds 220 lb",
    "Food | A 12 oz jar, a 9 oz tin, 10 ft of string",
  ])
  tab.click("Export")
  tab
}

test "the file has the rewritten text, and held amounts as they were written" {
  tab = open_export()
  expect read(tab, "dialog .alert")[0].starts_with("Amounts in 1 description are still held")
  tab.click("Download CSV")
  [file] = tab.downloads() else panic("one file was downloaded")
  expect file.name == "metric-descriptions.csv"
  expect file.body.starts_with("\u{feff}")
  expect file.text().replace("\u{a0}", " ").lines() == [
    "Reference,Category,Description,Open questions",
    `"","Tools","XR-5lb holds 99.7 kg","0"`,
    `"","Food","A 12 oz jar, a 9 oz tin, 3.05 m of string","2"`,
  ]
}

test "the file for upload has no apostrophe before a bullet, and says what it's for" {
  tab = open_tab("/")
  tab.click("Paste yours")
  tab.paste(css("dialog textarea"), "Category,Description\nFurniture,\"- Oak top\n- 36 in wide\"")
  tab.click("Add 1 description")
  tab.click("Export")
  expect read(tab, ".upload small")
    == ["This file is for the marketplace, and isn't safe to open in a spreadsheet."]

  tab.click("Download for upload")
  tab.click("Download CSV")
  [upload, download] = tab.downloads() else panic("two files were downloaded")
  expect upload.name == "metric-descriptions-for-upload.csv"
  expect download.text().contains("\"'- Oak top\n'- 91\u{a0}cm wide\"")
  expect upload.text().lines()
    == ["Category,Description", "Furniture,\"- Oak top", "- 91\u{a0}cm wide\""]
  tab.click("Done")

  tab.click("Paste yours")
  tab.paste(css("dialog textarea"), each(upload, download).text())
  tab.click("Add 1 description")
  expect read(tab, ".listings .status") == ["Ready", "Unchanged"]
  tab.click("Export")
  tab.click("Download for upload")
  expect tab.downloads().last()?.text().count("\"- Oak top\n- 91\u{a0}cm wide\"") == 2
}

test "the warning leads to the questions" {
  tab = open_export()
  tab.click("Answer them first")
  expect tab.count(css(".case")) == 2 and tab.count(css("dialog")) == 0
}

test "the page's own second run changes nothing" {
  tab = open_export()
  tab.click("Run it through again")
  expect read(tab, "dialog [role=status]") == ["A second run changed 0 of 2 descriptions."]
}

test "a description that grows past the limit is exported, but can't be run through again" {
  set_time_limit(120s)
  tab = open_tab("/")
  paste_rows(tab, ["Home | {"6 ft rod. ".repeat(2_000).trim()}"])
  expect cells_of(download(tab))[1][2] == "1.83 m rod. ".repeat(2_000).trim()
  tab.click("Export")
  tab.click("Run it through again")
  expect read(tab, "dialog [role=status]")
    == ["A description has grown too long to be pasted back in."]
}

test "rows that are copied and pasted back in are copied again just as they were" {
  tab = open_tab("/")
  tab.type("Number style", each("english", "german", "french", "swiss"))
  tab.click("Keep as written")
  tab.click("Export")
  tab.click("Copy rows")
  once = tab.copied() else panic("the rows were copied")
  expect once.contains("Holds up to 220 lb on studs, and weighs 3")
  tab.click("Done")

  tab.click("Paste yours")
  tab.paste(css("dialog textarea"), once)
  tab.click("Add 12 descriptions")
  expect read(tab, ".totals strong") == ["0", "0", "7", "4"]
  tab.click("Export")
  tab.click("Copy rows")
  expect tab.copied() == once
}

test "there's nothing to export from an empty catalog" {
  tab = open_tab("/")
  expect not tab.is_disabled("Export")
  tab.click("Remove all")
  expect tab.is_disabled("Export")
}

fn copied_row(tab: BrowserTab, row: Int) -> Text {
  tab.click("Copy rows")
  (tab.copied() else "").replace("\u{a0}", " ").lines()[row].split('"').list()[5]
}

test "an open export follows each kind of change that another tab makes" {
  tab = open_export()
  other = open_tab("/")
  expect copied_row(tab, 2) == "A 12 oz jar, a 9 oz tin, 3.05 m of string"

  other.type("Number style", "german")
  expect copied_row(tab, 2) == "A 12 oz jar, a 9 oz tin, 3,05 m of string"
  other.click("Round")
  expect copied_row(tab, 2) == "A 12 oz jar, a 9 oz tin, 3 m of string"
  open_section(other, 2)
  other.click("All in Food are volumes")
  expect copied_row(tab, 2) == "A 350 ml jar, a 270 ml tin, 3 m of string"

  open_section(other, 1)
  other.click("Edit No. 2")
  other.type("The seller's text", "A 20 ft rope")
  other.click("Save")
  expect copied_row(tab, 2) == "A 6 m rope"
}

// This is more than one batch, so the page is drawn while some reviews are out of date.
test "nothing can be exported while a large catalog catches up" {
  set_time_limit(120s)
  tab = open_tab("/")
  paste_rows(tab, List.filled(300, Text("Tools | Holds 220 lb")))
  wait(1s)
  tab.click("Export")
  expect copied_row(tab, 300) == "Holds 99.7 kg"

  tab.store(:local, "settings", `{"precision":"round"}`)
  expect tab.count(css(".progress")) == 1 and not tab.is_visible("Copy rows")
  wait(1s)
  expect copied_row(tab, 300) == "Holds 99 kg"
}

const shop_upload = """
  SKU,Category,Title,Bullet 1,Description,Tags,Price
  007,Furniture,"Oak bench, 122 cm",Holds 99.7 kg,Seat is 46 cm high.,48 in," 199.00"
  008,Garden,"Hose, 15.2 m",,,,29.00
  009,Garden,,,,,5.00
  """

test "a sheet comes back whole, with its titles and bullets converted" {
  tab = open_tab("/")
  paste_sheet(tab, shop_sheet, 3)
  expect read(tab, ".product-cell strong") == ["007", "008", "009"]
  expect cells_of(download(tab)) == cells_of(shop_upload)
}

test "a cell that has both systems stays, and the same size in the next row is converted" {
  tab = open_tab("/")
  header = "Category,Description,Dimensions"
  both = `Home,Mat,"24"" x 36"" (61 cm x 91 cm)"`
  paste_sheet(tab, "{header}\n{both}\n" + `Home,Rug,"24"" x 36"""`, 2, toggled: ["Dimensions"])
  expect cells_of(download(tab)) == cells_of("{header}\n{both}\nHome,Rug,61 cm x 91 cm")
  expect read(tab, ".listings .status") == ["Unchanged", "Ready"]
  tab.click("Export")
  tab.click("Run it through again")
  expect read(tab, "dialog [role=status]") == ["A second run changed 0 of 2 descriptions."]
}

test "the CSV has the open questions last, and they're no part of the sheet when it's pasted back" {
  tab = open_tab("/")
  paste_sheet(tab, shop_sheet, 3)
  (upload, counted) = (download(tab), download(tab, button: "Download CSV"))
  expect cells_of(counted).map(row => row[..7].list()) == cells_of(shop_upload)
  expect cells_of(counted).map(row => row[7..].join("|")) == ["Open questions", "0", "0", "0"]

  tab.click("Remove all")
  paste_sheet(tab, counted, 3)
  expect download(tab) == upload and download(tab, button: "Download CSV") == counted
}

test "each header makes one sheet, with its own separator, and the export offers them all" {
  tab = open_tab("/")
  header = "item_sku;item_name;product_description"
  paste_sheet(tab, "{header}\nL1;6 ft ladder;Holds 220 lb", 1)
  paste_rows(tab, ["Toys | A 10 ft rope"])
  expect cells_of(download(tab), separator: ';')
    == cells_of("{header}\nL1;1.83 m ladder;Holds 99.7 kg", separator: ';')

  paste_sheet(tab, "{header}\nL2;Stool;".replace(";", each(";", "\t")), 1)
  tab.click("Export")
  expect read(tab, ".sheets label")
    == ["item_sku, item_name, product_description", "Reference, Category, Description"]
  tab.click("Download for upload")
  tab.click("Reference, Category, Description")
  expect read(tab, "dialog h2") == ["Export 1 description"]
  tab.click("Download for upload")
  [_, first, second] = tab.downloads() else panic("three files were downloaded")
  expect cells_of(first.text(), separator: ';')
    == cells_of("{header}\nL1;1.83 m ladder;Holds 99.7 kg\nL2;Stool;", separator: ';')
  expect cells_of(second.text()) == cells_of("Reference,Category,Description\n,Toys,A 3.05 m rope")
}

test "the seller's own apostrophe stays, and one that guards a spreadsheet comes off again" {
  tab = open_tab("/")
  paste_sheet(tab, "SKU,Description,Note\nA1,- 36 in wide,'- ours", 1)
  (upload, counted) = (download(tab), download(tab, button: "Download CSV"))
  expect cells_of(upload) == cells_of("SKU,Description,Note\nA1,- 91 cm wide,'- ours")
  expect cells_of(counted)[1][1] == "'- 91 cm wide"

  tab.click("Remove all")
  paste_sheet(tab, each(upload, counted), 1)
  expect download(tab) == upload
}

test "the category for rows that have none is used to read them, and isn't exported" {
  tab = open_tab("/")
  tab.click("Paste yours")
  tab.type("Category, if a row has none", "Bikes")
  tab.press("escape")
  text = "Category,Description\n,It has 26\" wheels\n Food ,It has 26\" wheels"
  paste_sheet(tab, text, 2)
  expect read(tab, ".listings .status") == ["Unchanged", "Waiting"]
  expect cells_of(download(tab)).map(row => copy row[0]) == ["Category", "", " Food "]
}

// The dropped file takes this to Chromium, whose storage it's too large for.
test "a sheet of 5,000 rows and 30 columns is exported whole, though it can't be saved" {
  set_time_limit(300s)
  header = "SKU,Title,Description,{List.filled_by(27, at => "Note {at}").join(",")}"
  notes = List.filled(27, "It is 6 ft long and made of solid oak").join(",")
  rows = List.filled_by(5000, at => "S{at},Rope 10 ft,Holds 220 lb,{notes}")
  text = "{header}\r\n{rows.join("\r\n")}\r\n"

  tab = open_tab("/")
  tab.click("Paste yours")
  tab.add_file("shop.csv", "text/csv", text.bytes)
  tab.drop_files(css(".paste-zone"), ["shop.csv"])
  tab.click("Add 5,000 descriptions")
  wait(1s)
  expect read(tab, ".totals strong") == ["5,000", "5,000", "0", "0"]
  expect read(tab, "[role=alert]").any(alert => alert.contains("be saved"))

  tab.click("Export")
  tab.click("Download for upload")
  converted = text.replace("10 ft", "3.05\u{a0}m").replace("220 lb", "99.7\u{a0}kg")
  is_whole = tab.downloads()[0].body == "\u{feff}{converted}".bytes
  expect is_whole
}
