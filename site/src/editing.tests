import test_tabs { css, open_tab }
import ./helpers { cells_of, download, open_section, paste_rows, paste_sheet, read, shop_sheet }

with test_tabs

test "a new category is previewed, and changes how the description is read" {
  tab = open_tab("/")
  paste_rows(tab, [`Food | It has 26" wheels`])
  tab.click("Edit No. 1")
  tab.type(css("dialog input"), "Bikes")
  expect tab.count(css(".preview .tone-kept")) == 1
  tab.click("Save")
  expect read(tab, ".totals strong") == ["0", "0", "1", "0"]
}

test "a number that can't be read can be put right from its question" {
  tab = open_tab("/")
  paste_rows(tab, ["Tools | Max load 2,5 lb"])
  open_section(tab, 2)
  expect read(tab, ".case h2, .case .label") == ["No clear number", "Keep as written"]
  tab.click("Edit the description")
  tab.type(css("dialog textarea"), "Max load 2.5 lb")
  tab.click("Save")
  open_section(tab, 1)
  expect read(tab, ".listings .shown") == ["1.13 kg"]
}

test "a blank description can't be saved, and Cancel changes nothing" {
  tab = open_tab("/")
  tab.click("Edit Wall shelf")
  tab.type(css("dialog textarea"), " ")
  expect tab.is_disabled("Save")
  tab.click("Cancel")
  expect read(tab, ".totals strong") == ["11", "10", "6", "4"]
}

test "a removed description comes back in its place" {
  tab = open_tab("/")
  tab.click("Edit Patio heater")
  tab.click("Remove")
  expect read(tab, ".product-cell strong")[..2] == ["Wall shelf", "Wildflower honey"]
  tab.click("Undo")
  expect read(tab, ".product-cell strong")[..2] == ["Wall shelf", "Patio heater"]
}

test "undoing Remove all keeps what another tab has added since" {
  tab = open_tab("/")
  paste_rows(tab, ["Toys | A 10 ft rope"])
  tab.click("Remove all")
  expect tab.is_visible("No descriptions yet") and tab.count(css("aside")) == 0
  paste_rows(open_tab("/"), ["Toys | A 20 ft rope"])
  tab.click("Undo")
  expect read(tab, ".listings .shown") == ["3.05 m", "6.1 m"]
}

test "the samples can be brought back, and one that's been reworded outlasts them" {
  tab = open_tab("/")
  tab.click("Remove all")
  tab.click("Show the samples")
  tab.click("Edit Cold brew")
  tab.type(css("dialog textarea"), "A 1 gal jug")
  tab.click("Save")
  paste_rows(tab, ["Toys | A 10 ft rope"])
  expect read(tab, ".listings .shown") == ["3.8 L", "3.05 m"]
}

test "ticks, an edit and a removal all outlast a reload" {
  tab = open_tab("/")
  paste_sheet(tab, shop_sheet, 3)
  open_section(tab, 4)
  tab.click("Convert Title")
  tab.click("Convert Tags")
  open_section(tab, 1)
  tab.click("Edit 007")
  tab.type("Bullet 1", "Holds 250 lb")
  tab.click("Save")
  tab.click("Edit 008")
  tab.click("Remove")
  tab.reload()
  expect cells_of(download(tab)) == cells_of("""
    SKU,Category,Title,Bullet 1,Description,Tags,Price
    007,Furniture,"Oak bench, 48 in",Holds 113 kg,Seat is 46 cm high.,122 cm," 199.00"
    009,Garden,,,,,5.00
    """)
}

test "an edit changes just its own cell, in a row that needn't have a description" {
  tab = open_tab("/")
  paste_sheet(tab, "Category,Name,Description,Note\n\" Toys\n\",Rope,, a ", 1)
  tab.click("Edit Rope")
  tab.type("Name", "Rope, 10 ft")
  tab.click("Save")
  expect cells_of(download(tab))[1] == [" Toys\n", "Rope, 3.05 m", "", " a "]
}

test "a sheet with no category column can be given a category, which isn't exported" {
  tab = open_tab("/")
  paste_sheet(tab, "SKU,Description\nB1,It has 26\" wheels", 1)
  tab.click("Edit B1")
  tab.type("Category", "Bikes")
  tab.click("Save")
  expect read(tab, ".totals strong") == ["0", "0", "1", "0"]
  expect cells_of(download(tab)) == [["SKU", "Description"], ["B1", `It has 26" wheels`]]
}

test "a cell can't be made too long, or a row wholly blank" {
  tab = open_tab("/")
  paste_sheet(tab, "Title,Description\nRope,", 1)
  tab.click("Edit Rope")
  tab.type("Title", " ")
  expect read(tab, "dialog .alert") == ["A row can't be wholly blank."] and tab.is_disabled("Save")
  tab.paste("Title", "x".repeat(20_001))
  expect read(tab, "dialog .alert") == ["“Title” has over 20,000 characters."]
  expect tab.is_disabled("Save")
}

test "a sheet that's too large to save can still be ticked, edited and exported" {
  tab = open_tab("/")
  tab.set_storage_full(true)
  paste_sheet(tab, "SKU,Description,Depth\nA1,Rope,28 in\nA2,,9 ft", 2)
  expect tab.screen().contains("be saved")
  open_section(tab, 4)
  tab.click("Convert Depth")
  open_section(tab, 1)
  tab.click("Edit A2")
  tab.type("Description", "Pole")
  tab.click("Save")
  expect cells_of(download(tab)) == cells_of("SKU,Description,Depth\nA1,Rope,71 cm\nA2,Pole,2.74 m")
}

test "two tabs can tick and edit one sheet at the same time" {
  tab = open_tab("/")
  paste_sheet(tab, "SKU,Description,Depth,Width\nA1,Rope,28 in,9 ft", 1)
  other = open_tab("/")
  tab.click("Edit A1")
  tab.type("Description", "Pole")
  open_section(other, 4)
  other.click("Convert Depth")
  tab.click("Save")
  open_section(tab, 4)
  tab.click("Convert Width")
  expect cells_of(download(other))[1] == ["A1", "Pole", "71 cm", "2.74 m"]
}
