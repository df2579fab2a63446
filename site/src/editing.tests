import test_tabs { css, open_tab }
import ./helpers { open_section, paste_rows, read }

with test_tabs

test "a new category is previewed, and changes how the description is read" {
  tab = open_tab("/")
  paste_rows(tab, [`Food | It has 26" wheels`])
  tab.click("Edit No. 1")
  tab.type(css("dialog input"), "Bikes")
  expect tab.count(css(".preview .tone-kept")) == 1
  tab.click("Save")
  expect read(tab, ".totals strong") == ["0", "0", "1", "0"]
}

test "a number that can't be read can be put right from its question" {
  tab = open_tab("/")
  paste_rows(tab, ["Tools | Max load 2,5 lb"])
  open_section(tab, 2)
  expect read(tab, ".case h2, .case .label") == ["No clear number", "Keep as written"]
  tab.click("Edit the description")
  tab.type(css("dialog textarea"), "Max load 2.5 lb")
  tab.click("Save")
  open_section(tab, 1)
  expect read(tab, ".listings .shown") == ["1.13 kg"]
}

test "a blank description can't be saved, and Cancel changes nothing" {
  tab = open_tab("/")
  tab.click("Edit Wall shelf")
  tab.type(css("dialog textarea"), " ")
  expect tab.is_disabled("Save")
  tab.click("Cancel")
  expect read(tab, ".totals strong") == ["11", "10", "6", "4"]
}

test "a removed description comes back in its place" {
  tab = open_tab("/")
  tab.click("Edit Patio heater")
  tab.click("Remove")
  expect read(tab, ".product-cell strong")[..2] == ["Wall shelf", "Wildflower honey"]
  tab.click("Undo")
  expect read(tab, ".product-cell strong")[..2] == ["Wall shelf", "Patio heater"]
}

test "undoing Remove all keeps what another tab has added since" {
  tab = open_tab("/")
  paste_rows(tab, ["Toys | A 10 ft rope"])
  tab.click("Remove all")
  expect tab.is_visible("No descriptions yet") and tab.count(css("aside")) == 0
  paste_rows(open_tab("/"), ["Toys | A 20 ft rope"])
  tab.click("Undo")
  expect read(tab, ".listings .shown") == ["3.05 m", "6.1 m"]
}

test "the samples can be brought back, and one that's been reworded outlasts them" {
  tab = open_tab("/")
  tab.click("Remove all")
  tab.click("Show the samples")
  tab.click("Edit Cold brew")
  tab.type(css("dialog textarea"), "A 1 gal jug")
  tab.click("Save")
  paste_rows(tab, ["Toys | A 10 ft rope"])
  expect read(tab, ".listings .shown") == ["3.8 L", "3.05 m"]
}
