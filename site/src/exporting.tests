import test_tabs { BrowserTab, css, open_tab, wait }
import ./helpers { open_section, paste_rows, read }

with test_tabs

fn open_export() -> BrowserTab {
  tab = open_tab("/")
  paste_rows(tab, [
    "Tools | XR-5lb holds 220 lb",
    "Food | A 12 oz jar, a 9 oz tin, 10 ft of string",
  ])
  tab.click("Export")
  tab
}

test "the file has the rewritten text, and held amounts as they were written" {
  tab = open_export()
  expect read(tab, "dialog .alert")[0].starts_with("Amounts in 1 description are still held")
  tab.click("Download CSV")
  [file] = tab.downloads() else panic("one file was downloaded")
  expect file.name == "metric-descriptions.csv"
  expect file.body.starts_with("\u{feff}")
  expect file.text().replace("\u{a0}", " ").lines() == [
    "Reference,Category,Description,Open questions",
    `"","Tools","XR-5lb holds 99.7 kg","0"`,
    `"","Food","A 12 oz jar, a 9 oz tin, 3.05 m of string","2"`,
  ]
}

test "the file for upload has no apostrophe before a bullet, and says what it's for" {
  tab = open_tab("/")
  tab.click("Paste yours")
  tab.paste(css("dialog textarea"), "Category,Description\nFurniture,\"- Oak top\n- 36 in wide\"")
  tab.click("Add 1 description")
  tab.click("Export")
  expect read(tab, ".upload small")
    == ["This file is for the marketplace, and isn't safe to open in a spreadsheet."]

  tab.click("Download for upload")
  tab.click("Download CSV")
  [upload, download] = tab.downloads() else panic("two files were downloaded")
  expect upload.name == "metric-descriptions-for-upload.csv"
  expect download.text().contains("\"'- Oak top\n'- 91\u{a0}cm wide\"")
  expect upload.text() == download.text().replace("'", "")
  tab.click("Done")

  tab.click("Paste yours")
  tab.paste(css("dialog textarea"), each(upload, download).text())
  tab.click("Add 1 description")
  expect read(tab, ".listings .status") == ["Ready", "Unchanged"]
  tab.click("Export")
  tab.click("Download for upload")
  expect tab.downloads().last()?.text().count("\"- Oak top\n- 91\u{a0}cm wide\"") == 2
}

test "the warning leads to the questions" {
  tab = open_export()
  tab.click("Answer them first")
  expect tab.count(css(".case")) == 2 and tab.count(css("dialog")) == 0
}

test "the page's own second run changes nothing" {
  tab = open_export()
  tab.click("Run it through again")
  expect read(tab, "dialog [role=status]") == ["A second run changed 0 of 2 descriptions."]
}

test "rows that are copied and pasted back in are copied again just as they were" {
  tab = open_tab("/")
  tab.type("Number style", each("english", "german", "french", "swiss"))
  tab.click("Keep as written")
  tab.click("Export")
  tab.click("Copy rows")
  once = tab.copied() else panic("the rows were copied")
  expect once.contains("Holds up to 220 lb on studs, and weighs 3")
  tab.click("Done")

  tab.click("Paste yours")
  tab.paste(css("dialog textarea"), once)
  tab.click("Add 12 descriptions")
  expect read(tab, ".totals strong") == ["0", "0", "7", "4"]
  tab.click("Export")
  tab.click("Copy rows")
  expect tab.copied() == once
}

test "there's nothing to export from an empty catalog" {
  tab = open_tab("/")
  expect not tab.is_disabled("Export")
  tab.click("Remove all")
  expect tab.is_disabled("Export")
}

fn copied_row(tab: BrowserTab, row: Int) -> Text {
  tab.click("Copy rows")
  (tab.copied() else "").replace("\u{a0}", " ").lines()[row].split('"').list()[5]
}

test "an open export follows each kind of change that another tab makes" {
  tab = open_export()
  other = open_tab("/")
  expect copied_row(tab, 2) == "A 12 oz jar, a 9 oz tin, 3.05 m of string"

  other.type("Number style", "german")
  expect copied_row(tab, 2) == "A 12 oz jar, a 9 oz tin, 3,05 m of string"
  other.click("Round")
  expect copied_row(tab, 2) == "A 12 oz jar, a 9 oz tin, 3 m of string"
  open_section(other, 2)
  other.click("All in Food are volumes")
  expect copied_row(tab, 2) == "A 350 ml jar, a 270 ml tin, 3 m of string"

  open_section(other, 1)
  other.click("Edit No. 2")
  other.type("The seller's text", "A 20 ft rope")
  other.click("Save")
  expect copied_row(tab, 2) == "A 6 m rope"
}

// This is more than one batch, so the page is drawn while some reviews are out of date.
test "nothing can be exported while a large catalog catches up" {
  set_time_limit(120s)
  tab = open_tab("/")
  paste_rows(tab, List.filled(300, Text("Tools | Holds 220 lb")))
  wait(1s)
  tab.click("Export")
  expect copied_row(tab, 300) == "Holds 99.7 kg"

  tab.store(:local, "settings", `{"precision":"round"}`)
  expect tab.count(css(".progress")) == 1 and not tab.is_visible("Copy rows")
  wait(1s)
  expect copied_row(tab, 300) == "Holds 99 kg"
}
