import csv
import test_tabs { BrowserTab, css }

// Every kind of space comes back as a plain one.
pub fn read(tab: BrowserTab, selector: Str) -> List<Text> { tab.texts(css(selector)) }

// Presses the mark in the table that shows these words.
pub fn pick(tab: BrowserTab, shown: Str) { tab.click(css(".listings .shown", text: shown)) }

// The sections are counted from 1, since a tab's label may have a number in it.
pub fn open_section(tab: BrowserTab, position: Int) {
  tab.click(css("[role=tab]:nth-of-type({position})"))
}

// Replaces the samples with these rows, each of which is like "Category | Description".
pub fn paste_rows(tab: BrowserTab, rows: [Text]) {
  tab.click("Paste yours")
  tab.paste(css("dialog textarea"), rows.join("\n"))
  tab.click("Add {rows.size.with_noun("description")}")
}

// Adds a sheet that has this many rows, after pressing the checkboxes of these columns.
pub fn paste_sheet(tab: BrowserTab, text: Str, rows: Int, toggled: [Text] = []) {
  tab.click("Paste yours")
  tab.paste(css("dialog textarea"), text)
  for heading in toggled { tab.click("Convert {heading}") }
  tab.click("Add {rows.with_noun("description")}")
}

// The file that a button of the export gives.
pub fn download(tab: BrowserTab, button: Str = "Download for upload") -> Text {
  tab.click("Export")
  tab.click(button)
  tab.click("Done")
  (tab.downloads().last() else panic("a file was downloaded")).text()
}

// The cells of a CSV, where the space before a unit is a plain one.
pub fn cells_of(text: Str, separator: csv.Separator = ',') -> List<List<Text>> {
  csv.rows(text.replace("\u{a0}", " "), separator) catch _ { panic("that's no CSV") }
}

pub const shop_sheet = """
  SKU,Category,Title,Bullet 1,Description,Tags,Price
  007,Furniture,"Oak bench, 48 in",Holds 220 lb,Seat is 18 in high.,48 in," 199.00"
  008,Garden,"Hose, 50 ft",,,,29.00
  009,Garden,,,,,5.00
  """
