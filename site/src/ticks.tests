import test_tabs { BrowserTab, css, open_tab }
import ./helpers { cells_of, download, open_section, paste_sheet, pick, read, shop_sheet }

with test_tabs

fn ticked(tab: BrowserTab) -> List<Text> {
  read(tab, ".ticks label").filter(heading => tab.is_checked("Convert {heading}"))
}

test "prose starts ticked, and the reference, the category and the description can't be changed" {
  tab = open_tab("/")
  tab.click("Paste yours")
  tab.paste(css("dialog textarea"), shop_sheet)
  expect ticked(tab) == ["Title", "Bullet 1", "Description"]
  expect read(tab, ".ticks label").filter(heading => tab.is_disabled("Convert {heading}"))
    == ["SKU", "Category", "Description"]

  tab.click("Convert Tags")
  expect read(tab, ".preview .heading") == ["Title", "Bullet 1", "Description", "Tags", "Title"]
}

test "the ticks can be changed later, outlast a reload, and are kept by the next paste" {
  tab = open_tab("/")
  paste_sheet(tab, shop_sheet, 3)
  open_section(tab, 4)
  tab.click("Convert Title")
  tab.click("Convert Tags")
  tab.reload()
  paste_sheet(tab, shop_sheet, 3)
  open_section(tab, 4)
  expect ticked(tab) == ["Bullet 1", "Description", "Tags"]
  row = cells_of(
    `007,Furniture,"Oak bench, 48 in",Holds 99.7 kg,Seat is 46 cm high.,122 cm," 199.00"`
  )[0]
  expect cells_of(download(tab))[each(1, 4)] == row
}

test "a heading is the label of its cells, and an answer stays under it" {
  tab = open_tab("/")
  labels: List<Text> = [
    "Max User Weight", "Minimum Clearance", "Depth", "Screen Size", "Model", "Width (in)",
  ]
  header = "SKU,Category,Description,{labels.join(",")}"
  rows = `B1,Beauty,,330 lb,,,,,` + "\n" + `E1,Electronics,,,28 in,28 in,"55""",500LB,36`
  paste_sheet(tab, "{header}\n{rows}", 2, toggled: labels)
  expect read(tab, ".totals strong") == ["1", "2", "2", "0"]
  expect cells_of(download(tab)) == cells_of(
    "{header}\nB1,Beauty,,149.6 kg,,,,,\nE1,Electronics,,,71.2 cm,71 cm,\"55\"\"\",500LB,36"
  )

  pick(tab, "71 cm")
  tab.click("Keep as written")
  paste_sheet(tab, "{header}\nE2,Electronics,,,\"28 in\n9 ft\",28 in,,,", 1)
  expect cells_of(download(tab))[2..].map(row => row[4..6].join("|"))
    == ["71.2 cm|28 in", "71.2 cm\n2.75 m|28 in"]
}

test "a column with a cell that's too long can be kept, but not ticked" {
  tab = open_tab("/")
  text = "SKU,Description,Features\nA1,6 ft,{"x".repeat(20_001)}"
  tab.click("Paste yours")
  tab.paste(css("dialog textarea"), text)
  expect read(tab, "dialog .alert") == ["Row 1 has over 20,000 characters under “Features”."]
  expect tab.is_disabled("Add 0 descriptions")
  tab.click("Convert Features")
  tab.click("Add 1 description")

  open_section(tab, 4)
  tab.click("Convert Features")
  expect read(tab, ".sheet-ticks .alert")
    == ["“Features” can't be ticked, since one of its cells has over 20,000 characters."]
  expect ticked(tab) == ["Description"]
  expect cells_of(download(tab)) == cells_of(text.replace("6 ft", "1.83 m"))

  open_section(tab, 1)
  tab.click("Paste yours")
  tab.paste(css("dialog textarea"), "SKU,Description,Features\nA2,,")
  tab.click("Convert Features")
  expect read(tab, "dialog .alert")
    == ["A row that's already in this sheet has over 20,000 characters in a ticked cell."]
}
