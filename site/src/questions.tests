import test_tabs { BrowserTab, css, open_tab }
import ./helpers { cells_of, download, open_section, paste_rows, paste_sheet, pick, read }

with test_tabs

fn open_questions() -> BrowserTab {
  tab = open_tab("/")
  open_section(tab, 2)
  tab
}

// Presses a choice on the card that's in this place, counting from 1.
fn answer(tab: BrowserTab, card: Int, label: Str) {
  tab.click(css(".case:nth-of-type({card}) .label", text: label))
}

test "each held amount is asked about, and each choice shows its sentence" {
  tab = open_questions()
  expect read(tab, ".case h2") == [
    "Ounces of weight or of volume?",
    "Is the first number a count or a name?",
    "Which kind of limit?",
    "Ounces of weight or of volume?",
  ]
  expect read(tab, ".case:nth-of-type(1) .option .shown") == ["340 g", "355 ml", "12 oz"]
  expect read(tab, ".case:nth-of-type(3) .option .shown")
    == ["113 kg", "113.4 kg", "113.4 kg", "250 lb"]
}

test "an answered question stays in its place, and can be asked again" {
  tab = open_questions()
  answer(tab, 1, "Volume")
  expect read(tab, ".case .sentence")[0] == "Raw honey in a 355 ml jar. Store at 10-21 °C."
  expect read(tab, ".totals strong") == ["12", "10", "6", "3"]
  tab.click("Ask again")
  expect read(tab, ".totals strong") == ["11", "10", "6", "4"]
}

test "one answer can lead to another question, which a double click doesn't answer" {
  tab = open_questions()
  tab.double_click(css(".label", text: "Yes, a count or a name"))
  expect read(tab, ".case h2")[1] == "Ounces of weight or of volume?"
  answer(tab, 2, "Volume")
  expect read(tab, ".case .sentence .shown")[1] == "6-325 ml"
}

test "a category's ounces can be answered together, and that can be undone" {
  tab = open_questions()
  tab.click("All in Grocery are weights")
  expect read(tab, ".case .sentence .shown") == ["6-11 oz", "250 lb"]
  tab.click("Undo")
  expect read(tab, ".case .sentence .shown") == ["12 oz", "6-11 oz", "250 lb", "17 oz"]

  tab.click("All in Grocery are volumes")
  open_section(tab, 1)
  expect read(tab, "#mark-3-0 .shown, #mark-11-0 .shown") == ["355 ml", "500 ml"]
}

test "answers outlast a reload, and reach another tab" {
  tab = open_questions()
  other = open_tab("/")
  answer(tab, 1, "Weight")
  pick(other, "250 lb")
  other.click(css("aside .label", text: "Maximum"))
  answer(tab, 2, "Keep as written")
  answer(tab, 3, "Keep as written")
  tab.reload()
  expect read(other, ".totals strong") == ["12", "11", "8", "0"]
  expect read(tab, ".totals strong") == ["12", "11", "8", "0"]
  open_section(tab, 2)
  expect tab.is_visible("Nothing is waiting")
}

test "a measurement can be read as a limit, and that can be taken back" {
  tab = open_tab("/")
  pick(tab, "4.1 kg")
  tab.click("Maximum")
  expect read(tab, "aside h2, aside .reason")
    == ["9 lb → 4.08 kg", "You chose this reading. A maximum only rounds down."]
  tab.click("Forget my answer")
  expect read(tab, "aside h2") == ["9 lb → 4.1 kg"]
}

test "ounces that weren't asked about can still be corrected" {
  tab = open_tab("/")
  pick(tab, "470 ml")
  tab.click("It's a weight")
  expect read(tab, "aside h2") == ["16 oz → 450 g"]
}

test "a stated limit can only be kept, and the panel stays on it" {
  tab = open_tab("/")
  expect read(tab, ".corrections button") == ["Keep as written"]
  tab.click("Keep as written")
  expect read(tab, "aside .verdict, aside h2") == ["Kept by you", "220 lb"]
}

test "a weight that isn't explained rounds down until the editor says that it's no load" {
  tab = open_tab("/")
  paste_rows(tab, ["Furniture | A bench, 220 lb"])
  expect read(tab, "aside .verdict, aside h2") == ["Possible load", "220 lb → 99.7 kg"]
  tab.click("Measurement")
  expect read(tab, "aside .verdict, aside h2") == ["Measurement", "220 lb → 100 kg"]
}

test "a model number offers nothing to correct" {
  tab = open_tab("/")
  pick(tab, "2.2 m")
  expect tab.count(css(".corrections button")) == 4
  pick(tab, "PH-48IN")
  expect tab.count(css(".corrections button")) == 0
}

test "a long list of questions comes twenty at a time, and a repeated one comes once" {
  tab = open_tab("/")
  paste_rows(tab, List.filled_by(25, at => "Food | A {at + 1} oz jar") + ["Food | A 1 oz jar"])
  open_section(tab, 2)
  expect read(tab, ".case small")[..2] == ["Food · asked 2 times", "Food"]
  expect read(tab, ".batch span") == ["All 26 unclear ounces in Food are"]
  expect tab.count(css(".case")) == 20
  tab.click("Show more of the other 5")
  expect tab.count(css(".case")) == 25
}

test "a list of sizes is one question, and its answer is previewed and applied whole" {
  tab = open_tab("/")
  paste_rows(tab, [`Toys | 3/8", 7/16" and 5/8" sockets`])
  open_section(tab, 2)
  expect read(tab, "[role=tab] .badge") == ["1"]
  expect read(tab, ".case h2, .case small") == ["Trade size or measurement?", "Toys"]
  expect read(tab, ".case .option .excerpt")
    == ["9.5 mm, 11.1 mm and 16 mm sockets", `3/8", 7/16" and 5/8" sockets`]

  answer(tab, 1, "A measurement")
  expect read(tab, ".case .sentence") == ["9.5 mm, 11.1 mm and 16 mm sockets"]
  tab.click("Ask again")
  expect read(tab, ".totals strong") == ["0", "0", "0", "3"]
  answer(tab, 1, "A measurement")

  open_section(tab, 1)
  pick(tab, "11.1 mm")
  tab.click("Keep as written")
  expect read(tab, ".totals strong") == ["0", "0", "3", "0"]
  tab.click("Forget my answer")
  expect read(tab, ".totals strong") == ["0", "0", "0", "3"]
}

test "a weight in a warning is asked about, and a clearance in an instruction is explained" {
  tab = open_tab("/")
  paste_rows(tab, [
    `Appliances | Mount 28" above a gas cooktop.`,
    "Baby | Do not use if child weighs more than 33 lb.",
  ])
  expect read(tab, "aside .verdict, aside h2, aside .reason") == [
    "Minimum",
    `28" → 71.2 cm`,
    "The seller says “mount” and “above”. A minimum only rounds up.",
  ]

  open_section(tab, 2)
  expect read(tab, ".case h2") == ["Which kind of limit?"]
  answer(tab, 1, "Maximum")
  expect read(tab, ".case .sentence") == ["Do not use if child weighs more than 14.9 kg."]
}

test "a load before a trade's noun is asked about once, and then rounds down" {
  tab = open_tab("/")
  paste_rows(tab, ["Office | Each drawer holds up to 50 lb and fits letter size paper."])
  open_section(tab, 2)
  expect read(tab, ".case h2") == ["Trade size or measurement?"]
  expect read(tab, ".case .option .shown") == ["22.6 kg", "50 lb"]
  answer(tab, 1, "A measurement")
  expect read(tab, ".totals strong") == ["0", "1", "0", "0"]

  open_section(tab, 1)
  pick(tab, "22.6 kg")
  expect read(tab, "aside .verdict, aside h2") == ["Maximum", "50 lb → 22.6 kg"]
}

test "a list before a limit is kept at home, and is one question elsewhere" {
  tab = open_tab("/")
  paste_rows(tab, [
    `Electronics | Fits TVs 32", 43", 50" and 55" up to 88 lb.`,
    `Toys | Fits TVs 50" and 55" up to 88 lb.`,
  ])
  expect read(tab, ".totals strong") == ["0", "2", "4", "2"]
  open_section(tab, 2)
  expect read(tab, ".case h2, .case small") == ["Trade size or measurement?", "Toys"]
  answer(tab, 1, "A measurement")
  expect read(tab, ".case .sentence") == ["Fits TVs 127 cm and 140 cm up to 39.9 kg."]
  tab.click("Ask again")
  expect read(tab, ".totals strong") == ["0", "2", "4", "2"]
}

test "an amount that's too small to write is asked about, and a rounder precision converts it" {
  tab = open_tab("/")
  paste_rows(tab, [`Tools | Shim stock, 0.001" x 120"`])
  open_section(tab, 2)
  expect read(tab, ".case h2, .case .label") == ["Too small to write", "Keep as written"]
  tab.click("Round")
  expect tab.is_visible("Nothing is waiting")
}

test "a run of sizes is one mark and one question, and its result survives being pasted back" {
  tab = open_tab("/")
  paste_rows(tab, [
    "Furniture | Requires 30 / 36 / 42 in of clearance",
    "Sports | Dumbbells 5 | 10 | 15 lb",
    "Furniture | Capacity 250 / 300 lb",
    "Furniture | Shelves: 4 / 48 in wide",
    "Kitchen | Tumblers 12 / 16 / 20 oz",
  ])
  expect read(tab, "aside .verdict, aside h2")
    == ["Minimum", "30 / 36 / 42 in → 76.2 / 92 / 107 cm"]

  open_section(tab, 2)
  expect read(tab, ".case h2") == [
    "Is the first number a count or a name?",
    "Is the first number a count or a name?",
    "Ounces of weight or of volume?",
  ]
  answer(tab, 1, "No, a size")
  answer(tab, 2, "Yes, a count or a name")
  answer(tab, 3, "Volume")
  results = read(tab, ".case .sentence")
  expect results
    == ["Capacity 113 / 136 kg", "Shelves: 4 / 122 cm wide", "Tumblers 355 / 470 / 590 ml"]

  paste_rows(tab, results.map(result => "Furniture | {result}"))
  open_section(tab, 1)
  expect read(tab, ".listings .shown") == [
    "76.2 / 92 / 107 cm",
    "2.26 | 4.5 | 6.8 kg",
    "113 / 136 kg",
    "4 / 122 cm",
    "355 / 470 / 590 ml",
  ]
}

test "three numbers or more can be models before a size, and each answer shows its sentence" {
  tab = open_tab("/")
  paste_rows(tab, [
    "Electronics | Charger for iPhone 13 / 14 / 15 | 6 ft",
    "Kitchen | Pots 1.5, 3 qt",
  ])
  open_section(tab, 2)
  expect read(tab, ".case:nth-of-type(1) .label")
    == ["Yes, a count or a name", "Only the last is a size", "No, a size", "Keep as written"]
  expect read(tab, ".case:nth-of-type(1) .option .shown") == [
    "13 / 4.3 / 4.6 | 1.83 m",
    "13 / 14 / 15 | 1.83 m",
    "4 / 4.3 / 4.6 | 1.83 m",
    "13 / 14 / 15 | 6 ft",
  ]
  expect read(tab, ".case:nth-of-type(2) .label")
    == ["Yes, a count or a name", "No, a size", "Keep as written"]

  answer(tab, 1, "Only the last is a size")
  answer(tab, 2, "No, a size")
  results = read(tab, ".case .sentence")
  expect results == ["Charger for iPhone 13 / 14 / 15 | 1.83 m", "Pots 1.42, 2.84 L"]

  tab.reload()
  paste_rows(tab, results.map(result => "Electronics | {result}"))
  open_section(tab, 1)
  expect read(tab, ".listings .shown") == ["13 / 14 / 15 | 1.83 m", "1.42, 2.84 L"]
  expect read(tab, ".totals strong") == ["2", "0", "0", "0"]
}

test "a size after a name is explained by its own limit, which can't be turned round" {
  tab = open_tab("/")
  paste_rows(tab, [`Decor | Mount for zone 2 - 28" above`])
  tab.click(css("aside .label", text: "Yes, a count or a name"))
  expect read(tab, "aside .verdict, aside h2, aside .reason") == [
    "Minimum",
    `2 - 28" → 2 - 71.2 cm`,
    "The seller says “mount” and “above”. A minimum only rounds up.",
  ]
  expect read(tab, ".corrections button") == ["Keep as written", "Forget my answer"]
}

test "undoing the answers for a category's ounces keeps what was said since" {
  tab = open_questions()
  tab.click("All in Grocery are weights")
  open_section(tab, 1)
  tab.click(css("#mark-3-0"))
  tab.click("Keep as written")
  tab.click("Undo")
  expect read(tab, "#mark-3-0.tone-kept .shown, #mark-11-0.tone-held .shown") == ["12 oz", "17 oz"]
}

test "an answer about ounces reaches only the products with the same description" {
  tab = open_tab("/")
  honey = "Grocery | Honey. Size: 12 oz."
  paste_rows(tab, [honey, honey, "Grocery | Apple juice. Size: 12 oz."])
  open_section(tab, 2)
  expect read(tab, ".case small") == ["Grocery · asked 2 times", "Grocery"]

  answer(tab, 1, "Weight")
  expect read(tab, ".case .sentence") == ["Honey. Size: 340 g.", "Apple juice. Size: 12 oz."]
  expect read(tab, ".totals strong") == ["2", "0", "0", "1"]
  answer(tab, 2, "Volume")
  expect read(tab, ".case .sentence") == ["Honey. Size: 340 g.", "Apple juice. Size: 355 ml."]

  tab.reload()
  open_section(tab, 1)
  expect read(tab, ".listings .shown") == ["340 g", "340 g", "355 ml"]
}

test "a correction of the ounces doesn't reach another description either" {
  tab = open_tab("/")
  paste_rows(tab, ["Clothing | Scarf. Size: 12 oz.", "Clothing | Dye. Size: 12 oz."])
  tab.click(css("#mark-14-0"))
  tab.click("It's a volume")
  expect read(tab, ".listings .shown") == ["340 g", "355 ml"]
  tab.click("Forget my answer")
  expect read(tab, ".listings .shown") == ["340 g", "340 g"]
}

test "one question about a count leads to one about ounces for each description, and each stays" {
  tab = open_tab("/")
  paste_rows(tab, ["Grocery | Honey. In 6-12 oz cans.", "Grocery | Juice. In 6-12 oz cans."])
  open_section(tab, 2)
  expect read(tab, ".case small") == ["Grocery · asked 2 times"]
  answer(tab, 1, "Yes, a count or a name")
  answer(tab, 2, "Volume")
  answer(tab, 1, "Weight")
  expect read(tab, ".case .sentence") == ["Honey. In 6-340 g cans.", "Juice. In 6-355 ml cans."]
}

test "ounces that were once corrected for their sentence are asked about, and the page says why" {
  tab = open_tab("/")
  paste_rows(tab, ["Clothing | Dye. Size: 12 oz."])
  tab.store(:local, "settings", `{"answers":{"clothing / : size [12 oz] #":{"is_fluid":true}}}`)
  expect read(tab, "aside .reason")
    == ["You once corrected the ounces of this sentence, but maybe for another product."]
  tab.click(css("aside .label", text: "Volume"))
  expect read(tab, ".listings .shown") == ["355 ml"]
}

test "two rows with one description make two questions about ounces, and each shows its title" {
  tab = open_tab("/")
  paste_sheet(
    tab,
    "Category,Title,Description\nGrocery,Honey,Size: 12 oz.\nGrocery,Apple juice,Size: 12 oz.",
    2,
  )
  open_section(tab, 2)
  expect read(tab, ".case .heading") == ["Description · Honey", "Description · Apple juice"]
  answer(tab, 1, "Weight")
  expect cells_of(download(tab, button: "Download CSV"))[1..]
    == [["Grocery", "Honey", "Size: 340 g.", "0"], ["Grocery", "Apple juice", "Size: 12 oz.", "1"]]
}

test "each ticked cell has its questions, which the row counts together" {
  tab = open_tab("/")
  text = "SKU,Title,Description,Size,Note\nJ1,Jam 9 oz,A 6 ft vine,8 oz,7 oz\nJ2,,,6 oz,"
  paste_sheet(tab, text, 2, toggled: ["Size"])
  expect read(tab, ".listings .status, [role=tab] .badge") == ["3", "Waiting", "Waiting"]
  expect cells_of(download(tab, button: "Download CSV")).map(row => copy row[5])
    == ["Open questions", "2", "1"]
  open_section(tab, 2)
  expect read(tab, ".case .heading") == ["Title · Jam 9 oz", "Size · Jam 9 oz", "Size · J2"]
  expect read(tab, ".case small") == ["J1", "J1", ""]
  answer(tab, 2, "Volume")
  expect read(tab, ".case .sentence") == ["Jam 9 oz", "237 ml", "6 oz"]
}

test "a count under a column's heading is asked about, and stays in the upload file" {
  tab = open_tab("/")
  header = "SKU,Description,Package Contents"
  paste_sheet(tab, "{header}\n1,A lamp,2 x 6 ft cable", 1, toggled: ["Package Contents"])
  expect cells_of(download(tab))[1] == ["1", "A lamp", "2 x 6 ft cable"]
  open_section(tab, 2)
  expect read(tab, ".case h2") == ["Is the first number a count or a name?"]
  answer(tab, 1, "Yes, a count or a name")
  expect cells_of(download(tab))[1] == ["1", "A lamp", "2 x 1.83 m cable"]
}
