import test_tabs { css, open_tab }
import ./helpers { paste_rows, pick, read }

with test_tabs

test "the panel starts on the first limit, and says why it's one" {
  tab = open_tab("/")
  expect read(tab, "aside .verdict, aside h2, aside .reason") == [
    "Maximum",
    "220 lb → 99.7 kg",
    "The seller says “holds” and “up to”. A maximum only rounds down.",
  ]
}

test "a ruler shows the exact value, and shades the side that's unsafe" {
  tab = open_tab("/")
  expect read(tab, ".ruler text")
    == ["too high", "99.5", "99.6", "99.7", "99.8", "99.9", "Unrounded: 99.790321 kg"]

  // The figure is at 160, and a step is 68 wide, so 0.903 of a step above it is 221.4.
  expect tab.attribute(css(".ruler .unsafe"), "x")?.starts_with("221.4") == true
  expect tab.attribute(css(".ruler .pointer"), "d")?.starts_with("M 221.4") == true

  pick(tab, "92 cm")
  expect read(tab, ".ruler text")
    == ["too low", "90", "91", "92", "93", "94", "Unrounded: 91.44 cm"]
  expect tab.attribute(css(".ruler .unsafe"), "width")?.starts_with("121.9") == true

  pick(tab, "2.2 m")
  expect tab.count(css(".ruler")) == 1 and tab.count(css(".ruler .unsafe")) == 0
}

test "each rounding and number style is previewed in the sentence, and a press chooses it" {
  tab = open_tab("/")
  pick(tab, "1,587 kg")
  expect read(tab, ".precisions .shown") == ["1,580 kg", "1,587 kg", "1,587 kg"]
  expect read(tab, ".styles .shown") == ["1,587 kg", "1.587 kg", "1 587 kg", "1’587 kg"]
  expect read(tab, ".precisions .excerpt")[0] == "Tows 1,580 kg at up to…"

  tab.click(css(".precisions .option:nth-of-type(1)"))
  tab.click(css(".styles .option:nth-of-type(2)"))
  expect read(tab, "aside h2") == ["3,500 lb → 1.580 kg"]
  expect tab.value("Number style") == "german"
}

test "a kept amount says why it's kept" {
  tab = open_tab("/")
  pick(tab, `65"`)
  expect read(tab, "aside .verdict, aside h2") == ["Screen size", `65"`]
  pick(tab, "PH-48IN")
  expect read(tab, "aside .verdict") == ["Model number"]
  expect tab.count(css(".precisions")) == 0
}

test "a size that the seller gave in metric too says so" {
  tab = open_tab("/")
  paste_rows(tab, [
    "Home | Mat 24 x 36 inches (60cm x 90cm). Weighs 31 lb. Leave 28 in of clearance.",
  ])
  expect read(tab, ".listings .shown") == ["24 x 36 inches", "14 kg", "71.2 cm"]
  pick(tab, "24 x 36 inches")
  expect read(tab, "aside .verdict, aside h2") == ["Already has metric", "24 x 36 inches"]
}

test "an answer that leaves a size beside its twin can be taken back" {
  tab = open_tab("/")
  paste_rows(tab, ["Beauty | Cream SPF 30 | 1.7 fl oz | 50 ml"])
  pick(tab, "30 | 1.7 fl oz")
  tab.click(css("aside .answers .option:nth-of-type(1)"))
  expect read(tab, "aside .verdict, .listings .status") == ["Unchanged", "Already has metric"]
  tab.click("Forget my answer")
  expect read(tab, "aside .verdict") == ["Is the first number a count or a name?"]
}

test "a range can be read as a safe one, and that can be taken back" {
  tab = open_tab("/")
  paste_rows(tab, ["Home | Adjusts 28-48 in"])
  pick(tab, "71-122 cm")
  tab.click("Safe range")
  expect read(tab, ".listings .shown, aside .reason")
    == ["71.2-121 cm", "You chose this reading. Both ends of a safe range round inward."]
  tab.click("Forget my answer")
  expect read(tab, ".listings .shown") == ["71-122 cm"]
}

test "on a phone the panel waits for a pick, and can be closed" {
  tab = open_tab("/")
  tab.resize(390, 800)
  expect not tab.is_visible(css("aside")) and not tab.overflows_horizontally(css("html"))
  pick(tab, "99.7 kg")
  expect tab.is_visible(css("aside"))
  tab.click("Close")
  expect not tab.is_visible(css("aside"))
}

test "the keyboard goes from a mark to the panel, and Escape brings it back" {
  tab = open_tab("/")
  mark = css("#mark-2-2")
  tab.press_in(mark, "enter")
  expect tab.is_focused(css("aside")) and read(tab, "aside h2") == ["36 in → 92 cm"]
  tab.press("escape")
  expect tab.is_focused(mark)
}
