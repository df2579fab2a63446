// The page with "Metric only" on.
import test_tabs { BrowserTab, css, open_tab }
import ./helpers { cells_of, download, paste_rows, paste_sheet, pick, read }

with test_tabs

fn open_with(rows: [Text]) -> BrowserTab {
  tab = open_tab("/")
  paste_rows(tab, rows)
  tab.click("Metric only")
  tab
}

// The descriptions in a download.
fn exported(tab: BrowserTab, button: Str = "Download for upload") -> List<Text> {
  cells_of(download(tab, button: button))[1..].map(row => copy row[2])
}

fn second_run(tab: BrowserTab) -> List<Text> {
  tab.click("Export")
  tab.click("Run it through again")
  notice = read(tab, "dialog [role=status]")
  tab.click("Done")
  notice
}

test "the box is off at first, covers the list, the downloads and the trial, and is saved" {
  tab = open_tab("/")
  paste_rows(tab, ["Home | Shelf 48 in (122 cm) wide"])
  tab.type("Try a sentence", "Shelf 48 in (122 cm) wide")
  expect not tab.is_checked("Metric only") and exported(tab) == ["Shelf 48 in (122 cm) wide"]

  tab.click("Metric only")
  expect read(tab, ".trial .shown, .listings .shown") == ["122 cm", "122 cm"]
  expect read(tab, ".trial .prose, .listings .prose")
    .all(it => it.replace(" ", "") == "Shelf48in(122cm)122cmwide")
  expect read(tab, ".listings del, .listings .status") == ["48 in (122 cm)", "Ready"]
  expect read(tab, ".totals strong") == ["1", "0", "0", "0"]
  expect exported(tab) + exported(tab, button: "Download CSV")
    == ["Shelf 122 cm wide", "Shelf 122 cm wide"]

  tab.reload()
  expect tab.is_checked("Metric only") and exported(tab) == ["Shelf 122 cm wide"]
  tab.click("Metric only")
  expect exported(tab) == ["Shelf 48 in (122 cm) wide"]
}

// This is just what the release before the box wrote.
test "the box is off for a catalog that was saved before there was one" {
  tab = open_tab("/")
  tab.store(
    :local,
    "catalog",
    `{"products":[{"id":13,"listing":{"reference":"S1","category":"Home","description":"Shelf 48 in (122 cm) wide"},"is_sample":false}],"next_id":14}`,
  )
  tab.store(
    :local,
    "settings",
    `{"style":"german","precision":"fine","phrases":[],"asked_trades":[],"answers":{}}`,
  )
  tab.reload()
  expect not tab.is_checked("Metric only") and tab.value("Number style") == "german"
  expect exported(tab) == ["Shelf 48 in (122 cm) wide"]
  tab.click("Metric only")
  expect exported(tab) == ["Shelf 122 cm wide"]
}

test "a shortened pair says why, and can be kept and shortened again" {
  tab = open_with(["Home | Mat 24 x 36 inches (60cm x 90cm). Weighs 31 lb."])
  pick(tab, "60cm x 90cm")
  expect read(tab, "aside .verdict, aside h2, aside .reason") == [
    "Shortened to metric",
    "24 x 36 inches (60cm x 90cm) → 60cm x 90cm",
    "The seller gave this size in both systems, so only their own metric figure stays.",
  ]

  tab.click("Keep as written")
  expect exported(tab) == ["Mat 24 x 36 inches (60cm x 90cm). Weighs 14 kg."]
  expect read(tab, "aside .verdict") == ["Kept by you"]
  tab.click("Forget my answer")
  expect exported(tab) == ["Mat 60cm x 90cm. Weighs 14 kg."]
}

test "a pair is previewed and written in each number style, and a second run leaves it" {
  tab = open_with([
    "Home | Pole 6 ft (1.83 m)",
    "Home | Pole 48 in (1,220 mm)",
    "Home | Pole 1.83 m",
  ])
  pick(tab, "1,220 mm")
  expect read(tab, ".styles .shown") == ["1,220 mm", "1.220 mm", "1 220 mm", "1’220 mm"]
  tab.type("Number style", "german")
  expect exported(tab) == ["Pole 1,83 m", "Pole 1.220 mm", "Pole 1.83 m"]
  expect second_run(tab) == ["A second run changed 0 of 3 descriptions."]
}

test "a pair that stays whole says why" {
  unequal = "The metric amount beside it isn't its equal, within 5% or 5 °C."
  says_more = "Shortening it would lose or change something else that the text says."
  (text, imperial, reason) = each(
    ("Cable 6 ft (3.5 mm)", "6 ft", unequal),
    ("Cord 6 ft (2 m)", "6 ft", unequal),
    ("1 inch = 2.54 cm", "1 inch", says_more),
    ("Bench 48 in (122 cm with arms)", "48 in", says_more),
    (
      "Max load 220 lb (100 kg)",
      "220 lb",
      "It's a maximum, and the seller's metric figure is above it.",
    ),
  )
  tab = open_with(["Home | {text}"])
  pick(tab, imperial)
  expect read(tab, "aside .reason") == ["This pair stays whole. {reason}"]
  expect exported(tab) == [text] and read(tab, ".totals strong") == ["0", "0", "1", "0"]
}

test "the two pairs of a safe range stay whole together, and each says why" {
  text = `Fits 28" (71 cm) to 48" (121 cm)`
  tab = open_with(["Home | {text}"])
  expect exported(tab) == [text]
  (imperial, reason) = each(
    (`28"`, "It's a safe range, and the seller's metric figures may go outside it."),
    (`48"`, "It's part of one limit with another pair, which can't be shortened."),
  )
  pick(tab, imperial)
  expect read(tab, "aside .reason") == ["This pair stays whole. {reason}"]
}

test "only the ticked cells of a sheet are shortened, each under its heading" {
  tab = open_tab("/")
  size = `24" x 36" (61 cm x 91 cm)`
  header = "Description\tDimensions\tSupplier Note\tMax Load"
  paste_sheet(tab, "{header}\nMat\t{size}\t{size}\t220 lb (100 kg)", 1, toggled: [
    "Dimensions", "Max Load",
  ])
  tab.click("Metric only")
  expect cells_of(download(tab))[1] == ["Mat", "61 cm x 91 cm", size, "220 lb (100 kg)"]
}

test "an answer that would shorten a pair shows the sentence that it gives" {
  tab = open_with(["Beauty | Cream SPF 30 | 1.7 fl oz | 50 ml jar"])
  pick(tab, "30 | 1.7 fl oz")
  expect read(tab, "aside .answers .excerpt")[0] == "…SPF 30 | 50 ml jar"
  tab.click(css("aside .answers .option:nth-of-type(1)"))
  expect exported(tab) == ["Cream SPF 30 | 50 ml jar"]
}

test "one pair of a sentence can be kept, and is still kept when the result is pasted back alone" {
  tab = open_with([`Home | Box 10" (25 cm) x 8" (20 cm) x 10" or 25 cm, weighs 31 lb`])
  pick(tab, "20 cm")
  tab.click("Keep as written")
  kept = `Box 25 cm x 8" (20 cm) x 25 cm, weighs 14 kg`
  expect exported(tab) == [kept] and read(tab, ".listings .status") == ["Ready"]
  expect second_run(tab) == ["A second run changed 0 of 1 description."]

  file = download(tab)
  tab.click("Remove all")
  tab.reload()
  paste_sheet(tab, file, 1)
  expect download(tab) == file
  pick(tab, `8" (20 cm)`)
  tab.click("Forget my answer")
  expect exported(tab) == ["Box 25 cm x 20 cm x 25 cm, weighs 14 kg"]
}

test "an amount that was kept with the box off is kept beside a shortened pair, and only then" {
  tab = open_tab("/")
  paste_rows(tab, [
    `Home | The 12" Classic is 14 in (36 cm) wide`,
    `Home | The 12" Classic is 15 in wide`,
  ])
  tab.click(css("#mark-13-0"))
  tab.click("Keep as written")
  off: List<Text> = [`The 12" Classic is 14 in (36 cm) wide`, "The 30.5 cm Classic is 38 cm wide"]
  expect exported(tab) == off

  // The second is now the first one's sentence, as that comes out.
  tab.click("Metric only")
  expect exported(tab) == [`The 12" Classic is 36 cm wide`, `The 12" Classic is 38 cm wide`]
  expect second_run(tab) == ["A second run changed 0 of 2 descriptions."]
  tab.click("Metric only")
  expect exported(tab) == off

  tab.click("Forget my answer")
  tab.click("Metric only")
  expect exported(tab) == ["The 30.5 cm Classic is 36 cm wide", off[1]]
}

test "the longest description that's allowed has each of its pairs shortened" {
  set_time_limit(120s)
  tab = open_with(["Home | {"4 ft (1.2 m) rod. ".repeat(1_111).trim()}"])
  expect exported(tab) == ["1.2 m rod. ".repeat(1_111).trim()]
}

test "two tabs share the box, and what's kept beside a pair" {
  tab = open_with([`Home | Box 10" (25 cm) x 8" (20 cm)`])
  other = open_tab("/")
  pick(other, "20 cm")
  other.click("Keep as written")
  expect tab.is_checked("Metric only") and other.is_checked("Metric only")
  expect exported(tab) + exported(other) == [`Box 25 cm x 8" (20 cm)`, `Box 25 cm x 8" (20 cm)`]
}
