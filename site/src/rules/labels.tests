import ./figures { Precision }
import ./helpers {
  grams_in_pound, is_just_above, is_just_below, metric, metric_under, one_of, read_back,
  rewrite_under, verdicts_under,
}
import ./marks { Format }
import ./rewriting { Rules }

test "a heading marks a load or a clearance, however it's spelled" {
  load = each(
    "Max User Weight",
    "max_load",
    "WeightCapacity",
    "Weight Limit (lbs)",
    "Wt. (max)",
    "Weight Supported",
  )
  expect metric_under(load, "330 lb", "Beauty") == "149.6 kg"
  expect metric_under("Depth", "330 lb", "Beauty") == "149.7 kg"
}

test "it marks every amount in the cell, whatever lines and headings come between" {
  heading = each("Minimum Clearance", "CLEARANCE", "min-height", "Required Space (in)")
  expect metric_under(heading, "28 in\n9 ft", "Beauty") == "71.2 cm\n2.75 m"
  expect metric_under(heading, "Sides:\n28 in\n\nDimensions: 28 in. Top 9 ft!", "Beauty")
    == "Sides:\n71.2 cm\n\nDimensions: 71.2 cm. Top 2.75 m!"
  expect metric_under("Depth", "28 in\n9 ft", "Beauty") == "71 cm\n2.74 m"
}

test "a cell whose own words go against its heading is asked about" {
  (heading, cell) = each(
    ("Minimum Clearance", "up to 28 in"),
    ("Max Load", "at least 220 lb"),
    ("Max Height", `mount 28" above`),
    ("Min/Max Height", "28 in"),
    ("Stop when child weighs", "22 lb"),
  )
  expect verdicts_under(heading, cell, "Beauty") == [:held(:limit)]
}

test "a heading can't round up a load that the cell speaks of" {
  own = each("Weight", "Item Weight", "Weight (lb)")
  expect metric_under(own, "220 lb", "Furniture") == "100 kg"
  expect metric_under(
    own,
    each("220 lb, can handle 220 lb", "220 lb\nRider:\n220 lb", "220 lb\n220 lb rider"),
    "Toys",
  )
    .trim_suffix(" rider")
    .ends_with("99.7 kg")
  expect metric_under("Min Height", "28 in, 220 lb", "Beauty") == "71.2 cm, 220 lb"
  expect metric_under("Min Weight", "22 lb per child", "Beauty") == "10 kg per child"
}

test "a bare number stays, with no question" {
  expect verdicts_under(each("Width (in)", "Max Load (lb)"), each("36", "24 x 36", "2-3"), "Beauty")
    == []
}

test "a lone amount is read as it would be after its heading and a colon" {
  heading = each(
    "Depth",
    "Max Height",
    "Min Weight",
    "Ground Clearance",
    "Height Limit",
    "Operating Range",
    "Net Weight",
    "Weight",
    "Rider Weight",
    "Distance to wall",
    "Oven Safe",
    "Capacity",
  )
  cell = each(`28"`, "220 lb", "22-48 lb", `20-28"`, "450°F", "5 gal")
  expect "{heading}: {metric_under(heading, cell, "Toys")}"
    == metric("{heading}: {cell}", category: "Toys")
}

const openings: List<Text> = [
  "", "- ", "Top: ", "About ", "Rear\n", "Sides:\n", "\n\n", "Weighs ", "Dimensions: ", "Min ",
  "Up to ", "Yes. ", "<p>", "Measures ", "</p>", "Net weight:\n", "Fits ", "Over ",
]

test "whatever else a cell says, no load under its heading rounds up, and no clearance down" (
  words: List<u8>,
  number: u16,
  precision: Precision,
) {
  (heading, unit, scale) = each(("Max Load", "lb", grams_in_pound), ("Clearance", "ft", 304.8))
  opening = words[..min(words.size, 4)].map(it => one_of(openings, it)).join("")
  rules = Rules { format: Format { precision } }
  amount = Int(number) % 3000 + 1
  [mark] = rewrite_under(heading, "{opening}{amount} {unit}", "Beauty", rules: rules).marks
    else panic("the cell has one amount")
  if mark.verdict == :held(:limit) {
    expect ["Min", "Up to"].any(it => opening.contains(it))
    return
  }

  (shown, exact) = (read_back(mark.shown, rules.format), F64(amount) * scale)
  expect if unit == "lb" { is_just_below(shown, exact) } else { is_just_above(shown, exact) }
}

test "under a model's label, all that's in the cell stays, with no question" {
  heading = each(
    "Model",
    "MODEL NO.",
    "Model #",
    "Model Name",
    "item_model_number",
    "Compatible Models (US)",
    "Variant SKU",
    "MPN",
    "P/N",
    "Manufacturer Part Number",
    "Item #",
    "ProductCode",
    "Model 2",
    "Mfr #",
    "Fits Models",
  )
  cell = each("500LB", "500 lb", "XR 12in", "500LB, 600LB\n\nNew: 12FT", `Oak 48" bench`, "12 oz")
  expect metric_under(heading, cell, "Beauty") == cell
  expect verdicts_under(heading, cell, "Beauty").all(verdict => verdict == :locked(:model_number))
}

test "a heading that only mentions a model asks about what's written like one" {
  heading =
    each("Model Height", "Max Load by Model", "Weight per SKU", "Model / Series", "Vendor Code")
  expect verdicts_under(heading, "500LB", "Beauty") == [:held(:no_unit)]
  expect verdicts_under(heading, "500 lb", "Beauty") is [:convert(_)]
  expect verdicts_under(each("Item Weight", "Part Length", "Style"), "500LB", "Beauty")
    is [:convert(_)]
}

test "a heading marks every trade size in the cell, which is kept at home and asked about elsewhere" {
  heading = each(
    "Screen Size",
    "display_size",
    "Screen Size (in)",
    "Fits TVs",
    "Screen (rear)",
    "Max TV Size",
  )
  cell = each(`55"`, "15.6 in", `43", 50" or 55"`, "Small: 43 in\n\nLarge: 55 in", `About 32-55"`)
  expect metric_under(heading, cell, "Electronics") == cell
  expect verdicts_under(heading, cell, "Electronics").all(it => it == :locked(:trade_size))
  expect verdicts_under(heading, cell, "Toys").all(it => it == :held(:trade_size))
}

test "a size that may be a measurement too is asked about" {
  (heading, cell) = each(
    ("Screen Diameter", `26"`),
    ("TV Compatibility", `32-55"`),
    ("Min TV Size", `32"`),
    ("Screen Size", `48" wide`),
  )
  expect verdicts_under(heading, cell, "Electronics") == [:held(:trade_size)]
}

test "a trade's noun in a heading doesn't lock a measurement of something else" {
  heading = each("Screen Width", "Height with Screen", "TV Stand Size", "Laptop Sleeve")
  expect metric_under(heading, "28 in", "Electronics") == "71 cm"
  expect metric_under("Screen Size", `55", 30 lb`, "Electronics") == `55", 13.6 kg`
}

test "a heading bears on ounces, a change in temperature and a version as a label in prose does" {
  expect metric_under("Net Weight", "12 oz", "Grocery") == "340 g"
  expect verdicts_under(each("Size", "Volume"), "12 oz", "Grocery") == [:held(:ounces)]
  expect verdicts_under("Volume", "12 oz", "Electronics") == [:held(:ounces)]
  expect verdicts_under("Accuracy", "2°F", "Beauty") == [:held(:unreadable)]
  expect metric_under("Accuracy", "±9°F", "Beauty") == "±5 °C"
  expect verdicts_under(each("Bluetooth", "Wi-Fi"), "5.0 - 33 ft", "Beauty") == [:held(:count)]
}
