// Model numbers that are written like measurements, as 500LB is.
import ./helpers { metric, one_of, ready, verdicts_of, verdicts_under }

test "a model number isn't converted because something lies between it and its label" {
  text = each(
    "<b>Model:</b> 500LB",
    "<tr><th>SKU</th><td>12FT</td></tr>",
    "Model:\n500 LB",
    "Model - 500LB",
    "Model name: 12FT",
    "Model XR 12in",
    "Item code 12FT",
  )
  expect verdicts_of(text, "Tools") == [:held(:no_unit)]
  expect ready(text, "Tools", choices: [:keep]) == text
  expect metric("Models 500LB, 600LB and 700LB") == "Models 500LB, 600LB and 700LB"
}

test "nor is one that ends in a hyphen and a number, as a thread does" {
  expect verdicts_of(each("The 12FT-200", `9/16"-20 pedals`), "Bikes") == [:held(:no_unit)]
  expect ready("A 6ft-2 pack", "Tools", choices: [:measurement]) == "A 1.83 m-2 pack"
}

test "a measurement near such a label needs no question" {
  text = each(
    "Floor model - 48 in wide",
    "Our model is 5'9\"",
    "A fine model. 48in wide",
    "Model 200 / 48in wide",
    "Model XR-2, 48in wide",
    "Each item: 5lb",
    "12in-24in",
  )
  expect verdicts_of(text, "Tools").last() is some(:convert(_))
}

test "only some labels are enough to keep a model number with no question" {
  expect verdicts_of(each("P/N 500LB", "Serial no. 500LB"), "Home") == [:locked(:model_number)]
  expect verdicts_of("PN 500LB", "Home") == [:held(:no_unit)]
  expect metric("PN 500LB", category: "Home") == "PN 500LB"
  expect verdicts_under(each("Mfg No.", "Serial Number"), "500 lb", "Home")
    == [:locked(:model_number)]
}

test "a range of temperatures with no spaces is no model number" {
  expect ready("Operating 32°F-104°F", "Kitchen") == "Operating 0 °C-40 °C"
  expect ready("Operating -4°F–140°F", "Kitchen") == "Operating −20 °C to 60 °C"
  expect verdicts_of("Bake at 350°F/177°C", "Kitchen") == [:locked(:already_metric)]
  code = each("Turns 360° F-150IN", "The 90°F2", "A 10 sq ft200")
  expect verdicts_of(code, "Kitchen").last() == :locked(:model_number)
}

const labels: List<Text> = [
  "Model", "MODEL NO.", "Model number", "Model name", "Models", "SKU", "MPN", "UPC", "Ref", "PN",
  "P/N", "Part no.", "Part #", "Item number", "Item code", "Product code", "Style #",
]

const fillers: List<Text> = [
  " ", ":", " -", " –", " =", " (", " \"", " |", "\t", "\n", "</b>", "</th><td>", "<br>", "&nbsp;",
]

test "whatever signs and tags follow its label, no model number is converted unasked" (
  label: u8,
  between: List<u8>,
  number: u16,
) {
  gap = between[..min(between.size, 3)].map(it => one_of(fillers, it)).join("")
  text = "{one_of(labels, label)}{gap} {number}{each("LB", "ft", "IN", " LB", "oz", "F", "GAL")}"
  expect metric(text, category: "Electronics") == text
}
