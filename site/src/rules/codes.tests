import ./helpers { metric }

fn shielded(text: Str, phrases: List<Text> = []) -> List<Text> {
  shields = find_shields(text, tokenize(text), phrases.map(phrase => Phrase(phrase)))
  shields.map(it => Text(text[it.span.start..it.span.end]))
}

test "a run of letters and digits is a model number" {
  code = each("XR-12in", "TB12IN", "500LB-X2", "12IN-BLK", "Pro-20ft", "10FT2000B", "A_5_LB", "X5")
  expect shielded("The {code}, in stock") == [code]
  expect shielded("Has 2 FT-200 filters") == ["FT-200"]
}

test "a number is a model number when it has a label" {
  label = each("Model ", "model: ", "SKU ", "Part no. ", "Item number ", "P/N ", "Style #", "#")
  expect shielded("{label}500 LB") == ["500"]
  expect shielded("A fine model. 12 in wide. Each item: 5 lb") == []
}

test "a measurement without spaces is no model number" {
  text = each(
    "12in",
    "12-inch-wide",
    "12-INCH-WIDE",
    "24x36in",
    "2ftx4ft",
    "24Wx18D",
    "W24 x D18 in",
    "24 x36in",
    "12in/30cm",
    "Length-12in",
    "5lb-capacity",
    "10-12lbs",
    "1-1/2in",
    "20V",
    "6-ft-cord",
    "10 lb-20 lb",
  )
  expect shielded(text) == []
}

test "a thread is kept, but a range of the same numbers isn't one" {
  expect shielded(`A 1/4"-20 mount and a 10-32 x 1 in screw`) == [`1/4"-20`, "10-32"]
  expect shielded("From 1/4-20 in, for ages 10-24") == []
}

test "a protected name is found in any case and with any quotes, but only whole" {
  expect shielded("The BIG 12” and the big 12\"", phrases: [`Big 12"`]) == ["BIG 12”", `big 12"`]
  expect shielded("A 19 inch nail", phrases: ["9 Inch Nail", "", " "]) == []
}

test "a code doesn't take the hyphen of the code after it" {
  expect metric("x1°F-to1in") == "x1°F-to1in"
}
