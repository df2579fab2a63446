import ./codes { Phrase }
import ./helpers {
  answered, grams_in_pound, is_just_above, is_just_below, metric, millimeters_in_inch, one_of,
  read_back,
}

test "amounts change in place, and the seller's words stay" {
  expect metric("") == ""
  expect metric("A 12-inch pan, 2 1/4 in. deep. Café size!")
    == "A 30.5 cm pan, 5.7 cm deep. Café size!"
  expect metric("24 x 36 in, or 10–12 ft") == "61 x 91 cm, or 3.05–3.66 m"
  expect metric("Our model is 5'9\" and the pack weighs 2 lb 4 oz.")
    == "Our model is 1.75 m and the pack weighs 1.02 kg."
  expect metric("In 8, 10 and 12 in. sizes") == "In 20.3, 25.4 and 30.5 cm sizes"
  expect metric("10- to 12-inch") == "25.4 to 30.5 cm"
}

test "a symbol gets the space that an inch mark didn't need" {
  expect metric(`24"W x 36"H`) == "61 cm W x 91 cm H"
  expect metric(`24"x36"`) == "61 cm x 91 cm"
  expect metric(`24"x10'`) == "61 cm x 3.05 m"
  expect metric("24Wx36H in") == "61Wx91H cm"
}

test "a range that falls below zero is written with a word" {
  expect metric(each("14-50°F", "14°-50°F", "14 to +50°F")) == "−10 to 10 °C"
  expect metric("-4°F") == "−20 °C"
  expect metric("50 +/-9°F") == "10 +/-5 °C"
}

test "a load rounds down and a clearance up, where a measurement rounds to the nearest" {
  expect metric("Weighs 220 lb. Max load 220 lb.") == "Weighs 100 kg. Max load 99.7 kg."
  expect metric("It's 36 in wide. Allow 36 in.") == "It's 91 cm wide. Allow 92 cm."
}

test "model numbers, trade sizes and protected names stay as they're written" {
  rules = Rules { protections: Protections { phrases: [Phrase("9 Inch Nails")] } }
  expect metric(`9 inch NAILS XR-12in 55” TV, 48" wide`, category: "TVs", rules: rules)
    == `9 inch NAILS XR-12in 55” TV, 122 cm wide`
}

test "numbers are written in the local style" {
  rules = Rules { format: Format { style: :german } }
  expect metric("Tows 3,500 lb with a 2.5 in ball", rules: rules)
    == "Tows 1.587 kg with a 6,4 cm ball"
}

test "a held amount stays until it's answered" {
  text = "6-12 oz cans"
  expect metric(text, category: "Drinks") == text
  expect metric(text, category: "Drinks", rules: answered(text, "Drinks", [:count])) == text
  expect metric(text, category: "Drinks", rules: answered(text, "Drinks", [:count, :fluid]))
    == "6-355 ml cans"
  expect metric(text, category: "Drinks", rules: answered(text, "Drinks", [:no_count, :weight]))
    == "170-340 g cans"
}

test "an amount that the editor keeps is still kept when the result is run again" {
  text = "The 12 in. Classic is 14 in wide."
  rules = answered(text, "", [:keep])
  once = rewrite(text, "", rules).text
  expect once == "The 12 in. Classic is 35.6\u{a0}cm wide."
  expect pass(once, "", rules).text == once
}

test "an amount is held if six decimals can't keep the precision's promise" {
  text = each(
    `Shim, 0.001" x 120"`,
    `Foil, 0.0005" x 12" x 1200"`,
    "Flat to 0.000001 inch",
    "Max 0.000001 psi",
  )
  rewritten = rewrite(text, "", Rules {})
  expect rewritten.text == text
  expect rewritten.marks.map(mark => mark.verdict) == [:held(:too_small)]
}

test "a tiny amount is converted if six decimals are enough" {
  expect metric("Flat to 0.00001 inch, from 0 psi in steps of 0.01 psi")
    == "Flat to 0.000254 mm, from 0 bar in steps of 0.00069 bar"
  expect metric(`Shim, 0.001" x 120"`, rules: Rules { format: Format { precision: :round } })
    == "Shim, 0.000025 m x 3 m"
}

// Generated descriptions are strung together from these, with and without spaces.
const scraps: List<Text> = [
  "1", "2", "4", "12", "20", "250", "1,500", "2.5", "1/2", "1 3/8", "½", "2,5", "12 oz",
  "5 ft 3 in", "in", "in.", "inch", "\"", "'", "ft", "ft.", "feet", "lb", "lbs.", "LB", "oz",
  "fl oz", "gal", "°F", "F", "sq ft", "cm", "kg", "x", "×", "-", "to", "and", "or", ",", ".", ":",
  "(", ")", "/", "±", "\n", "W", "L", "max", "min", "up to", "over", "load", "clearance", "holds",
  "leave", "not", "weighs", "for", "wide", "TV", "mug", "cans", "stud", "Model", "XR", "#",
  "set of", "The", "by", "<br>", "if", "mount", "above", "or higher", "≥", "sizes", "includes",
  "your", "fits", "|", "~", "30 cm", "5.4 kg", "°C",
]

data Scrap { choice: u16, spacing: u8 }

fn string_together(chosen: [Scrap]) -> Text {
  chosen
    .map(it => "{if it.spacing % 4 == 3 { "" } else { " " }}{scraps[Int(it.choice) % scraps.size]}")
    .join("")
}

test "any jumble of numbers, units and cues comes through a second run unchanged" (
  chosen: List<Scrap>,
  format: Format,
) {
  rules = Rules { format }
  once = rewrite(string_together(chosen), "TVs", rules).text
  expect rewrite(once, "TVs", rules).text == once
}

test "liters before the word \"in\" aren't taken for a length on a second run" {
  once = pass("It takes 2 gal in total", "", Rules {}).text
  expect once == "It takes 7.5\u{a0}L in total" and pass(once, "", Rules {}).text == once
  expect metric("12 W x 24 L in") == "30.5 W x 61 L cm"
}

test "a doubtful \"in\" stays doubtful when the temperature after it falls below zero" {
  expect metric("Sleeps 2 in 20°F weather") == "Sleeps 2 in −7 °C weather"
}

test "a description that a second pass would change is held whole" {
  text = "Leave 12 in1 °F, 5 lb"
  rewritten = rewrite(text, "", Rules {})
  expect rewritten.text == text
  expect rewritten.marks.map(mark => mark.verdict) == [:held(:unsteady), :held(:unsteady)]
}

const openings: List<Text> = [
  "",
  "Max load ",
  "Holds up to ",
  "Leave at least ",
  "Not for users over ",
  "Weighs ",
  "Fits ",
  "A ",
  "Model XR-12in is ",
  "Clearances:\n",
  "Set of 4, ",
  "TVs up to ",
  "The \"Route 66\" is ",
  "Until baby weighs ",
  "Mount ",
  "TV sizes: ",
  "TV set includes\n",
]

const quantities: List<Text> = [
  "12 in",
  "12 in.",
  `24"W x 18"D`,
  "5 ft 3 in",
  "2 lb 4 oz",
  "12 oz",
  "6-12 oz",
  "250 lbs.",
  "10-20°F",
  "2 gal",
  "1 1/2 qt",
  "8, 10 or 12 inches",
  "2 in x 4 in x 8 ft",
  "3,500 lb",
  "12 in (30 cm)",
  "2 x 3 ft (60cm x 90cm)",
  "48 in | 122 cm",
  "10 kg or 22 lb",
  "16 oz (1 lb) 454 g",
  "six feet",
]

const endings: List<Text> = [
  ". ", ", ", " and ", "\n", " max. ", " wide, ", " of clearance. ", " TV. ", " mugs; ",
  " in total. ", " above it. ", " or higher, ", " 4K UHD Smart LED TV. ", " and fits your TV. ",
  " up to 88 lb. ", " up to 10 ft. ",
]

data Clause { opening: u8, quantity: u8, ending: u8 }

test "ordinary prose never needs the check on the second pass" (
  clauses: List<Clause>,
  format: Format,
) {
  text = clauses
    .map(
      it => "{one_of(openings, it.opening)}{one_of(quantities, it.quantity)}{one_of(endings, it.ending)}"
    )
    .join("")
  rules = Rules { format }
  category = each("TVs", "Grocery")
  once = pass(text, category, rules).text
  expect pass(once, category, rules).text == once
}

test "a shopper who trusts the text never overloads a shelf or crowds a heater" (
  whole: u16,
  eighths: u8,
  format: Format,
) {
  amount = F64(whole) + 1.0 + F64(eighths % 8) / 8.0
  rules = Rules { format }
  grams = read_back(rewrite("Max load {amount} lb each", "Grocery", rules).text, format)
  expect is_just_below(grams, amount * grams_in_pound)
  millimeters = read_back(rewrite("Leave {amount} inches free", "Grocery", rules).text, format)
  expect is_just_above(millimeters, amount * millimeters_in_inch)
}

test "a size that's held for the words after a point is still held once that point's unit has gone" {
  once = pass("2 in x 8 ft. TV trim", "TVs", Rules {}).text
  expect once == "2 in x 2.44\u{a0}m. TV trim" and pass(once, "TVs", Rules {}).text == once
}

test "the longest list of inch marks that's allowed doesn't stall the page" {
  text = `1", `.repeat(4_997) + `1" sockets`
  expect rewrite(text, "Tools", Rules {}).text == text
}

test "a point still ends its sentence once the temperature after it has a minus sign" {
  expect metric("Not for users over 12 in. 10-20°F of clearance.")
    == "Not for users over 12 in. −12 to −7 °C of clearance."
}

test "a list is still one once the temperature in it has a minus sign" {
  expect metric("12 in, 10-20°F up to 10 ft. Smart TV.", category: "TVs")
    == "12 in, −12 to −7 °C up to 3.04 m. Smart TV."
}
