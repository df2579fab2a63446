import ./codes { Phrase }
import ./verdicts { Choice }

// The tests write the space before a unit as a plain one.
fn metric(text: Str, category: Str = "", rules: Rules = Rules {}) -> Text {
  rewrite(text, category, rules).text.replace("\u{a0}", " ")
}

fn answered(text: Str, category: Str, choices: [Choice]) -> Rules {
  var rules = Rules {}
  key = rewrite(text, category, rules).marks[0].finding.key
  for choice in choices { rules.answers[key] = rules.answer_for(key).after(choice) }
  rules
}

test "amounts change in place, and the seller's words stay" {
  expect metric("") == ""
  expect metric("A 12-inch pan, 2 1/4 in. deep. Café size!")
    == "A 30.5 cm pan, 5.7 cm deep. Café size!"
  expect metric("24 x 36 in, or 10–12 ft") == "61 x 91 cm, or 3.05–3.66 m"
  expect metric("Our model is 5'9\" and the pack weighs 2 lb 4 oz.")
    == "Our model is 1.75 m and the pack weighs 1.02 kg."
  expect metric("In 8, 10 and 12 in. sizes") == "In 20.3, 25.4 and 30.5 cm sizes"
  expect metric("10- to 12-inch") == "25.4 to 30.5 cm"
}

test "a symbol gets the space that an inch mark didn't need" {
  expect metric(`24"W x 36"H`) == "61 cm W x 91 cm H"
  expect metric(`24"x36"`) == "61 cm x 91 cm"
  expect metric(`24"x10'`) == "61 cm x 3.05 m"
  expect metric("24Wx36H in") == "61Wx91H cm"
}

test "a range that falls below zero is written with a word" {
  expect metric(each("14-50°F", "14°-50°F", "14 to +50°F")) == "−10 to 10 °C"
  expect metric("-4°F") == "−20 °C"
  expect metric("50 +/-9°F") == "10 +/-5 °C"
}

test "a load rounds down and a clearance up, where a measurement rounds to the nearest" {
  expect metric("Weighs 220 lb. Max load 220 lb.") == "Weighs 100 kg. Max load 99.7 kg."
  expect metric("It's 36 in wide. Allow 36 in.") == "It's 91 cm wide. Allow 92 cm."
}

test "model numbers, trade sizes and protected names stay as they're written" {
  rules = Rules { protections: Protections { phrases: [Phrase("9 Inch Nails")] } }
  expect metric(`9 inch NAILS XR-12in 55” TV, 48" wide`, category: "TVs", rules: rules)
    == `9 inch NAILS XR-12in 55” TV, 122 cm wide`
}

test "numbers are written in the local style" {
  rules = Rules { format: Format { style: :german } }
  expect metric("Tows 3,500 lb with a 2.5 in ball", rules: rules)
    == "Tows 1.587 kg with a 6,4 cm ball"
}

test "a held amount stays until it's answered" {
  text = "6-12 oz cans"
  expect metric(text, category: "Drinks") == text
  expect metric(text, category: "Drinks", rules: answered(text, "Drinks", [:count])) == text
  expect metric(text, category: "Drinks", rules: answered(text, "Drinks", [:count, :fluid]))
    == "6-355 ml cans"
  expect metric(text, category: "Drinks", rules: answered(text, "Drinks", [:no_count, :weight]))
    == "170-340 g cans"
}

test "an amount that the editor keeps is still kept when the result is run again" {
  text = "The 12 in. Classic is 14 in wide."
  rules = answered(text, "", [:keep])
  once = rewrite(text, "", rules).text
  expect once == "The 12 in. Classic is 35.6\u{a0}cm wide."
  expect pass(once, "", rules).text == once
}
