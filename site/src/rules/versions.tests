// Versions and lists of models that stand just before a size, as in "HDMI 2.1, 6 ft".
import json
import ./catalog { Settings }
import ./figures { Figure }
import ./helpers { answered, asks, metric, one_of, ready, verdicts_of }
import ./marks { Format }
import ./rewriting { Rules, rewrite }
import ./verdicts { Choice, Plan, Verdict, choices_for }

test "a version before a size is asked about, and stays if it's a name" {
  (category, text, shown) = each(
    ("Electronics", "HDMI 2.1, 6 ft cable", "HDMI 2.1, 1.83 m cable"),
    ("Sports", "Air Zoom 2.0 | 9 lb", "Air Zoom 2.0 | 4.08 kg"),
    ("Electronics", "Bluetooth 5.3 up to 33 ft", "Bluetooth 5.3 up to 10 m"),
    ("Electronics", "Cat 6 - 25 ft", "Cat 6 - 7.6 m"),
    ("Electronics", "USB 3.0 | 3.3 / 6.6 / 10 ft", "USB 3.0 | 1 / 2 / 3.05 m"),
  )
  expect asks(text, category)
  expect ready(text, category, choices: [:count]) == shown
}

test "a list of models before a size is asked about, and stays if only the last is a size" {
  (category, models, size, shown) = each(
    ("Electronics", "Charger for iPhone 13 / 14 / 15 |", "6 ft", "1.83 m"),
    ("Garden", "Zones 4 to 9 |", "24 in tall", "61 cm tall"),
    ("Automotive", "Fits 2019 / 2020 / 2021 |", "60 in long", "152 cm long"),
    ("Automotive", "Fits Ram 1500, 2500,", "220 lb max", "99.7 kg max"),
    ("Decor", "Mount in zones 4 up to 9 |", `28" above`, "71.2 cm above"),
    ("Decor", "Bluetooth 5.0, 5.3 up to", "10 ft", "3.04 m"),
  )
  expect asks("{models} {size}", category)
  expect ready("{models} {size}", category, choices: [:last_only]) == "{models} {shown}"
}

test "two sizes are asked about, and both are converted if the first is no name" {
  expect asks("Pots 1.5, 3 qt", "Kitchen")
  expect ready("Pots 1.5, 3 qt", "Kitchen", choices: [:no_count]) == "Pots 1.42, 2.84 L"
}

test "the latest answer to the question is the one that counts" {
  text = "Hose 50, 25, 100 ft"
  expect ready(text, "Garden", choices: [:no_count, :last_only]) == "Hose 50, 25, 30.5 m"
  expect ready(text, "Garden", choices: [:last_only, :count]) == "Hose 50, 7.6, 30.5 m"
  expect ready(text, "Garden", choices: [:last_only, :no_count]) == "Hose 15.2, 7.6, 30.5 m"
  expect ready("Jars 2.1, 2.0, 12 oz", "Food", choices: [:last_only, :fluid])
    == "Jars 2.1, 2.0, 355 ml"
}

// These are the very keys and fields that browsers hold.
test "answers that were saved before there was a third still apply" {
  saved = json.decode<Settings>("""
    \{"answers": \{
      "decor / : hooks [2, 10, 20 ft] #": \{"keeps": false, "starts_with_count": true},
      "decor / : pots [2, 3 qt] #": \{"keeps": false, "starts_with_count": false},
      "decor / : hdmi [2.1, 6 ft] #": \{"keeps": true},
      "decor / : jars [1.5, 3 oz] #": \{"keeps": false, "is_fluid": true}
    }}
    """)
  text = "Hooks 2, 10, 20 ft. Pots 2, 3 qt. HDMI 2.1, 6 ft. Jars 1.5, 3 oz."

  // Only the ounces are asked about again.
  var rules = saved.rules().after("decor / : jars [1.5, 3 oz] #", :no_count)
  jars = rewrite(text, "Decor", rules).marks[3]
  expect jars.verdict == :held(:ounces)
  rules = rules.after(jars.finding.key_for(:fluid), :fluid)
  expect metric(text, category: "Decor", rules: rules)
    == "Hooks 2, 3.05, 6.1 m. Pots 1.9, 2.84 L. HDMI 2.1, 6 ft. Jars 44, 89 ml."
  expect rewrite(text, "Decor", rules).marks[2].verdict == :spared
}

test "a plain list, a lone size, a range and a known count need no question" {
  (category, text, shown) = each(
    ("Decor", "Lengths 3.3 / 6.6 / 10 ft", "Lengths 1 / 2 / 3.05 m"),
    ("Decor", "Lengths 25, 50, and 100 ft", "Lengths 7.6, 15.2, and 30.5 m"),
    ("Decor", "Sizes 8 x 10, 11 x 14 in", "Sizes 20.3 x 25.4, 28 x 35.6 cm"),
    ("Decor", "Thickness 3/8, 1/2 in", "Thickness 9.5, 12.7 mm"),
    ("Electronics", "HDMI 6 ft cable", "HDMI 1.83 m cable"),
    ("Furniture", "Width 24 - 36 in", "Width 61 - 91 cm"),
    ("Furniture", "Seats 4 / 250 lb max per seat", "Seats 4 / 113 kg max per seat"),
  )
  expect ready(text, category) == shown
}

test "a naming word counts just before a list or a range whose first number has no unit" {
  expect asks(each("wi-fi:6 - 25 ft", "Zones -20 to 40°F", "USB-C 3/8, 1/2 in"), "Decor")
  expect asks(each("Cat 8 x 10, 11 x 14 in", "pH 6 or 7 ft", "Zones 4-9 ft"), "Decor")
  text = each("Cat 6 ft - 25 ft", "Cat bed 6 - 25 ft", "Cat 12 x 18 in", "Cat, 6 - 25 ft")
  expect verdicts_of(text, "Decor") is [:convert(_)]
}

test "a list is exempt only if all its entries are ranges or dimensions" {
  expect asks(each("Fits 2019 to 2021 | 60 in long", "Gizmo 2.1, 24 x 36 in"), "Decor")
  text = each("Widths 24 to 36, 40 to 48 in", "Bars 12 ± 1, 14 ± 1 in", `Table 30" x 48, 60 in`)
  expect verdicts_of(text, "Decor") is [:convert(_)]
}

test "trade sizes, and what's held for another reason, get no question about a name" {
  expect ready(`Drives 3.5, 2.5"`, "Electronics") == `Drives 3.5, 2.5"`
  expect ready(`Pipes 1.5, 2" up to 10 ft`, "Plumbing") == `Pipes 1.5, 2" up to 3.04 m`
  expect verdicts_of(`Pipes 1.5, 2" up to 10 ft`, "Toys") is [:held(:trade_size), :convert(_)]
  text = each("iPhone 15 / 16 | 6 ft", "USB 2.0/3.0, 6 ft", "Zones 4-9, 24 in")
  expect verdicts_of(text, "Decor") == [:held(:unreadable)]
}

test "a possible trade size is asked about again, unless its answer covers a longer list" {
  cable = `HDMI 2.1, 72" TV cable`
  expect ready(cable, "Toys", choices: [:measurement, :count]) == "HDMI 2.1, 183 cm TV cable"
  text = each(cable, `Gizmo 2.1, 72" TV cable`, `HDMI 2.1, 72" and 96" TV cables`)
  expect metric(text, category: "Toys", rules: answered(text, "Toys", [:measurement]))
    .contains(`2.1, 72"`)
  expect ready(`Sockets 1.5, 1" and 2"`, "Toys", choices: [:measurement])
    == "Sockets 3.8, 2.54 cm and 5.1 cm"
}

const naming_words: List<Text> = [
  "HDMI", "USB", "USB-C", "DisplayPort", "Thunderbolt", "Bluetooth", "Wi-Fi", "Cat", "iPhone", "pH",
  "zone", "zones",
]

const other_words: List<Text> = ["Lengths", "Air Zoom", "Vitamin C", "Hi-Fi", "USB cable", "Bobcat"]

// No two of these make a fraction with a spaced slash between them.
const numerals: List<(Text, F64)> = [
  ("2.0", 2.0), ("2.1", 2.1), ("3.5", 3.5), ("6.0", 6.0), ("6", 6.0), ("10", 10.0), ("13", 13.0),
  ("14", 14.0), ("1,500", 1500.0), ("2019", 2019.0), ("3/8", 0.375), ("2½", 2.5),
]

// What comes before a number. A `sign` and a `word` part two entries of a list, and the others
// make one entry of two numbers. A plain "and" would make one number of "6 and 3/8".
table Joint | text: Str | sign: Str | word: Str {
  comma     | ", "      | ","       | ""
  bar       | " | "     | "|"       | ""
  slash     | " / "     | "/"       | ""
  last_and  | " & "     | ""        | "and"
  last_or   | " or "    | ""        | "or"
  comma_and | ", and "  | ","       | "and"
  to        | " to "    | ""        | ""
  times     | " x "     | ""        | ""
}

fn Joint.parts_entries(self) -> Bool { @sign != "" or @word != "" }

// README.md's rule for which lists need no question, written apart from the code that it checks.
fn is_vouched_for(first: Str, values: [F64], joints: [Joint]) -> Bool {
  signs = Set.of(joints.map(it => Text(it.sign)).filter(sign => sign != ""))
  if signs.size == 0 or first is "3/8" | "2½" { return true }

  entries = joints.map(it => Text(if it.parts_entries() { ";" } else { "+" })).join("")
  if entries.split(';').list().all(entry => entry != "") { return true }

  values.size >= 3
    and (values.size - 1).all_below(at => values[at] < values[at + 1])
    and signs.size == 1
    and joints.all(it => it.parts_entries())
    and joints[..joints.size - 1].all(it => it.word == "")
}

test "no number that may be a name is converted unasked, and a plain list needs no question" (
  word: u8,
  is_naming: Bool,
  first: u8,
  second: (Joint, u8),
  others: List<(Joint, u8)>,
  is_tidy: Bool,
) {
  steps = [second].list() + others[..min(others.size, 3)]
  joints = steps.map(it => if is_tidy { second.0 } else { it.0 })
  var chosen = ([first].list() + steps.map(it => it.1)).map(it => Int(it) % numerals.size)
  if is_tidy { chosen.sort() }

  label = one_of(if is_naming { naming_words } else { other_words }, word)
  var text = "{each(Text(label), label.upper_ascii())}{each(" ", ": ")}{numerals[chosen[0]].0}"
  for at, joint in joints { text.add("{joint.text}{numerals[chosen[at + 1]].0}") }
  text.add(" ft")

  opening = numerals[chosen[0]].0
  is_named = is_naming and joints.any(it => it != :times)
  if text.contains("3/8 / ") {
    // This could be a date, or a list with tight slashes.
    expect verdicts_of(text, "Decor") == [:held(:unreadable)]
  } else if is_named or not is_vouched_for(opening, chosen.map(at => numerals[at].1), joints) {
    expect asks(text, "Decor")
    facts = rewrite(text, "Decor", Rules {}).marks[0].finding.facts
    expect choices_for(:count, facts).has(:last_only) == (chosen.size >= 3)
  } else if opening.to_int() is none and opening != "1,500" {
    // A whole number may still be asked about as a count.
    expect verdicts_of(text, "Decor") is [:convert(_)]
  }
}

test "a clearance after a name or a count rounds up, though the two looked like a range" {
  opening = each("Mount Bluetooth 5 - ", "Mount 40 - ")
  expect ready("{opening}28\" above", "Decor", choices: [:count]) == "{opening}71.2 cm above"
}

test "a name doesn't decide which way a safe temperature rounds" {
  expect ready("Safe in zone 5, 450°F", "Kitchen", choices: [:count]) == "Safe in zone 5, 232 °C"
  expect ready("Rated zone 5 to 15°F", "Garden", choices: [:count]) == "Rated zone 5 to −9 °C"
}

test "the top of a safe range still rounds down after a count, or if it's a weight" {
  (text, shown) = each(
    ("Fits 2 - 10 ft poles", "Fits 2 - 3.04 m poles"),
    ("For Cat 2 - 220 lb", "For Cat 2 - 99.7 kg"),
    ("For iPhone 8 - 10 ft", "For iPhone 8 - 3.05 m"),
  )
  expect ready(text, "Clothing", choices: [:count]) == shown
}

test "a limit that's unclear is still asked about if a range is left, and its answer applies" {
  text = "Not for users over 2, 220 - 250 lb"
  expect outcome(text, [:count], Format {}).0 == :held(:limit)
  expect ready(text, "Clothing", choices: [:count, :role(:maximum)])
    == "Not for users over 2, 99.7 - 113 kg"
}

test "a dash that may be a temperature's minus sign is held, once the number before it is a name" {
  (text, category) = ("Hardy in zone 5 -20°F", "Garden")
  expect asks(text, category)
  expect metric(text, category: category, rules: answered(text, category, [:count])) == text
  expect outcome("Zones 4 to 9 -20°F", [:last_only], Format {}).0 == :held(:unreadable)
  expect ready(text, category, choices: [:no_count]) == "Hardy in zone −15 to −7 °C"
  expect ready("2-350°F ovens", "Kitchen", choices: [:count]) == "2-177 °C ovens"
}

// The words before some numbers and after them.
const settings: List<(Text, Text)> = [
  ("Cable", " ft"), ("Holds", " lb"), ("Ram", " lb max"), ("Bench", " lb"), ("Weighs", " lb"),
  ("Fits", " lb"), ("Not for", " lb or more"), ("Never over", " lb"), ("Max", " inches"),
  ("Leave", " inches"), ("Fits", `" of clearance`), ("Mount", `" above it`),
  ("Hang for", `" or higher`), ("Must fit", " inches"), ("Clearances:\n-", `"`), ("Safe in", "°F"),
  ("Rated", "°F"), ("Works in", "°F"),
]

// The verdict and the figures of the one amount in a text, once these answers are given.
fn outcome(text: Str, choices: [Choice], format: Format) -> (Verdict, List<Figure>, Text) {
  rules = Rules { ..answered(text, "Furniture", choices), format }
  once = rewrite(text, "Furniture", rules)
  expect rewrite(once.text, "Furniture", rules).text == once.text
  [mark] = once.marks else panic("there's one amount")
  (mark.verdict, mark.figures, once.text)
}

test "after a name, a limit is just what it is without the name, and the name stays" (
  name: u8,
  size: u16,
  format: Format,
) {
  (opening, ending) = each(settings)
  sign = each(", ", " | ", " - ", " to ", " or ")
  lead = "{opening} zone {numerals[Int(name) % numerals.size].0}{sign}"
  amount = "{size % 500 + 1}{ending}"
  (verdict, figures, shown) = outcome("{lead}{amount}", [:count], format)
  (usual, usual_figures, _) = outcome("{opening} zone {amount}", [], format)
  expect shown.starts_with(lead)
  match usual {
    :convert(plan) if plan.role == :measurement => expect verdict is :convert(_)
    :convert(_) => expect figures == usual_figures
    else => expect verdict == usual
  }
}

const model_links: List<Text> = [", ", " | ", " / ", " or ", " to ", " up to ", " thru "]

test "the last of a list is just what it is alone, and all that's before it stays" (
  first: (u8, u8),
  others: List<(u8, u8)>,
  size: u16,
  format: Format,
) {
  (opening, ending) = each(settings)
  models = ([first].list() + others[..min(others.size, 5)]).map(
    ((model, link)) => "{Int(model) + 100}{one_of(model_links, link)}"
  )
  lead = "{opening} zones {models.join("")}2.5{each(", ", " | ")}"
  amount = "{size % 500 + 1}{ending}"
  (verdict, figures, shown) = outcome("{lead}{amount}", [:last_only], format)
  (usual, usual_figures, _) = outcome("{opening} zones {amount}", [], format)
  expect shown.starts_with(lead) and figures == usual_figures
  expect verdict
    == if usual is :convert(plan) { :convert(Plan { ..plan, sizes: :last_only }) } else { usual }
}

// README.md lists these.
test "some names are still converted as sizes" {
  expect ready("Air Zoom 2.0 - 9 lb", "Sports") == "Air Zoom 0.9 - 4.08 kg"
  text = each(
    "Air Zoom 2.0 or 9 lb",
    "WiFi 6 - 25 ft",
    "HDMI® 2.1 - 6 ft",
    "Bluetooth\n5.3 - 33 ft",
    "Fits Galaxy 8, 9, 10 ft",
    "Fits 2018 to 2020, 24 to 36 in",
    "USB 3.0 x 6 ft",
  )
  expect verdicts_of(text, "Sports") is [:convert(plan)] and plan.sizes == :every_number
}

test "an earlier size with its own unit stays too, or else all is held" {
  expect outcome(`Gizmo 2.1, 24" x 36"`, [:last_only], Format {}).2
    == "Gizmo 2.1, 24\" x 91\u{a0}cm"
  expect outcome("4, 5, 6 in to 2 ft", [:last_only], Format {}).0 == :held(:unsteady)
}
