// Sizes that a word such as "and" or "your" parts from a trade's noun.
import ./figures { Role }
import ./helpers {
  answered, grams_in_pound, is_just_above, is_just_below, metric, millimeters_in_inch, one_of,
  read_back, verdicts_of,
}
import ./marks { Format }
import ./rewriting { Rules, rewrite }
import ./trades { Trade }
import ./verdicts { Choice }
import ./wares { Sizes, adjectives, as_measurement, list_of, ware_of }

fn roles_as_measurement(text: Str, category: Str) -> List<Role?> {
  rewrite(text, category, answered(text, category, [:measurement])).marks
    .map(mark => if mark.verdict is :convert(plan) { some(plan.role) } else { none })
}

test "a measurement is asked about if its sentence goes on to a trade's noun" {
  desk = `Measures 47" W x 24" D x 30" H and easily holds two monitors.`
  top = `The 55" desktop easily FITS TWO monitors.`
  arm = `The arm extends 16" so you can swivel your TV.`
  expect verdicts_of(each(desk, top), "Furniture") == [:held(:trade_size)]
  expect verdicts_of(arm, "Electronics") == [:held(:trade_size)]
  expect as_measurement(desk, "Furniture")
    == "Measures 120 cm W x 61 cm D x 76 cm H and easily holds two monitors."
  expect as_measurement(top, "Furniture") == "The 140 cm desktop easily FITS TWO monitors."
  expect as_measurement(arm, "Electronics") == "The arm extends 41 cm so you can swivel your TV."
}

test "a limit that's no trade size rounds to its safe side, with no second question" {
  drawer = "Each drawer holds up to 50 lb and fits letter size paper."
  heater = `Keep at least 6" clear near any gas pipe.`
  expect verdicts_of(drawer, "Office") == [:held(:trade_size)]
  expect verdicts_of(heater, "Hardware") == [:held(:trade_size)]
  expect as_measurement(drawer, "Office")
    == "Each drawer holds up to 22.6 kg and fits letter size paper."
  expect as_measurement(heater, "Hardware") == "Keep at least 15.3 cm clear near any gas pipe."
  expect roles_as_measurement(drawer, "Office") == [some(:maximum)]
  expect roles_as_measurement(heater, "Hardware") == [some(:minimum)]
}

test "a size that follows its noun is kept, while the dimensions before that noun are asked about" {
  text = `Measures 58" x 16" x 24" and fits TVs up to 65".`
  expect verdicts_of(text, "Furniture") == [:held(:trade_size), :locked(:trade_size)]

  rules = answered(text, "Furniture", [:measurement])
  once = rewrite(text, "Furniture", rules).text
  expect once.replace("\u{a0}", " ") == `Measures 147 cm x 41 cm x 61 cm and fits TVs up to 65".`
  expect rewrite(once, "Furniture", each(rules, Rules {})).text == once
}

test "a title that reads like a sentence costs one question" {
  text = `14" Thin and Light Laptop`
  expect verdicts_of(text, "Electronics") == [:held(:trade_size)]
  kept = rewrite(text, "Electronics", answered(text, "Electronics", [:keep]))
  expect kept.text == text and kept.marks.map(mark => mark.verdict) == [:spared]
}

test "a title is kept if its small words follow the noun, have hyphens or join sizes" {
  (category, text) = each(
    ("Electronics", `55" 4K UHD Smart LED TV`),
    ("Electronics", `55" Smart TV and two speakers`),
    ("Electronics", `Fits 32" to 55" LED TVs`),
    ("Hardware", `1/2" lead-free brass push-to-connect coupling`),
    ("Hardware", `3/8", 7/16" and 5/8" sockets`),
  )
  expect metric(text, category: category) == text
  expect verdicts_of(text, category).all(verdict => verdict == :locked(:trade_size))
}

const sentence_words: List<Text> = [
  "and", "or", "plus", "to", "so", "can", "you", "your", "any", "most", "more", "two", "has",
  "holds", "fits", "includes", "including", "using",
]

// Each has a # where its word goes. Those after a number or a C are left out of a sentence's
// outline.
const loose_settings: List<Text> = [
  "#", "(#)", "sturdy - #", "sturdy—#", "hot- #", "USB-C #", "seats 2 # 4 big", "# 2 big",
]

const hyphened_settings: List<Text> = ["push-#-connect", "#-way", "fit‑#", "2-#-1 geared"]

data Wording { before: List<u8>, word: u8, setting: u8, after: List<u8>, is_shouted: Bool }

fn words_round(settings: [Text], wording: Wording) -> Text {
  word = one_of(sentence_words, wording.word)
  written = if wording.is_shouted { word.upper_ascii() } else { word }
  before = wording.before.map(it => one_of(adjectives, it))
  after = wording.after.map(it => one_of(adjectives, it))
  (before + [one_of(settings, wording.setting).replace("#", written)] + after).join(" ")
}

test "each of those words is asked about, unless it's part of a hyphenated one" {
  word = each(sentence_words)
  expect verdicts_of("55\" {each(loose_settings).replace("#", word)} TV", "TVs")
    == [:held(:trade_size)]
  expect verdicts_of("55\" {each(hyphened_settings).replace("#", word)} TV", "TVs")
    == [:locked(:trade_size)]
}

test "the editor can always convert an amount that a sentence parts from a trade's noun" (
  trade: Trade,
  wording: Wording,
  format: Format,
) {
  ware = ware_of(trade)
  lead = "Acme {ware.size} {words_round(loose_settings, wording)}"
  text = "{lead} {ware.noun}"
  expect verdicts_of(text, each(ware.home, "Grocery")) == [:held(:trade_size)]

  // Once it's answered, it fares as it would before any other noun.
  rules = Rules { ..answered(text, ware.home, [:measurement]), format }
  other = "{lead} crate"
  other_rules = Rules { ..answered(other, ware.home, [:measurement]), format }
  once = rewrite(text, ware.home, rules)
  expected = rewrite(other, ware.home, other_rules)
  expect once.marks[0].verdict == expected.marks[0].verdict
  expect once.text == expected.text.replace("crate", ware.noun)
  expect rewrite(once.text, ware.home, rules).text == once.text
}

test "such a word costs no question in a hyphenated word, or once a noun has kept the size" (
  trade: Trade,
  wording: Wording,
) {
  ware = ware_of(trade)
  loose = words_round(loose_settings, wording)
  text = each(
    "Acme {ware.size} {words_round(hyphened_settings, wording)} {ware.noun}",
    "Acme {ware.size} {ware.noun} {loose} {ware.noun}",
    "Acme {ware.noun} size {ware.size} {loose} {ware.noun}",
  )
  expect verdicts_of(text, ware.home) == [:locked(:trade_size)]
}

test "a list is asked about whole, and once, if a sentence parts it from its noun" (
  sizes: Sizes,
  wording: Wording,
) {
  words = words_round(loose_settings[..1], wording)
  text = "{list_of(sizes)} {words} sockets"
  expect verdicts_of(text, "Hardware").all(verdict => verdict == :held(:trade_size))
  expect verdicts_of("Socket sizes: {text}", "Hardware").all(it => it == :locked(:trade_size))

  kept = rewrite(text, "Hardware", answered(text, "Hardware", [:keep]))
  expect kept.marks.all(mark => mark.verdict == :spared)
}

test "a word that joins the sizes of a range or a list costs no question" {
  sizes = each(
    `1/2" to 20 mm`,
    `between 1/2" and 20 mm`,
    `1/2" and/or 3/4"`,
    `1/2" or 3/4`,
    `1/2" x 8 ft or 10 ft`,
    `1/2" x 8 ft and 3/4" x 10 ft`,
    `1/2" x 8, 10 or 12 ft`,
    `1/2 x 2 or 3"`,
    `1/2" brass 10 to 150 psi`,
    `1/2" brass 10-20°F`,
    `1/2" brass 10 to 20 °C`,
  )
  once = rewrite("{sizes} pipe", "Plumbing", Rules {})
  expect once.marks[0].verdict == :locked(:trade_size)
  expect verdicts_of(once.text, "Plumbing")[0] == :locked(:trade_size)
}

test "a word between two numbers that aren't sizes of one range or list is asked about" {
  (category, text) = each(
    ("Office", `Holds 50 lb and 11" paper`),
    ("Furniture", `Measures 58" x 16" x 24" and 65" TVs look great`),
    ("Furniture", `The 60" top takes 2 or 3 monitors`),
    ("Furniture", `Adds 16" to 2 monitors`),
    ("TVs", `72" cord and 55" TV`),
    ("Hardware", `3/8" and 1/2" to 4K sockets`),
  )
  expect verdicts_of(text, category)[0] == :held(:trade_size)
}

test "an answer about a trade size never overloads a drawer or crowds a pipe" (
  whole: u16,
  wording: Wording,
  format: Format,
) {
  words = words_round(loose_settings[..1], wording)
  amount = F64(whole) + 1.0

  // A saved answer may also have another role in it.
  choices = [Choice.role(each(Role.measurement, Role.maximum, Role.minimum)), Choice.measurement]
  load = "Holds up to {amount} lb easily {words} office paper"
  load_rules = Rules { ..answered(load, "Office", choices), format }
  grams = read_back(rewrite(load, "Office", load_rules).text, format)
  expect is_just_below(grams, amount * grams_in_pound)

  room = "Keep at least {amount}\" clear {words} gas pipe"
  room_rules = Rules { ..answered(room, "Hardware", choices), format }
  millimeters = read_back(rewrite(room, "Hardware", room_rules).text, format)
  expect is_just_above(millimeters, amount * millimeters_in_inch)
}
