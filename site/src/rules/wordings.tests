// Whole descriptions, in the many wordings that sellers have for one limit or one trade size.
import ./figures { Role }
import ./helpers {
  answered, grams_in_pound, is_just_above, is_just_below, metric, millimeters_in_inch, one_of,
  read_back, verdicts_of,
}
import ./marks { Format }
import ./rewriting { Rules, rewrite }
import ./trades { Trade }
import ./verdicts { Choice, Verdict }

test "a trade size is kept however long its title is, and the measurements beside it are converted" {
  expect metric(`55" 4K UHD Smart LED TV, 48.4" wide.`, category: "Electronics")
    == `55" 4K UHD Smart LED TV, 123 cm wide.`
  expect verdicts_of(`55" 4K UHD Smart LED TV, 48.4" wide.`, "Electronics")[0]
    == :locked(:trade_size)

  lumber = "2 in x 6 in x 12 ft kiln-dried southern yellow pine lumber"
  expect metric(lumber, category: "Hardware")
    == "2 in x 6 in x 3.66 m kiln-dried southern yellow pine lumber"
  expect verdicts_of(lumber, "Hardware")[0] == :locked(:trade_size)
  expect verdicts_of("2 x 6 x 12 ft kiln-dried southern yellow pine lumber", "Hardware")
    == [:locked(:trade_size)]
}

test "a size is asked about if more words follow a distant noun" {
  text = `36" solid oak mid-century standing laptop desk`
  expect verdicts_of(text, "Furniture") == [:held(:trade_size)]
  expect metric(text, category: "Furniture", rules: answered(text, "Furniture", [:measurement]))
    == "91 cm solid oak mid-century standing laptop desk"
}

test "a title is asked about if a point may have ended its sentence" {
  expect verdicts_of(
    each("Samsung 55 in. 4K Smart TV", "55 in. 4K UHD Smart LED TV"),
    "Electronics",
  ) == [:held(:trade_size)]
  expect verdicts_of("2 in. x 6 in. x 12 ft. Kiln-Dried Southern Yellow Pine Lumber", "Hardware")[0]
    == :held(:trade_size)
  expect metric("Depth 12 in. 4 screws included", category: "Hardware")
    == "Depth 30.5 cm. 4 screws included"
}

test "a distant noun doesn't change what a near one has settled" {
  expect verdicts_of(`58" solid oak modern TV stand`, "Furniture") == [:locked(:trade_size)]
  expect verdicts_of(`12" wheel shaped novelty smart LED display`, "Electronics")
    == [:held(:trade_size)]
}

// A size of each trade, with a noun that no other trade has, and a category in which it's at home.
data Ware { size: Text, noun: Text, home: Text }

table ware_of(trade: Trade) -> Ware {
  :screen  => Ware { size: `55"`, noun: "TV", home: "Electronics" }
  :wheel   => Ware { size: `27.5"`, noun: "wheels", home: "Bikes" }
  :pipe    => Ware { size: "3/4 in", noun: "pipe", home: "Plumbing" }
  :tool    => Ware { size: `7/16"`, noun: "sockets", home: "Hardware" }
  :lumber  => Ware { size: "2 in x 6 in", noun: "lumber", home: "Hardware" }
  :format  => Ware { size: "12-inch", noun: "subwoofer", home: "Audio" }
  :garment => Ware { size: `32"`, noun: "jeans", home: "Clothing" }
  :print   => Ware { size: "8 x 10 in", noun: "photo", home: "Office" }
  :paper   => Ware { size: "65 lb", noun: "cardstock", home: "Office" }
  :cloth   => Ware { size: "14 oz", noun: "denim", home: "Clothing" }
  :gear    => Ware { size: "16 oz", noun: "hammer", home: "Tools" }
  :bullion => Ware { size: "1 oz", noun: "bullion", home: "Coins" }
  :cooling => Ware { size: "3 ton", noun: "condenser", home: "HVAC" }
}

const adjectives: List<Text> = ["4K", "Smart", "heavy-duty", "(Renewed)", "black-and-red", "PRO"]

fn title_of(ware: Ware, chosen: [u8]) -> Text {
  "Acme {ware.size} {chosen.map(it => "{one_of(adjectives, it)} ").join("")}{ware.noun}"
}

test "no words in a title can cost a shopper its trade size" (
  trade: Trade,
  chosen: List<u8>,
  format: Format,
) {
  ware = ware_of(trade)
  title = title_of(ware, chosen)
  expect verdicts_of(title, ware.home) == [:locked(:trade_size)]
  expect verdicts_of(title, "Grocery") == [:held(:trade_size)]
  if chosen.size > 3 {
    expect verdicts_of("{title} organizer", ware.home) == [:held(:trade_size)]
  }

  beside = rewrite("{title}, 48\" wide", ware.home, Rules { format })
  expect beside.text.starts_with(title) and beside.marks[1].verdict is :convert(_)
}

test "a noun past the end of a phrase makes no trade size" (trade: Trade, chosen: List<u8>) {
  ware = ware_of(trade)
  ending = each(",", " with", " for", ".", ":")
  text = title_of(Ware { ..ware, noun: "crate{ending} {ware.noun.upper_ascii()}" }, chosen)
  expect rewrite(text, ware.home, Rules {}).marks[0].finding.sighting is none
}

test "a list of trade sizes is kept whole, with its noun after it or before it" {
  expect metric(`3/8", 7/16" and 5/8" sockets in a 14" long case.`, category: "Hardware")
    == `3/8", 7/16" and 5/8" sockets in a 35.6 cm long case.`

  text = each(
    `3/8", 7/16" and 5/8" sockets`,
    `Socket sizes: 3/8", 7/16" and 5/8".`,
    `1/2" drive socket set: 3/8", 7/16" and 5/8".`,
    `Socket sizes include 3/8"/7/16"/5/8"`,
    `3/8", 10 mm, and 5/8" sockets`,
    `3/8", 7/16, 5/8 sockets`,
    `1/4", 3/8 in. & 1/2" sockets`,
    `1/4" x 2", 3/8" x 3" bolts`,
    `Bolts: 1", 2" and 3" long`,
    "Socket set:\n3/8\", 7/16\" and 5/8\"",
    "Socket sizes:\n- 3/8\"\n- 7/16\"\n- 5/8\"\nLifetime warranty",
    `<h3>Socket sizes</h3><ul><li>3/8"</li><li>7/16"</li></ul>`,
  )
  expect verdicts_of(text, "Hardware").all(verdict => verdict == :locked(:trade_size))
}

test "a list that may be of something else is asked about whole" {
  expect verdicts_of(`TV includes 60" and 72" cables`, "TVs")
    == [:held(:trade_size), :held(:trade_size)]
  expect verdicts_of("3/8 in., 7/16 in. and 5/8 in. Sockets", "Hardware")
    .all(it => it == :held(:trade_size))
}

test "a measurement beside a trade size isn't taken into its list" {
  text = each(
    `Socket sizes: 3/8", 7/16", 14" long`,
    `Socket sizes: 3/8" and 7/16", 14" case`,
    `Socket set: 3/8", 7/16" and 14" long case`,
    `Socket size: 3/8", 14" handle`,
    `Socket size 3/8" and 14" long`,
    `Socket sizes: 3/8", 7/16"; 14"`,
    `Length: 14", 3/8" drive`,
    `Case 14", 10 sockets`,
    `Wrench set includes 14" case`,
    "Socket sizes:\n- 3/8\"\n- 7/16\"\n- 14\" case",
    `Saw 10", 14" x 14"`,
  )
  expect metric(text, category: "Hardware") == text.replace(`14"`, "35.6 cm")
}

test "a list of measurements is still converted" {
  expect metric(`Shelves 12", 14" and 16" wide, with screws`, category: "Hardware")
    == "Shelves 30.5 cm, 35.6 cm and 41 cm wide, with screws"
  expect metric(`Keep the TV 12" or 36" from the wall`, category: "TVs")
    == "Keep the TV 30.5 cm or 92 cm from the wall"
}

const socket_sizes: List<Text> = ["1/4", "3/8", "7/16", "9/16", "1 1/8", "1.5"]
const inch_marks: List<Text> = ["\"", "", "”", " in", " in.", "-inch"]
const last_links: List<Text> = [" and ", ", ", ", and ", " or ", " & "]

// Each frame has a # where its list goes.
const frames: List<Text> = [
  "# sockets",
  "Chrome # heavy-duty six-point impact sockets",
  "Sockets: #",
  "Socket sizes #",
  "Socket set: #",
  "This socket set includes #",
  "Wrench set sizes:\n#",
]

data Listed { size: u8, mark: u8 }
data Sizes { first: Listed, more: List<Listed>, link: u8, last: u8 }

fn list_of(sizes: Sizes) -> Text {
  written = ([sizes.first] + sizes.more).map(
    it => "{one_of(socket_sizes, it.size)}{one_of(inch_marks, it.mark)}"
  )
  "{written.join(", ")}{one_of(last_links, sizes.link)}{one_of(socket_sizes, sizes.last)}\""
}

test "no size in a list of trade sizes is converted, or treated otherwise than the rest" (
  sizes: Sizes,
  frame: u8,
  format: Format,
) {
  listed = one_of(frames, frame).replace("#", list_of(sizes))
  (category, verdict) =
    each(("Hardware", Verdict.locked(:trade_size)), ("Toys", Verdict.held(:trade_size)))
  rewritten = rewrite("{listed}, 14\" long", category, Rules { format })
  (marks, length) = (rewritten.marks[..rewritten.marks.size - 1], rewritten.marks.last())
  expect rewritten.text.starts_with(listed)
  expect marks.all(mark => mark.verdict == verdict) and length?.verdict is some(:convert(_))
}

test "one answer keeps or converts a whole list, and a second run changes nothing" (
  sizes: Sizes,
  frame: u8,
  format: Format,
) {
  text = one_of(frames, frame).replace("#", list_of(sizes))
  choice = each(Choice.keep, Choice.measurement)
  rules = Rules { ..answered(text, "Toys", [choice]), format }
  once = rewrite(text, "Toys", rules)
  expect once.marks.all(mark => mark.verdict is not :held(:trade_size | :unsteady))
  expect once.marks.all(mark => (mark.verdict == :spared) == (choice == :keep))
  expect rewrite(once.text, "Toys", rules).text == once.text
}

test "an answer that was saved for one size of a list still applies to it" {
  text = each(`3/8", 7/16" and 5/8" sockets`, "3/8 in., 7/16 in. and 5/8 in. Sockets")
  marks = rewrite(text, "Toys", Rules {}).marks
  rules = Rules {}.after(marks[1].finding.key, :keep).after(marks[2].finding.key, :measurement)
  [first, second, third] = rewrite(text, "Toys", rules).marks else panic("the list has three sizes")
  expect first.verdict == :held(:trade_size) and second.verdict == :spared
  expect third.shown == "16\u{a0}mm"
}

fn as_measurement(text: Str, category: Str) -> Text {
  metric(text, category: category, rules: answered(text, category, [:measurement]))
}

fn roles_as_measurement(text: Str, category: Str) -> List<Role?> {
  rewrite(text, category, answered(text, category, [:measurement])).marks
    .map(mark => if mark.verdict is :convert(plan) { some(plan.role) } else { none })
}

test "a measurement is asked about if its sentence goes on to a trade's noun" {
  desk = `Measures 47" W x 24" D x 30" H and easily holds two monitors.`
  top = `The 55" desktop easily FITS TWO monitors.`
  arm = `The arm extends 16" so you can swivel your TV.`
  expect verdicts_of(each(desk, top), "Furniture") == [:held(:trade_size)]
  expect verdicts_of(arm, "Electronics") == [:held(:trade_size)]
  expect as_measurement(desk, "Furniture")
    == "Measures 120 cm W x 61 cm D x 76 cm H and easily holds two monitors."
  expect as_measurement(top, "Furniture") == "The 140 cm desktop easily FITS TWO monitors."
  expect as_measurement(arm, "Electronics") == "The arm extends 41 cm so you can swivel your TV."
}

test "a limit that's no trade size rounds to its safe side, with no second question" {
  drawer = "Each drawer holds up to 50 lb and fits letter size paper."
  heater = `Keep at least 6" clear near any gas pipe.`
  expect verdicts_of(drawer, "Office") == [:held(:trade_size)]
  expect verdicts_of(heater, "Hardware") == [:held(:trade_size)]
  expect as_measurement(drawer, "Office")
    == "Each drawer holds up to 22.6 kg and fits letter size paper."
  expect as_measurement(heater, "Hardware") == "Keep at least 15.3 cm clear near any gas pipe."
  expect roles_as_measurement(drawer, "Office") == [some(:maximum)]
  expect roles_as_measurement(heater, "Hardware") == [some(:minimum)]
}

test "a size that follows its noun is kept, while the dimensions before that noun are asked about" {
  text = `Measures 58" x 16" x 24" and fits TVs up to 65".`
  expect verdicts_of(text, "Furniture") == [:held(:trade_size), :locked(:trade_size)]

  rules = answered(text, "Furniture", [:measurement])
  once = rewrite(text, "Furniture", rules).text
  expect once.replace("\u{a0}", " ") == `Measures 147 cm x 41 cm x 61 cm and fits TVs up to 65".`
  expect rewrite(once, "Furniture", each(rules, Rules {})).text == once
}

test "a title that reads like a sentence costs one question" {
  text = `14" Thin and Light Laptop`
  expect verdicts_of(text, "Electronics") == [:held(:trade_size)]
  kept = rewrite(text, "Electronics", answered(text, "Electronics", [:keep]))
  expect kept.text == text and kept.marks.map(mark => mark.verdict) == [:spared]
}

test "a title is kept if its small words follow the noun, have hyphens or join sizes" {
  (category, text) = each(
    ("Electronics", `55" 4K UHD Smart LED TV`),
    ("Electronics", `55" Smart TV and two speakers`),
    ("Electronics", `Fits 32" to 55" LED TVs`),
    ("Hardware", `1/2" lead-free brass push-to-connect coupling`),
    ("Hardware", `3/8", 7/16" and 5/8" sockets`),
  )
  expect metric(text, category: category) == text
  expect verdicts_of(text, category).all(verdict => verdict == :locked(:trade_size))
}

const sentence_words: List<Text> = [
  "and", "or", "plus", "to", "so", "can", "you", "your", "any", "most", "more", "two", "has",
  "holds", "fits", "includes", "including", "using",
]

// Each has a # where its word goes. Those after a number or a C are left out of a sentence's
// outline.
const loose_settings: List<Text> = [
  "#", "(#)", "sturdy - #", "sturdy—#", "hot- #", "USB-C #", "seats 2 # 4 big", "# 2 big",
]

const hyphened_settings: List<Text> = ["push-#-connect", "#-way", "fit‑#", "2-#-1 geared"]

data Wording { before: List<u8>, word: u8, setting: u8, after: List<u8>, is_shouted: Bool }

fn words_round(settings: [Text], wording: Wording) -> Text {
  word = one_of(sentence_words, wording.word)
  written = if wording.is_shouted { word.upper_ascii() } else { word }
  before = wording.before.map(it => one_of(adjectives, it))
  after = wording.after.map(it => one_of(adjectives, it))
  (before + [one_of(settings, wording.setting).replace("#", written)] + after).join(" ")
}

test "each of those words is asked about, unless it's part of a hyphenated one" {
  word = each(sentence_words)
  expect verdicts_of("55\" {each(loose_settings).replace("#", word)} TV", "TVs")
    == [:held(:trade_size)]
  expect verdicts_of("55\" {each(hyphened_settings).replace("#", word)} TV", "TVs")
    == [:locked(:trade_size)]
}

test "the editor can always convert an amount that a sentence parts from a trade's noun" (
  trade: Trade,
  wording: Wording,
  format: Format,
) {
  ware = ware_of(trade)
  lead = "Acme {ware.size} {words_round(loose_settings, wording)}"
  text = "{lead} {ware.noun}"
  expect verdicts_of(text, each(ware.home, "Grocery")) == [:held(:trade_size)]

  // Once it's answered, it fares as it would before any other noun.
  rules = Rules { ..answered(text, ware.home, [:measurement]), format }
  other = "{lead} crate"
  other_rules = Rules { ..answered(other, ware.home, [:measurement]), format }
  once = rewrite(text, ware.home, rules)
  expected = rewrite(other, ware.home, other_rules)
  expect once.marks[0].verdict == expected.marks[0].verdict
  expect once.text == expected.text.replace("crate", ware.noun)
  expect rewrite(once.text, ware.home, rules).text == once.text
}

test "such a word costs no question in a hyphenated word, or once a noun has kept the size" (
  trade: Trade,
  wording: Wording,
) {
  ware = ware_of(trade)
  loose = words_round(loose_settings, wording)
  text = each(
    "Acme {ware.size} {words_round(hyphened_settings, wording)} {ware.noun}",
    "Acme {ware.size} {ware.noun} {loose} {ware.noun}",
    "Acme {ware.noun} size {ware.size} {loose} {ware.noun}",
  )
  expect verdicts_of(text, ware.home) == [:locked(:trade_size)]
}

test "a list is asked about whole, and once, if a sentence parts it from its noun" (
  sizes: Sizes,
  wording: Wording,
) {
  words = words_round(loose_settings[..1], wording)
  text = "{list_of(sizes)} {words} sockets"
  expect verdicts_of(text, "Hardware").all(verdict => verdict == :held(:trade_size))
  expect verdicts_of("Socket sizes: {text}", "Hardware").all(it => it == :locked(:trade_size))

  kept = rewrite(text, "Hardware", answered(text, "Hardware", [:keep]))
  expect kept.marks.all(mark => mark.verdict == :spared)
}

test "a word that joins the sizes of a range or a list costs no question" {
  sizes = each(
    `1/2" to 20 mm`,
    `between 1/2" and 20 mm`,
    `1/2" and/or 3/4"`,
    `1/2" or 3/4`,
    `1/2" x 8 ft or 10 ft`,
    `1/2" x 8 ft and 3/4" x 10 ft`,
    `1/2" x 8, 10 or 12 ft`,
    `1/2 x 2 or 3"`,
    `1/2" brass 10 to 150 psi`,
    `1/2" brass 10-20°F`,
    `1/2" brass 10 to 20 °C`,
  )
  once = rewrite("{sizes} pipe", "Plumbing", Rules {})
  expect once.marks[0].verdict == :locked(:trade_size)
  expect verdicts_of(once.text, "Plumbing")[0] == :locked(:trade_size)
}

test "a word between two numbers that aren't sizes of one range or list is asked about" {
  (category, text) = each(
    ("Office", `Holds 50 lb and 11" paper`),
    ("Furniture", `Measures 58" x 16" x 24" and 65" TVs look great`),
    ("Furniture", `The 60" top takes 2 or 3 monitors`),
    ("Furniture", `Adds 16" to 2 monitors`),
    ("TVs", `72" cord and 55" TV`),
    ("Hardware", `3/8" and 1/2" to 4K sockets`),
  )
  expect verdicts_of(text, category)[0] == :held(:trade_size)
}

test "an answer about a trade size never overloads a drawer or crowds a pipe" (
  whole: u16,
  wording: Wording,
  format: Format,
) {
  words = words_round(loose_settings[..1], wording)
  amount = F64(whole) + 1.0

  // A saved answer may also have another role in it.
  choices = [Choice.role(each(Role.measurement, Role.maximum, Role.minimum)), Choice.measurement]
  load = "Holds up to {amount} lb easily {words} office paper"
  load_rules = Rules { ..answered(load, "Office", choices), format }
  grams = read_back(rewrite(load, "Office", load_rules).text, format)
  expect is_just_below(grams, amount * grams_in_pound)

  room = "Keep at least {amount}\" clear {words} gas pipe"
  room_rules = Rules { ..answered(room, "Hardware", choices), format }
  millimeters = read_back(rewrite(room, "Hardware", room_rules).text, format)
  expect is_just_above(millimeters, amount * millimeters_in_inch)
}

test "a list of trade sizes stays whole when a limit follows it" {
  (tvs, pipes, lengths) = (
    `Fits TVs 32", 43", 50" and 55" up to 88 lb.`,
    `Fits pipes 1/2", 3/4", 1" up to 100 psi.`,
    `Fits pipes 1/2", 3/4" and 1" up to 10 ft long.`,
  )
  expect metric(tvs, category: "Electronics") == `Fits TVs 32", 43", 50" and 55" up to 39.9 kg.`
  expect metric(pipes, category: "Hardware") == `Fits pipes 1/2", 3/4", 1" up to 6.89 bar.`
  expect metric(lengths, category: "Hardware") == `Fits pipes 1/2", 3/4" and 1" up to 3.04 m long.`
  expect verdicts_of(tvs, "Electronics").all(verdict => verdict is not :held(_))
  expect verdicts_of(each(pipes, lengths), "Hardware").all(verdict => verdict is not :held(_))
}

const limits_after: List<Text> = [
  "up to 88 lb", "to 100 psi", "- 88 lb max", "up to 180°F", "up to 80-100 ft-lb", "up to 40 kg",
  "up to 10 ft", "up to 600 x 400 mm", "up to 600x400", "(up to 88 lb)", "max 88 lb", "up to 10°F",
]

test "a limit after a list is converted as it is by itself, and the list fares as it does alone" (
  sizes: Sizes,
  frame: u8,
  limit: u8,
  format: Format,
) {
  listed = one_of(frames[2..], frame).replace("#", list_of(sizes))
  (ending, rules) = (one_of(limits_after, limit), Rules { format })
  category = each("Hardware", "Toys")
  alone = verdicts_of(listed, category)
  once = rewrite("{listed} {ending}", category, rules)
  expect once.text == "{listed} {rewrite(ending, category, rules).text}"

  // A set is asked about if other words follow it.
  if not listed.contains("set") or not ending.starts_with("(") and not ending.contains("max") {
    expect once.marks.map(mark => mark.verdict) == alone + verdicts_of(ending, category)
  }
}

test "one answer covers a list that a limit follows, and still does when it's pasted back" (
  sizes: Sizes,
  frame: u8,
  limit: u8,
  format: Format,
) {
  listed = one_of(frames[2..], frame).replace("#", list_of(sizes))
  text = "{listed} {one_of(limits_after, limit)}"
  choice = each(Choice.keep, Choice.measurement)

  // Sizes that all share one unit, as `1.5, 1/4"` do, are then asked about like any others.
  has_one_unit = rewrite(text, "Toys", Rules {}).marks[0].finding.list_key is none
  choices = if has_one_unit { [Choice.no_count, choice].list() } else { [choice].list() }
  rules = Rules { ..answered(text, "Toys", choices), format }
  once = rewrite(text, "Toys", rules)
  twice = rewrite(once.text, "Toys", rules)
  expect (once.marks + twice.marks).all(mark => mark.verdict is not :held(:trade_size | :unsteady))
  expect once.text.starts_with(listed) == (choice == :keep)
  expect twice.text == once.text
}

test "a limit doesn't part the last size from a list of any layout" {
  listed = each(
    `Fits TV 50", 55"`,
    `Fits TVs 32" and 43", 55"`,
    `Fits TVs 32"-43" and 50"-55"`,
    `Fits TVs 32, 43 and 55"`,
    "TV sizes:\n- 32\"\n- 43\"\n- 55\"",
  )
  ending = each(limits_after + ["up to 6 ft wide"])
  expect metric("{listed} {ending}", category: "TVs") == "{listed} {metric(ending)}"
  expect verdicts_of("{listed} {ending}", "TVs").all(verdict => verdict is not :held(_))
}

test "a limit isn't taken into the list before it, and other lists are read as they were" {
  expect metric(`Fits paper 8", 11" and 14" up to 50 lb`, category: "Office")
    == `Fits paper 8", 11" and 14" up to 22.6 kg`
  expect metric(`Fits TVs 32" up to 40 lb and 55" up to 88 lb`, category: "TVs")
    == `Fits TVs 32" up to 18 kg and 55" up to 39.9 kg`
  expect metric(`Cords 6", 12" and 18" up to 10 ft`, category: "Hardware")
    == "Cords 15.2 cm, 30.5 cm and 45.7 cm up to 3.04 m"
  expect metric(`Screen 55", 18" to 3 ft tall`, category: "TVs")
    == `Screen 55", 46 cm to 91 cm tall`
}

test "a last size and a limit that are in doubt together are still asked about" {
  expect verdicts_of(`Never use pipes 1/2" and 1" up to 10 ft`, "Hardware")
    == [:locked(:trade_size), :held(:limit)]
}

test "a clearance word past the limit doesn't cost a list its sizes" {
  text = "Socket set:\n- 3/8\"\n- 7/16\"\n- 5/8\" up to 100 ft-lb, needs little clearance"
  expect verdicts_of(text, "Hardware")[..3].all(verdict => verdict == :locked(:trade_size))
}

// These are the very keys under which browsers hold such answers.
test "an answer that was saved for a list without its last size applies to all of it" {
  text = `TVs 32", 43" and 55" up to 88 lb`
  key = `toys / : tvs [32", 43"] # # and # up to #`
  expect verdicts_of(text, "Toys")[0] == :held(:trade_size)
  expect metric(text, category: "Toys", rules: Rules {}.after(key, :measurement))
    == "TVs 81 cm, 110 cm and 140 cm up to 39.9 kg"
  kept = rewrite(text, "Toys", Rules {}.after(key, :keep))
  expect kept.marks[..3].all(mark => mark.verdict == :spared)

  // A last size with a noun of its own had its own question, which is still open.
  named = Rules {}.after("{key} tvs", :measurement)
  expect metric("{text} TVs", category: "Toys", rules: named)
    == `TVs 81 cm, 110 cm and 55" up to 39.9 kg TVs`
}

test "a last size and its limit are still kept, if they were kept as a range" {
  text = `Pipes 1/2" and 1" up to 10 ft`
  rules = Rules {}.after(`hardware / : pipes # and [1" up to 10 ft] # up to #`, :keep)
  expect metric(text, category: "Hardware", rules: rules) == text
}

test "a trade size isn't converted for being the least that will do" {
  (category, text) = each(
    ("Electronics", `Minimum TV size: 32"`),
    ("Electronics", `Fits TVs 32" or larger`),
    ("Electronics", `Fits TVs 32"-55" from all brands`),
    ("Electronics", "Requirements:\nScreen size: 32\""),
    ("Plumbing", `Required pipe size: 1/2"`),
  )
  expect verdicts_of(text, category) == [:held(:trade_size)]
  expect metric(`Needs 4" of clearance, TV size 55"`, category: "TVs")
    == `Needs 10.2 cm of clearance, TV size 55"`
  expect as_measurement(`Keep TV 36" min`, "TVs") == "Keep TV 92 cm min"
}

test "a trade's noun counts in the plural, whichever way that's spelled" {
  text = each(`3/8" combination wrenches`, `Wrenches: 3/8", 1/2"`)
  expect metric(text, category: "Tools") == text
}

// The words before a trade's noun and after its size. None makes a distance of it.
const bounds: List<(Text, Text)> = [
  ("Minimum", ""), ("Maximum", ""), ("Required", ""), ("Requires the", ""), ("Fits", " or larger"),
  ("Fits your", " or smaller"), ("For the", " min"), ("Fits", " and over"), ("Fits", " and up"),
  ("Fits", " from any maker"), ("Requirements:\n", ""), ("Leave 4 ft free, for", ""),
  ("Holds at least 5 psi, for", ""),
]

test "no word of a limit can cost a shopper a trade size" {
  (ware, (opening, ending)) = (ware_of(each(Trade.all)), each(bounds))
  text = "{opening} {ware.noun}{each(" ", " size ", " size: ")}{ware.size}{ending}"
  expect verdicts_of(text, each(ware.home, "Grocery")).last()
    is some(:locked(:trade_size) | :held(:trade_size))
}
