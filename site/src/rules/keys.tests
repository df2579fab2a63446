// The claims say what an answer does under each key. These tests check who's given which key.
import ./findings { Protections, find }
import ./helpers { answered, metric, verdicts_of }
import ./rewriting { Rules, rewrite }
import ./verdicts { Choice }

// There are few choices, so that two shelves often differ in just one thing, or in nothing.
data Shelf { is_toy: Bool, is_pipe: Bool, has_three: Bool, is_small: Bool, ending: Ending }
type Ending = plain | load | length | width

fn Shelf.category(self) -> Str {
  if @is_toy { "Toys" } else { "Pets" }
}

fn Shelf.sizes(self) -> Text {
  first = if @is_small { `1/4"` } else { `3/8"` }
  if @has_three { "{first}, 1/2\" and 3/4\"" } else { "{first} and 1/2\"" }
}

// Every size in the list may be a trade size. No other amount is.
fn Shelf.text(self) -> Text {
  ending = match @ending {
    :plain => ""
    :load => " up to 88 lb"
    :length => " up to 10 ft"
    :width => `, 14" wide`
  }

  "It's 1/2\" thick. {if @is_pipe { "Pipes" } else { "Sockets" }} {@sizes()}{ending}. Add 12 oz."
}

// Whether two shelves have one list in one sentence. The other amounts' values don't count.
fn Shelf.has_list_of(self, other: Shelf) -> Bool {
  [@ending, other.ending].all(it => it is :load | :length)
      and Shelf { ..self, ending: other.ending } == other
    or self == other
}

// The words of each amount whose verdict these rules change.
fn changed(text: Str, category: Str, rules: Rules) -> List<Text> {
  before = rewrite(text, category, Rules {}).marks
  after = rewrite(text, category, rules).marks
  List
    .filled_by(before.size, at => at)
    .filter(at => before[at].verdict != after[at].verdict)
    .map(at => copy before[at].written)
}

test "an answer changes every size of its list, and no other amount here or in another product" (
  asked: Shelf,
  other: Shelf,
  size: u8,
  keeps: Bool,
) {
  choice = if keeps { Choice.keep } else { Choice.measurement }
  sizes = asked.sizes().replace(" and ", ", ").split_text(", ").list()
  finding =
    rewrite(asked.text(), asked.category(), Rules {}).marks[1 + Int(size) % sizes.size].finding
  rules = Rules {}.after(finding.key_for(choice), choice)

  expect changed(asked.text(), asked.category(), rules).join(", ") == sizes.join(", ")
  expect changed(other.text(), other.category(), rules).join(", ")
    == if asked.has_list_of(other) { sizes.join(", ") } else { "" }
}

test "an answer for an amount beside a list changes that amount alone" (shelf: Shelf) {
  marks = rewrite(shelf.text(), shelf.category(), Rules {}).marks
  for mark in marks {
    if mark.verdict == :held(:trade_size) { continue }
    rules = Rules {}.after(mark.finding.key_for(:keep), :keep)
    expect changed(shelf.text(), shelf.category(), rules) == [mark.written]
  }
}

test "two like amounts in one sentence are answered apart" {
  text = each("A 12 oz jar and a 12 oz jar", "12 oz; 12 oz", "Jar:\n12 oz\n\nTin:\n12 oz")
  rules = Rules {}.after(rewrite(text, "Food", Rules {}).marks[0].finding.key_for(:fluid), :fluid)
  expect rewrite(text, "Food", rules).marks.map(mark => mark.shown) == ["355\u{a0}ml", "12 oz"]
}

// An old answer for the longer list has the very key that the shorter one has today.
test "a list on lines of its own passes its answer to the same list with a last size and a limit" {
  shorter = "TV sizes:\n- 32\"\n- 43\""
  rules = Rules {}.after(rewrite(shorter, "Toys", Rules {}).marks[0].finding.key_for(:keep), :keep)
  expect changed("{shorter}\n- 55\" up to 88 lb", "Toys", rules) == [`32"`, `43"`, `55"`]
  expect changed("{shorter}\n- 55\"", "Toys", rules).is_empty()
}

// Two jars often differ in just one thing, however slight, or in nothing.
data Jar { is_food: Bool, is_honey: Bool, detail: Detail }
type Detail = plain | capitals | space | tall | taller

fn Jar.category(self) -> Str {
  if @is_food { "Grocery" } else { "Clothing" }
}

fn Jar.text(self) -> Text {
  ending = match @detail {
    :plain => " Raw."
    :capitals => " RAW."
    :space => " Raw. "
    :tall => " 4 in tall."
    :taller => " 5 in tall."
  }

  "{if @is_honey { "Honey" } else { "Juice" }}. Size: 12 oz. Refill: 8 or 9 oz.{ending}"
}

test "what's said of one description's ounces changes no description that differs from it" (
  asked: Jar,
  other: Jar,
) {
  (at, choice) = (each(0, 1), each(Choice.weight, Choice.fluid))
  mark = rewrite(asked.text(), asked.category(), Rules {}).marks[at]
  rules = Rules {}.after(mark.finding.key_for(choice), choice)

  // Clothing's ounces are weights already.
  is_changed = other == asked and (asked.is_food or choice == :fluid)
  expect changed(other.text(), other.category(), rules).join("")
    == if is_changed { mark.written } else { "" }
}

test "any other answer for some ounces still reaches each copy of their sentence" {
  (honey, juice) = ("Honey. In 6-12 oz cans.", "Juice. In 6-12 oz cans.")
  expect verdicts_of(juice, "Grocery") == [:held(:count)]
  counted = answered(honey, "Grocery", [:count, :weight])
  expect rewrite(juice, "Grocery", counted).marks[0].verdict == :held(:ounces)
  expect rewrite(juice, "Grocery", answered(honey, "Grocery", [:keep])).marks[0].verdict == :spared
}

test "a description with some of its ounces answered comes through a second run unchanged" {
  text = "A 12 oz jar and a 9 oz tin"
  rules = answered(text, "Grocery", [:weight])
  once = rewrite(text, "Grocery", rules).text
  expect once == "A 340\u{a0}g jar and a 9 oz tin" and rewrite(once, "Grocery", rules).text == once
}

// README.md lists this among the limits.
test "a description is held if its result has been pasted back, and the ounces answered there" {
  text = "A 12 oz jar, 4 in tall"
  rules = answered(rewrite(text, "Grocery", Rules {}).text, "Grocery", [:weight])
  marks = rewrite(text, "Grocery", rules).marks
  expect marks.map(mark => mark.verdict) == [:held(:ounces), :held(:unsteady)]
  settled = rules.after(marks[0].finding.key_for(:fluid), :fluid)
  expect metric(text, category: "Grocery", rules: settled) == "A 355 ml jar, 10.2 cm tall"
}

test "a key tells twins in one sentence apart, but not one sentence from its copy" {
  found = find("A 12 oz can in a 12 oz sleeve.", "Drinks", Protections {})
  expect found[0].key != found[1].key
  expect find("New! A 12 oz can in a 355 ml sleeve.", "drinks ", Protections {})[0].key
    == found[0].key
  expect find("A 12 oz can in a 12 oz sleeve.", "Paint", Protections {})[0].key != found[0].key
}

fn keys_in(text: Str, category: Str) -> List<Text> {
  find(text, category, Protections {}).map(finding => finding.key)
}

// Browsers hold answers under these very keys, so a key that changes loses someone's answer.
test "a key stays as it was when its answer was saved" {
  expect keys_in("A 12 oz jar for shelves ≥ 9 in deep", "Grocery") == [
    "grocery / : a [12 oz] # jar for shelves # deep",
    "grocery / : a # jar for shelves [9 in] # deep",
  ]
  expect keys_in(`3/8", 7/16" and 5/8" sockets`, "Toys") == [
    `toys / :  [3/8"] # # and # sockets`,
    `toys / : # [7/16"] # and # sockets`,
    `toys / : # # and [5/8"] # sockets`,
  ]
}
