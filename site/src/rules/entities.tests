// Descriptions whose characters are written as HTML's entities.
import html
import ./helpers { one_of, ready, verdicts_of }
import ./marks { Format }
import ./rewriting { Rules, rewrite }
import ./tokens { tokenize }

test "an entity goes with the number or the unit that it's part of" {
  (category, text, shown) = each(
    ("Furniture", "Oak &amp; steel, 36&nbsp;in wide", "Oak &amp; steel, 91 cm wide"),
    ("Furniture", "Holds 220&nbsp;lb", "Holds 99.7 kg"),
    ("Furniture", "5&#39; 3&quot; tall", "1.6 m tall"),
    ("Furniture", "5&prime;3&Prime; tall", "1.6 m tall"),
    ("Furniture", "8&frac12; in wide", "21.6 cm wide"),
    ("Furniture", "Holds &#50;2&#x30; lb", "Holds 99.7 kg"),
    ("Furniture", "Covers 100 ft&#178;", "Covers 9.3 m²"),
    ("Kitchen", "Freezer safe to &minus;40°F", "Freezer safe to −40 °C"),
    ("Kitchen", "Freezer safe to &#150;40°F", "Freezer safe to −40 °C"),
    ("Kitchen", "Oven safe to 450&deg;F", "Oven safe to 232 °C"),
  )
  expect ready(text, category) == shown
}

test "any other entity stays as the seller spelled it" {
  (text, shown) = each(
    ("24 &times; 36 in", "61 &times; 91 cm"),
    (`24"&times;36"`, "61 cm &times; 91 cm"),
    ("24&nbsp;x&#160;36&nbsp;in&nbsp;rug", "61&nbsp;x&#160;91 cm&nbsp;rug"),
    ("Ceiling &ge; 9 ft", "Ceiling &ge; 2.75 m"),
    ("50 &plusmn;9&deg;F", "10 &plusmn;5 °C"),
    ("50&ndash;68°F", "10&ndash;20 °C"),
    ("14&deg;&nbsp;to&#xA0;50&deg;F", "−10&nbsp;to&#xA0;10 °C"),
  )
  expect ready(text, "Furniture") == shown
}

test "a range that falls below zero is written with a word, however its dash is spelled" {
  expect ready(each("14&ndash;50°F", "14 &#8212; 50°F"), "Kitchen") == "−10 to 10 °C"
}

test "a trade size is kept with its entities" {
  text = each(`55"&nbsp;TV`, "55&rdquo; TV", "55&#x22; TV")
  expect verdicts_of(text, "Electronics") == [:locked(:trade_size)]
  expect ready(text, "Electronics") == text
}

test "no entity begins a tag or ends one" {
  expect ready("&#60;b 36 in&#62; or &#x3C;b 36 in>", "") == "&#60;b 91 cm&#62; or &#x3C;b 91 cm>"
  expect verdicts_of(`<a title="&#62; 36 in">`, "") == []
}

test "what only looks like one of those entities isn't read as it" {
  opening =
    each("&amp;minus;", "&ndash", "&#;", "&#x;", "&#0;", "&#xD800;", "&#99999999999999999999;")
  expect ready("{opening} 50°F", "") == "{opening} 10 °C"
}

// The names in the owner's list, with the characters that HTML gives them.
const named: List<(Char, Text)> = [
  ('\u{a0}', "nbsp"), ('"', "quot"), ('\'', "apos"), ('’', "rsquo"), ('”', "rdquo"),
  ('\u{2032}', "prime"), ('\u{2033}', "Prime"), ('°', "deg"), ('×', "times"), ('–', "ndash"),
  ('—', "mdash"), ('−', "minus"), ('±', "plusmn"), ('≥', "ge"), ('≤', "le"), ('²', "sup2"),
  ('³', "sup3"), ('½', "frac12"), ('¼', "frac14"), ('¾', "frac34"),
]

type Spelling = itself | by_name | decimal | hex

fn spell(char: Char, spelling: Spelling) -> Text {
  match spelling {
    :by_name if named.first_where(it => it.0 == char) is some((_, name)) => "&{name};"
    :decimal => "&#{u32(char)};"
    :hex => "&#x{Int(u32(char)).hex(4)};"
    else => "{char}"
  }
}

const openings: List<Text> = [
  "", "Max load ", "Leave\u{a0}", "Ceiling ≥ ", "Up to ≤", "Safe to ", "Don’t put over ", "Model ",
  "Clearances:\n— ", "TVs ", "Lodge ", "The ”Route ",
]

const quantities: List<Text> = [
  "36\u{a0}in", `55"`, "55”", "5\u{2032} 3\u{2033}", "5'3\"", "6’", "24 × 36 in", `24"×36"`,
  "2ftx4ft", "30H in", "8½ in", "¼ lb", "1¾ in.", ".5 oz", "1,500.5 LB", "1’500 lb", "−40°F",
  "14–50°F", "14 — 50°F", "+10°F", "50 ±9°F", "100 ft²", "2 yd³", "25 / 50 / 100 ft", "XR-12in",
]

const endings: List<Text> = [
  ". ", ", ", "\n", " max. ", "\u{a0}TV. ", " wide and ", " of clearance. ", " Cast Iron ",
  " push-to-connect fitting. ", "—to fit a TV ",
]

// What a browser shows, with every kind of space as a plain one.
fn seen(text: Str) -> Text { html.unescape(text).replace("\u{a0}", " ") }

test "however its characters are spelled, a description is read and converted in the same way" (
  clauses: List<(u8, u8, u8)>,
  first: Spelling,
  others: List<Spelling>,
  format: Format,
) {
  plain = clauses[..min(clauses.size, 4)]
    .map(it => "{one_of(openings, it.0)}{one_of(quantities, it.1)}{one_of(endings, it.2)}")
    .join("")
  spellings = [first].list() + others
  var text = ""
  for at, char in plain.char_list() { text.add(spell(char, spellings[at % spellings.size])) }

  category = each("TVs", "Plumbing", "Grocery")
  ours = rewrite(text, category, Rules { format })
  theirs = rewrite(plain, category, Rules { format })
  expect ours.marks.map(mark => mark.verdict) == theirs.marks.map(mark => mark.verdict)
  expect seen(ours.text) == seen(theirs.text)
}

test "each name in the list is one character to the tokenizer" {
  (char, name) = each(named)
  expect tokenize("1&{name};1").map(it => copy it.text)
    == tokenize("1{char}1").map(it => copy it.text)
}
