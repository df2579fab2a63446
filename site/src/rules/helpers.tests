import ./columns { Columns, Sheet }
import ./findings { Protections, find }
import ./halves { Halves, find_halves }
import ./marks { Format }
import ./rewriting { Rewritten, Rules, rewrite }
import ./twins { Reader }
import ./verdicts { Choice, Verdict }

// The tests write the space before a unit as a plain one.
fn plain(text: Str) -> Text { text.replace("\u{a0}", " ") }

pub fn metric(text: Str, category: Str = "", rules: Rules = Rules {}) -> Text {
  plain(rewrite(text, category, rules).text)
}

// These rules, once the first amount of a text has had these answers.
pub fn answered(
  text: Str,
  category: Str,
  choices: [Choice],
  take rules: Rules = Rules {},
) -> Rules {
  finding = rewrite(text, category, rules).marks[0].finding
  for choice in choices { rules = rules.after(finding.key_for(choice), choice) }
  rules
}

pub fn verdicts_of(text: Str, category: Str) -> List<Verdict> {
  rewrite(text, category, Rules {}).marks.map(mark => mark.verdict)
}

// Whether a text stays as it is, with just the question about its first number.
pub fn asks(text: Str, category: Str) -> Bool {
  verdicts_of(text, category) == [:held(:count)] and metric(text, category: category) == text
}

// The result of a text that raises no question, and survives being pasted back.
fn settled(text: Str, category: Str, rules: Rules) -> Text {
  once = rewrite(text, category, rules)
  twice = rewrite(once.text, category, rules)
  expect twice.text == once.text
  expect (once.marks + twice.marks).all(mark => mark.verdict is not :held(_))
  once.text
}

// What's settled with no more answers than these.
pub fn ready(text: Str, category: Str, choices: [Choice] = []) -> Text {
  plain(settled(text, category, answered(text, category, choices)))
}

pub const metric_only = Rules { format: Format { is_metric_only: true } }

// What's settled with "Metric only" on. Its spaces are left as they are, since they tell the page's
// figures from the seller's.
pub fn shortened(text: Str, category: Str = "Home", rules: Rules = metric_only) -> Text {
  settled(text, category, rules)
}

// A cell in a ticked column of a sheet.
pub fn rewrite_under(heading: Str, cell: Str, category: Str, rules: Rules = Rules {}) -> Rewritten {
  columns = Columns(Sheet { headings: ["Description", heading], ticked: [1] })
  rewrite(cell, category, rules, place: columns.places[1] else panic("it's ticked"))
}

pub fn metric_under(heading: Str, cell: Str, category: Str, rules: Rules = Rules {}) -> Text {
  plain(rewrite_under(heading, cell, category, rules: rules).text)
}

pub fn verdicts_under(heading: Str, cell: Str, category: Str) -> List<Verdict> {
  rewrite_under(heading, cell, category).marks.map(mark => mark.verdict)
}

// What a shopper reads for the last amount of a cell, which has to need no question.
pub fn last_shown(heading: Str, cell: Str, category: Str, format: Format) -> Text {
  marks = rewrite_under(heading, cell, category, rules: Rules { format }).marks
  expect marks[marks.size - 1].verdict is :convert(_)
  marks[marks.size - 1].shown
}

pub fn read_pairs(text: Str) -> (Reader, List<Halves>) {
  twinned = find(text, "Home", Protections {}).filter(it => it.facts.lock == :already_metric)
  reader = Reader(text, twinned.flat_map(it => copy it.members))
  pairs = find_halves(reader, twinned.map(it => it.span))
  (reader, pairs)
}

// Products bear loads in some of these, and not in others.
pub const categories: List<Text> = ["Baby", "Electronics", "Appliances", "Clothing", "Grocery", ""]

pub fn one_of(texts: [Text], choice: u8) -> Str { texts[Int(choice) % texts.size] }

// Reads the one metric amount in a text as a shopper would, in grams or millimeters.
pub fn read_back(text: Str, format: Format) -> F64 {
  (before, after) = text.cut_text("\u{a0}")
  digits = before.cut_last(' ').1 else before
  number = digits.replace(format.style.gap, "").replace(format.style.point, ".").to_float()
  scale = match (after else "").cut(' ').0 {
    "g" | "mm" => 1.0
    "cm" => 10.0
    "kg" | "m" => 1000.0
    else => panic("that's no weight or length")
  }

  (number else panic("that's no number")) * scale
}

// These come from a handbook, and not from the program's tables.
pub const grams_in_pound = 453.59237
pub const millimeters_in_inch = 25.4

// This is for the floating point here, and is far below any digit that's printed.
const margin = 1e-14

// Whether what a shopper reads is on the safe side of a maximum, and within 3% of it.
pub fn is_just_below(shown: F64, exact: F64) -> Bool {
  exact * 0.97 <= shown <= exact * (1.0 + margin)
}

pub fn is_just_above(shown: F64, exact: F64) -> Bool {
  exact * (1.0 - margin) <= shown <= exact * 1.03
}
