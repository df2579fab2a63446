import ./findings { Protections, find }
import ./halves { Halves, find_halves }
import ./marks { Format }
import ./rewriting { Rules, rewrite }
import ./twins { Reader }
import ./verdicts { Choice, Verdict }

// The tests write the space before a unit as a plain one.
pub fn metric(text: Str, category: Str = "", rules: Rules = Rules {}) -> Text {
  rewrite(text, category, rules).text.replace("\u{a0}", " ")
}

pub fn answered(text: Str, category: Str, choices: [Choice]) -> Rules {
  var rules = Rules {}
  finding = rewrite(text, category, Rules {}).marks[0].finding
  for choice in choices { rules = rules.after(finding.key_for(choice), choice) }
  rules
}

pub fn verdicts_of(text: Str, category: Str) -> List<Verdict> {
  rewrite(text, category, Rules {}).marks.map(mark => mark.verdict)
}

// The result of a description that needs no more answers than these, and survives being pasted
// back.
pub fn ready(text: Str, category: Str, choices: [Choice] = []) -> Text {
  rules = answered(text, category, choices)
  once = rewrite(text, category, rules)
  twice = rewrite(once.text, category, rules)
  expect twice.text == once.text
  expect (once.marks + twice.marks).all(mark => mark.verdict is not :held(_))
  once.text.replace("\u{a0}", " ")
}

// The same with "Metric only" on, and no answers.
pub fn shortened(text: Str, category: Str) -> Text {
  rules = Rules { format: Format { is_metric_only: true } }
  once = rewrite(text, category, rules)
  expect rewrite(once.text, category, rules).text == once.text
  expect once.marks.all(mark => mark.verdict is not :held(_))
  once.text.replace("\u{a0}", " ")
}

pub fn read_pairs(text: Str) -> (Reader, List<Halves>) {
  twinned = find(text, "Home", Protections {}).filter(it => it.facts.lock == :already_metric)
  reader = Reader(text, twinned.flat_map(it => copy it.members))
  pairs = find_halves(reader, twinned.map(it => it.span))
  (reader, pairs)
}

pub fn one_of(texts: [Text], choice: u8) -> Str { texts[Int(choice) % texts.size] }

// Reads the one metric amount in a text as a shopper would, in grams or millimeters.
pub fn read_back(text: Str, format: Format) -> F64 {
  (before, after) = text.cut_text("\u{a0}")
  digits = before.cut_last(' ').1 else before
  number = digits.replace(format.style.gap, "").replace(format.style.point, ".").to_float()
  scale = match (after else "").cut(' ').0 {
    "g" | "mm" => 1.0
    "cm" => 10.0
    "kg" | "m" => 1000.0
    else => panic("that's no weight or length")
  }

  (number else panic("that's no number")) * scale
}
