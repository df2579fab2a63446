// What comes out with "Metric only" on.
import ./figures { Precision }
import ./marks { Format }
import ./rewriting { Rules, rewrite }
import ./styles { Style }
import ./verdicts { Choice }

const metric_only = Rules { format: Format { is_metric_only: true } }

// The result of a text that raises no question, and survives being pasted back.
fn short(text: Str, category: Str = "Home", rules: Rules = metric_only) -> Text {
  once = rewrite(text, category, rules)
  twice = rewrite(once.text, category, rules)
  expect twice.text == once.text
  expect (once.marks + twice.marks).all(mark => mark.verdict is not :held(_))
  once.text
}

fn answered(text: Str, choice: Choice) -> Rules {
  metric_only.after(rewrite(text, "Home", metric_only).marks[0].finding.key_for(choice), choice)
}

test "a pair comes out once, in the seller's figure at any precision" {
  (text, shortened) = each(
    ("Shelf 48 in (122 cm) wide", "Shelf 122 cm wide"),
    (`Shelf 48" wide (122 cm)`, "Shelf 122 cm wide"),
    ("Shelf 122 cm (about 48 in)", "Shelf 122 cm"),
    ("Cord 10ft/3m", "Cord 3m"),
    ("Bake at 350°F or 180°C", "Bake at 180°C"),
    (`Adjusts 28"-48" (71cm-122cm)`, "Adjusts 71cm-122cm"),
    (`Box 10" (25 cm) x 8" (20 cm)`, "Box 25 cm x 20 cm"),
  )
  precision = each(Precision.all)
  expect short(text, rules: Rules { format: Format { precision, is_metric_only: true } })
    == shortened
  expect short(text, rules: Rules { format: Format { precision } }) == text
}

test "the other amounts are converted, and a pair that's kept comes back whole" {
  text = "Mat 24 x 36 inches (60cm x 90cm). Weighs 31 lb."
  expect short(text) == "Mat 60cm x 90cm. Weighs 14\u{a0}kg."
  expect short(text, rules: answered(text, :keep))
    == "Mat 24 x 36 inches (60cm x 90cm). Weighs 14\u{a0}kg."
}

test "a second imperial equal goes too, and ounces that match need no question" {
  (text, shortened) = each(
    ("Net Wt 16 oz (1 lb) 454 g", "Net Wt 454 g"),
    ("Size: 12 oz | 355 ml", "Size: 355 ml"),
    ("Vanilla 30 ml | 1 fl oz", "Vanilla 30 ml"),
  )
  expect short(text, category: "Grocery") == shortened
  expect short(text, rules: answered(text, :keep)) == text
}

test "a pair's digits are restyled, and a lone metric amount's aren't" {
  (text, shortened) = each(
    ("Pole 6 ft (1.83 m)", "Pole 1,83 m"),
    ("Pole 48 in (1,220 mm)", "Pole 1.220 mm"),
    ("Pole 1.83 m", "Pole 1.83 m"),
  )
  expect short(text, rules: Rules { format: Format { style: Style.german, is_metric_only: true } })
    == shortened
}

test "a pair stays whole if it isn't equal, says more, isn't safe or is a name" {
  text = each(
    "Cable 6 ft (3.5 mm)",
    "Cord 6 ft (2 m)",
    "1 inch = 2.54 cm",
    "Bench 48 in (122 cm with arms)",
    "Max load 220 lb (100 kg)",
    "Leave 28 in (71 cm) of clearance",
    `A 55" (140 cm) TV`,
    `TV 140 cm (55")`,
    "Model 500LB (226 kg)",
  )
  expect short(text, category: "TVs") == text
}

test "a pair is shortened once you say that the numbers before it are no sizes" {
  (text, choice, shortened) = each(
    ("SPF 30 | 1.7 fl oz | 50 ml", Choice.count, "SPF 30 | 50 ml"),
    ("Zones 4 to 9 | 24 in | 61 cm", Choice.last_only, "Zones 4 to 9 | 61 cm"),
    ("Hose 50, 100 ft | 30 m", Choice.no_count, "Hose 15.2, 30.5\u{a0}m | 30 m"),
  )
  expect rewrite(text, "Home", metric_only).marks.map(mark => mark.verdict) == [:held(:count)]
  expect short(text, rules: answered(text, choice)) == shortened
}

test "a pair stays whole if you once called its imperial half a limit" {
  text = `Shelf 48" wide (122 cm)`
  expect short(text, rules: answered(text, :role(:maximum))) == text
}

test "a pair is judged the same before and after its neighbors change" {
  expect short("16 oz (1 lb) 454 g up to 88 lb", category: "Grocery") == "454 g up to 39.9\u{a0}kg"
  expect short("Clearances:\n48 in | 122 cm. Clearances:\n12 cm. Mat\n2 x 3 ft (60cm x 90cm)")
    == "Clearances:\n122 cm. Clearances:\n12 cm. Mat\n60cm x 90cm"
  text = "16 oz (454 g) up to 88 lb (39 kg)"
  expect short(text, category: "Grocery") == text
}
