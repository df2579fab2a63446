// Whole descriptions, in the many wordings that sellers have for one limit or one trade size.
import ./helpers { answered, metric }
import ./rewriting { Rules, rewrite }
import ./verdicts { Verdict }

fn verdicts(text: Str, category: Str) -> List<Verdict> {
  rewrite(text, category, Rules {}).marks.map(mark => mark.verdict)
}

fn as_maximum(text: Str, category: Str) -> Text {
  metric(text, category: category, rules: answered(text, category, [:role(:maximum)]))
}

test "what something weighs is asked about, if it's compared or made a condition" {
  (child, baby, tv) = (
    "Do not use if child weighs more than 33 lb.",
    "Use until baby weighs 22 lb.",
    "Make sure your TV weighs less than 99 lbs.",
  )
  expect verdicts(each(child, baby), "Baby") == [:held(:limit)]
  expect verdicts(tv, "Electronics") == [:held(:limit)]
  expect as_maximum(child, "Baby") == "Do not use if child weighs more than 14.9 kg."
  expect as_maximum(baby, "Baby") == "Use until baby weighs 9.9 kg."
  expect as_maximum(tv, "Electronics") == "Make sure your TV weighs less than 44.9 kg."
}

test "a product's own weight, and a limit that's stated, need no question" {
  expect metric(
    "Weighs less than 3 lb. The stand weighs 22 lb when empty.",
    category: "Electronics",
  ) == "Weighs less than 1.36 kg. The stand weighs 10 kg when empty."
  expect metric("Use it if your TV weighs 99 lbs or less")
    == "Use it if your TV weighs 44.9 kg or less"
  expect metric("• Weighs 22 lb when empty, and weighs 33 lb when full")
    == "• Weighs 10 kg when empty, and weighs 15 kg when full"
  expect metric("Holds over 220 lb and weighs 22 lb") == "Holds over 99.7 kg and weighs 10 kg"
  expect metric("When folded it weighs little, and is 36 inches wide")
    == "When folded it weighs little, and is 91 cm wide"
  expect metric("When it weighs little, shipping weight is 22 lb")
    == "When it weighs little, shipping weight is 10 kg"
}
