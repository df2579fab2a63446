// Weights that a seller warns about, as in "use until baby weighs 22 lb".
import ./helpers {
  answered, categories, grams_in_pound, is_just_below, metric, one_of, read_back, verdicts_of,
}
import ./marks { Format }
import ./rewriting { Rules, rewrite }

fn as_maximum(text: Str, category: Str) -> Text {
  metric(text, category: category, rules: answered(text, category, [:role(:maximum)]))
}

test "what something weighs is asked about, if it's compared or made a condition" {
  (child, baby, tv) = (
    "Do not use if child weighs more than 33 lb.",
    "Use until baby weighs 22 lb.",
    "Make sure your TV weighs less than 99 lbs.",
  )
  expect verdicts_of(each(child, baby), "Baby") == [:held(:limit)]
  expect verdicts_of(tv, "Electronics") == [:held(:limit)]
  expect as_maximum(child, "Baby") == "Do not use if child weighs more than 14.9 kg."
  expect as_maximum(baby, "Baby") == "Use until baby weighs 9.9 kg."
  expect as_maximum(tv, "Electronics") == "Make sure your TV weighs less than 44.9 kg."
}

test "a product's own weight, and a limit that's stated, need no question" {
  expect metric(
    "Weighs less than 3 lb. The stand weighs 22 lb when empty.",
    category: "Electronics",
  ) == "Weighs less than 1.36 kg. The stand weighs 10 kg when empty."
  expect metric("Use it if your TV weighs 99 lbs or less")
    == "Use it if your TV weighs 44.9 kg or less"
  expect metric("• Weighs 22 lb when empty, and weighs 33 lb when full")
    == "• Weighs 10 kg when empty, and weighs 15 kg when full"
  expect metric("Weighs 22 lb when empty, and its case weighs 33 lb")
    == "Weighs 10 kg when empty, and its case weighs 15 kg"
  expect metric("Holds over 220 lb and weighs 22 lb") == "Holds over 99.7 kg and weighs 10 kg"
  expect metric("When folded it weighs little, and is 36 inches wide")
    == "When folded it weighs little, and is 91 cm wide"
  expect metric("When it weighs little, shipping weight is 22 lb")
    == "When it weighs little, shipping weight is 10 kg"
}

const conditions: List<Text> = [
  "Do not use if your child weighs",
  "Safe unless the dog weighs",
  "Use until baby weighs",
  "When your little one is sitting up unaided, or weighs",
  "Stop when you have a child who weighs",
  "Weighs next to nothing, but stop if baby weighs",
  "IF YOUR CHILD WEIGHS:\n-",
]

const comparisons: List<Text> = ["more than", "less than", "over", "under", "well above"]

// A condition can stand alone, or be followed by any of these.
const hedges: List<Text> = ["", "about", "in at just around about"]

data Warning { is_conditional: Bool, opening: u8, is_compared: Bool, middle: u8, category: u8 }

test "no weight that a seller warns about is guessed at, or overstated once it's a maximum" (
  warning: Warning,
  whole: u16,
  format: Format,
) {
  opening = if warning.is_conditional {
    one_of(conditions, warning.opening)
  } else {
    "Check your TV weighs"
  }

  is_compared = warning.is_compared or not warning.is_conditional
  middle = one_of(if is_compared { comparisons } else { hedges }, warning.middle)
  pounds = Int(whole) + 1
  (text, category) = ("{opening} {middle} {pounds} lb today", one_of(categories, warning.category))
  expect verdicts_of(text, category) == [:held(:limit)]

  rules = Rules { ..answered(text, category, [:role(:maximum)]), format }
  grams = read_back(rewrite(text, category, rules).text, format)
  expect is_just_below(grams, F64(pounds) * grams_in_pound)
}
