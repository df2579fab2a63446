// Loads that only a plain "weight" or a sign comes before.
import ./helpers {
  grams_in_pound, is_just_above, is_just_below, metric, metric_under, read_back, ready,
  rewrite_under, shortened, verdicts_of,
}
import ./marks { Format }
import ./rewriting { Rules }

test "a plain weight is rounded down after a limit, or under a heading that marks one" {
  expect ready("Max rider height 6 ft, weight 220 lb", "Sports")
    == "Max rider height 1.82 m, weight 99.7 kg"
  expect ready("Rider requirements:\nHeight: 6 ft\nWeight: 220 lb", "Sports")
    == "Rider requirements:\nHeight: 1.83 m\nWeight: 99.7 kg"
  expect shortened("Max rider height 6 ft, weight 220 lb (100 kg)")
    == "Max rider height 1.82\u{a0}m, weight 220 lb (100 kg)"
}

test "a range after a plain weight rounds inward" {
  expect ready("Rear-facing, weight: 5-48 lb", "Baby") == "Rear-facing, weight: 2.27-21.7 kg"
  expect ready("Weight: 22-65 lb", "Baby") == "Weight: 10-29.4 kg"
  expect ready("Weight range: 22-65 lb", "Baby") == "Weight range: 10-29.4 kg"
}

test "≤ marks a maximum" {
  expect ready("User ≤ 330 lb", "Health & Beauty") == "User ≤ 149.6 kg"
  expect ready("Width ≤ 30.3 in", "Home") == "Width ≤ 76.9 cm"
}

test "a product's own weight still rounds to the nearest, and a range of loads down" {
  (text, shown) = each(
    ("Weight: 22 lb", "Weight: 10 kg"),
    ("Weight: 22 lb, max load 220 lb", "Weight: 10 kg, max load 99.7 kg"),
    ("Weight capacity: 200-250 lb", "Weight capacity: 90.7-113 kg"),
  )
  expect ready(text, "Home") == shown
}

// What a shopper reads for the last amount of a cell, which has to need no question.
fn last_shown(cell: Str, category: Str, format: Format, heading: Str = "") -> Text {
  marks = rewrite_under(heading, cell, category, rules: Rules { format }).marks
  expect marks[marks.size - 1].verdict is :convert(_)
  marks[marks.size - 1].shown
}

// Each is a column's heading, and what comes before the word "weight" in its cell.
const after_limits: List<(Text, Text)> = [
  ("", "Max rider height 6 ft, "),
  ("", "Rider height 6 ft max; "),
  ("", "Height up to 180 cm | "),
  ("", "Min height 4 ft, helmet included, "),
  ("", "Maximum for riders, 6 ft, "),
  ("", "Height ≤ 6 ft, "),
  ("", "Height ≥ 4 ft, "),
  ("", "Riders 4 ft or taller, "),
  ("", "Riders under 6 ft, "),
  ("", "For riders 5-6 ft, "),
  ("", "Max 2 riders, "),
  ("", "Ages 8 or under, "),
  ("", "Age ≥ 8, "),
  ("", "Requires 3 ft of clearance, "),
  ("", "Rider requirements: adults only, "),
  ("", "Rider requirements:\n"),
  ("", "Rider Requirements\n- Height: 6 ft\n- "),
  ("", "Rider requirements:\nAdults:\n"),
  ("", "Rider requirements:\nHeight: 6 ft\nAge: 8+\nHelmet: yes\n"),
  ("", "Rider requirements:\nHeight: 6 ft\nAdults only\n"),
  ("", "Suitable for:\n"),
  ("", "<h3>Requirements</h3><li>Height: 6 ft</li><li>Helmet</li><li>"),
  ("Rider Requirements", ""),
  ("Suitable For", "Height: 6 ft\n"),
]

test "whatever limit comes before a plain weight, a rider who trusts it is never too heavy" (
  count: u8,
  format: Format,
) {
  (heading, opening) = each(after_limits)
  pounds = Int(count) + 200
  shown = last_shown("{opening}Weight: {pounds} lb", "Sports", format, heading: heading)
  expect is_just_below(read_back(shown, format), F64(pounds) * grams_in_pound)
}

test "a plain weight that follows no limit is the product's own" {
  opening = each(
    "Height 6 ft, ",
    "Made from oak, 48 in wide, ",
    "No assembly required, ",
    "Great for travel, ",
    "Dumbbell for home\n",
    "Max height 6 feet. ",
    "Rider requirements:\nHeight: 6 ft\n\n",
    "Rider requirements:\nHeight: 6 ft\nThe bike:\n",
    "Rider requirements:\nAge: 8+\nThe bike:\n",
    "Rider requirements:\nHeight: 6 ft\nBike specs\n",
  )
  expect ready("{opening}Weight: 22 lb", "Sports").ends_with("Weight: 10 kg")
}

test "where products bear no loads, a plain weight still rounds to the nearest" {
  expect ready("Max width 6 ft, weight: 22 lb", "Grocery").ends_with(": 10 kg")
  expect ready("Weight: 22-65 lb", "Grocery") == "Weight: 10-29.5 kg"
}

test "under \"Weight Range\", a weight only rounds as a load where products bear loads" {
  expect metric_under("Weight Range", "220 lb", "Baby") == "99.7 kg"
  expect metric_under("Weight Range", "22-65 lb", "Grocery") == "10-29.5 kg"
}

test "a child who's inside the range that's shown is inside the seller's" (
  low: u8,
  span: u8,
  format: Format,
) {
  (heading, opening) = each(
    ("", "Weight: "),
    ("", "Booster, weight range "),
    ("", "Max height 4 ft, weight "),
    ("", "Weight:\n"),
    ("", "Weight Range\n- "),
    ("Weight (lb)", ""),
    ("weight_range", ""),
  )
  (least, most) = (Int(low) + 3, Int(low) + Int(span) + 4)
  shown = last_shown("{opening}{least} to {most} lb", "Baby", format, heading: heading)
  (bottom, top) = shown.cut_text(" to ")
  expect is_just_above(read_back("{bottom}\u{a0}kg", format), F64(least) * grams_in_pound)
  expect is_just_below(read_back(top else "", format), F64(most) * grams_in_pound)
}

test "no top of several ranges after a plain weight rounds up" {
  expect ready("Weight: 5 to 22, 22 to 65 lb", "Baby") == "Weight: 2.26 to 9.9, 9.9 to 29.4 kg"
}

test "in any category and whatever is round it, nothing after ≤ rounds up" (
  count: u8,
  format: Format,
) {
  (heading, opening) = each(
    ("", "User ≤ "),
    ("", "≤"),
    ("", "Weight: &le; "),
    ("", "Weighs ≤ <b>"),
    ("", "User (≤): approx. "),
    ("", "Min 1 kg, min 1 cm, ≤ "),
    ("", "User ≤ 2.5 or "),
    ("", "≤ 1 kg or 1 cm or "),
    ("User ≤", ""),
  )
  (unit, scale) = each(("lb", grams_in_pound), ("ft", 304.8))
  amount = F64(count) + 4.3
  text = "{opening}{amount} {unit}"
  shown = last_shown(text, "Health & Beauty", format, heading: heading)
  expect is_just_below(read_back(shown, format), amount * scale)
}

test "≤ marks a temperature and a volume too, but nothing past another number" {
  expect ready("Store ≤ 105°F, fill ≤ 2 gal", "Home") == "Store ≤ 40 °C, fill ≤ 7.5 L"
  expect ready("Store ≤ -5°F", "Home") == "Store ≤ −21 °C"
  expect ready("≤ 30.3 in x 8 ft", "Home") == "≤ 76.9 cm x 2.43 m"
  expect ready("Age ≤ 8, width 30.3 in", "Home") == "Age ≤ 8, width 77 cm"
}

test "≤ rounds no clearance down, and hides no trade size" {
  expect ready("Width ≤ 30.3 in, height ≥ 28 in", "Home") == "Width ≤ 76.9 cm, height ≥ 71.2 cm"
  opening =
    each("Clearances:\nDepth ≤ 50 cm, rear", "Min 9 cm, depth ≤ 50 cm, rear", "≤ 50 cm, mount")
  expect ready("{opening} 28 inches above", "Home").ends_with(" 71.2 cm above")
  text = each("Clearance ≤ 28 in", `Never mount ≤ 28" above it`)
  expect verdicts_of(text, "Home") == [:held(:limit)]
  expect metric(`TVs ≤ 55"`, category: "TVs") == `TVs ≤ 55"`
}

test "a pair after ≤ stays whole if its metric figure is above it" {
  text = each("User ≤ 330 lb (150 kg)", "User ≤ 150 kg (330 lb)")
  expect shortened(text, category: "Beauty") == text
  expect shortened("User ≤ 330 lb (149 kg)", category: "Beauty") == "User ≤ 149 kg"
}
