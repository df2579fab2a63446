// Loads that only a plain "weight" comes before.
import ./helpers {
  grams_in_pound, is_just_above, is_just_below, last_shown, metric_under, read_back, ready,
  shortened,
}
import ./marks { Format }

test "a plain weight is rounded down after a limit, or under a heading that marks one" {
  expect ready("Max rider height 6 ft, weight 220 lb", "Sports")
    == "Max rider height 1.82 m, weight 99.7 kg"
  expect ready("Rider requirements:\nHeight: 6 ft\nWeight: 220 lb", "Sports")
    == "Rider requirements:\nHeight: 1.83 m\nWeight: 99.7 kg"
  expect shortened("Max rider height 6 ft, weight 220 lb (100 kg)")
    == "Max rider height 1.82\u{a0}m, weight 220 lb (100 kg)"
}

test "a range after a plain weight rounds inward" {
  expect ready("Rear-facing, weight: 5-48 lb", "Baby") == "Rear-facing, weight: 2.27-21.7 kg"
  expect ready("Weight: 22-65 lb", "Baby") == "Weight: 10-29.4 kg"
  expect ready("Weight range: 22-65 lb", "Baby") == "Weight range: 10-29.4 kg"
}

test "a product's own weight still rounds to the nearest, and a range of loads down" {
  (text, shown) = each(
    ("Weight: 22 lb", "Weight: 10 kg"),
    ("Weight: 22 lb, max load 220 lb", "Weight: 10 kg, max load 99.7 kg"),
    ("Weight capacity: 200-250 lb", "Weight capacity: 90.7-113 kg"),
  )
  expect ready(text, "Home") == shown
}

// Each is a column's heading, and what comes before the word "weight" in its cell.
const after_limits: List<(Text, Text)> = [
  ("", "Max rider height 6 ft, "),
  ("", "Rider height 6 ft max; "),
  ("", "Height up to 180 cm | "),
  ("", "Min height 4 ft, helmet included, "),
  ("", "Maximum for riders, 6 ft, "),
  ("", "Height ≤ 6 ft, "),
  ("", "Height ≥ 4 ft, "),
  ("", "Riders 4 ft or taller, "),
  ("", "Riders under 6 ft, "),
  ("", "For riders 5-6 ft, "),
  ("", "Max 2 riders, "),
  ("", "Ages 8 or under, "),
  ("", "Age ≥ 8, "),
  ("", "Requires 3 ft of clearance, "),
  ("", "Rider requirements: adults only, "),
  ("", "Rider requirements:\n"),
  ("", "Rider Requirements\n- Height: 6 ft\n- "),
  ("", "Rider requirements:\nAdults:\n"),
  ("", "Rider requirements:\nHeight: 6 ft\nAge: 8+\nHelmet: yes\n"),
  ("", "Rider requirements:\nHeight: 6 ft\nAdults only\n"),
  ("", "Suitable for:\n"),
  ("", "<h3>Requirements</h3><li>Height: 6 ft</li><li>Helmet</li><li>"),
  ("Rider Requirements", ""),
  ("Suitable For", "Height: 6 ft\n"),
]

test "whatever limit comes before a plain weight, a rider who trusts it is never too heavy" (
  count: u8,
  format: Format,
) {
  (heading, opening) = each(after_limits)
  pounds = Int(count) + 200
  shown = last_shown(heading, "{opening}Weight: {pounds} lb", "Sports", format)
  expect is_just_below(read_back(shown, format), F64(pounds) * grams_in_pound)
}

test "a plain weight that follows no limit is the product's own" {
  opening = each(
    "Height 6 ft, ",
    "Made from oak, 48 in wide, ",
    "No assembly required, ",
    "Great for travel, ",
    "Dumbbell for home\n",
    "Max height 6 feet. ",
    "Rider requirements:\nHeight: 6 ft\n\n",
    "Rider requirements:\nHeight: 6 ft\nThe bike:\n",
    "Rider requirements:\nAge: 8+\nThe bike:\n",
    "Rider requirements:\nHeight: 6 ft\nBike specs\n",
  )
  expect ready("{opening}Weight: 22 lb", "Sports").ends_with("Weight: 10 kg")
}

test "where products bear no loads, a plain weight still rounds to the nearest" {
  expect ready("Max width 6 ft, weight: 22 lb", "Grocery").ends_with(": 10 kg")
  expect ready("Weight: 22-65 lb", "Grocery") == "Weight: 10-29.5 kg"
}

test "under \"Weight Range\", a weight only rounds as a load where products bear loads" {
  expect metric_under("Weight Range", "220 lb", "Baby") == "99.7 kg"
  expect metric_under("Weight Range", "22-65 lb", "Grocery") == "10-29.5 kg"
}

test "a child who's inside the range that's shown is inside the seller's" (
  low: u8,
  span: u8,
  format: Format,
) {
  (heading, opening) = each(
    ("", "Weight: "),
    ("", "Booster, weight range "),
    ("", "Max height 4 ft, weight "),
    ("", "Weight:\n"),
    ("", "Weight Range\n- "),
    ("Weight (lb)", ""),
    ("weight_range", ""),
  )
  (least, most) = (Int(low) + 3, Int(low) + Int(span) + 4)
  shown = last_shown(heading, "{opening}{least} to {most} lb", "Baby", format)
  (bottom, top) = shown.cut_text(" to ")
  expect is_just_above(read_back("{bottom}\u{a0}kg", format), F64(least) * grams_in_pound)
  expect is_just_below(read_back(top else "", format), F64(most) * grams_in_pound)
}

test "no top of several ranges after a plain weight rounds up" {
  expect ready("Weight: 5 to 22, 22 to 65 lb", "Baby") == "Weight: 2.26 to 9.9, 9.9 to 29.4 kg"
}
