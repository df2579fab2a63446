// Loads that only a plain "weight" or a sign comes before.
import ./helpers { ready, shortened }

test "a plain weight is rounded down after a limit, or under a heading that marks one" {
  expect ready("Max rider height 6 ft, weight 220 lb", "Sports")
    == "Max rider height 1.82 m, weight 99.7 kg"
  expect ready("Rider requirements:\nHeight: 6 ft\nWeight: 220 lb", "Sports")
    == "Rider requirements:\nHeight: 1.83 m\nWeight: 99.7 kg"
  expect shortened("Max rider height 6 ft, weight 220 lb (100 kg)", "Home")
    == "Max rider height 1.82 m, weight 220 lb (100 kg)"
}

test "a range after a plain weight rounds inward" {
  expect ready("Rear-facing, weight: 5-48 lb", "Baby") == "Rear-facing, weight: 2.27-21.7 kg"
  expect ready("Weight: 22-65 lb", "Baby") == "Weight: 10-29.4 kg"
  expect ready("Weight range: 22-65 lb", "Baby") == "Weight range: 10-29.4 kg"
}

test "≤ marks a maximum" {
  expect ready("User ≤ 330 lb", "Health & Beauty") == "User ≤ 149.6 kg"
  expect ready("Width ≤ 30.3 in", "Home") == "Width ≤ 76.9 cm"
}

test "a product's own weight still rounds to the nearest, and a range of loads down" {
  (text, shown) = each(
    ("Weight: 22 lb", "Weight: 10 kg"),
    ("Weight: 22 lb, max load 220 lb", "Weight: 10 kg, max load 99.7 kg"),
    ("Weight capacity: 200-250 lb", "Weight capacity: 90.7-113 kg"),
  )
  expect ready(text, "Home") == shown
}
