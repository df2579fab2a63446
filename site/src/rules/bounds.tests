// Limits that a ≤ or a ≥ marks.
import ./helpers {
  grams_in_pound, is_just_below, last_shown, metric, read_back, ready, shortened, verdicts_of,
}
import ./marks { Format }

test "≤ marks a maximum" {
  expect ready("User ≤ 330 lb", "Health & Beauty") == "User ≤ 149.6 kg"
  expect ready("Width ≤ 30.3 in", "Home") == "Width ≤ 76.9 cm"
}

test "in any category and whatever is round it, nothing after ≤ rounds up" (
  count: u8,
  format: Format,
) {
  (heading, opening) = each(
    ("", "User ≤ "),
    ("", "≤"),
    ("", "Weight: &le; "),
    ("", "Weighs ≤ <b>"),
    ("", "User (≤): approx. "),
    ("", "Min 1 kg, min 1 cm, ≤ "),
    ("", "User ≤ 2.5 or "),
    ("", "≤ 1 kg or 1 cm or "),
    ("User ≤", ""),
  )
  (unit, scale) = each(("lb", grams_in_pound), ("ft", 304.8))
  amount = F64(count) + 4.3
  shown = last_shown(heading, "{opening}{amount} {unit}", "Health & Beauty", format)
  expect is_just_below(read_back(shown, format), amount * scale)
}

test "≤ marks a temperature and a volume too, but nothing past another number" {
  expect ready("Store ≤ 105°F, fill ≤ 2 gal", "Home") == "Store ≤ 40 °C, fill ≤ 7.5 L"
  expect ready("Store ≤ -5°F", "Home") == "Store ≤ −21 °C"
  expect ready("≤ 30.3 in x 8 ft", "Home") == "≤ 76.9 cm x 2.43 m"
  expect ready("Age ≤ 8, width 30.3 in", "Home") == "Age ≤ 8, width 77 cm"
}

test "≤ rounds no clearance down, and hides no trade size" {
  expect ready("Width ≤ 30.3 in, height ≥ 28 in", "Home") == "Width ≤ 76.9 cm, height ≥ 71.2 cm"
  opening =
    each("Clearances:\nDepth ≤ 50 cm, rear", "Min 9 cm, depth ≤ 50 cm, rear", "≤ 50 cm, mount")
  expect ready("{opening} 28 inches above", "Home").ends_with(" 71.2 cm above")
  text = each("Clearance ≤ 28 in", `Never mount ≤ 28" above it`)
  expect verdicts_of(text, "Home") == [:held(:limit)]
  expect metric(`TVs ≤ 55"`, category: "TVs") == `TVs ≤ 55"`
}

test "a pair after ≤ stays whole if its metric figure is above it" {
  text = each("User ≤ 330 lb (150 kg)", "User ≤ 150 kg (330 lb)")
  expect shortened(text, category: "Beauty") == text
  expect shortened("User ≤ 330 lb (149 kg)", category: "Beauty") == "User ≤ 149 kg"
}

// README.md lists this among the limits.
test "≥ makes no minimum of a length that a tag parts it from" {
  expect ready("Ceiling ≥ 9 ft", "Home") == "Ceiling ≥ 2.75 m"
  expect ready("Ceiling ≥ <b>9 ft</b>", "Home") == "Ceiling ≥ <b>2.74 m</b>"
}
