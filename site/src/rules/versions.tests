// Versions and lists of models that stand just before a size, as in "HDMI 2.1, 6 ft".
import ./helpers { metric, ready, verdicts_of }

fn asks(text: Str, category: Str) -> Bool {
  verdicts_of(text, category) == [:held(:count)] and metric(text, category: category) == text
}

test "a version before a size is asked about, and stays if it's a name" {
  (category, text, shown) = each(
    ("Electronics", "HDMI 2.1, 6 ft cable", "HDMI 2.1, 1.83 m cable"),
    ("Sports", "Air Zoom 2.0 | 9 lb", "Air Zoom 2.0 | 4.08 kg"),
    ("Electronics", "Bluetooth 5.3 up to 33 ft", "Bluetooth 5.3 up to 10 m"),
    ("Electronics", "Cat 6 - 25 ft", "Cat 6 - 7.6 m"),
    ("Electronics", "USB 3.0 | 3.3 / 6.6 / 10 ft", "USB 3.0 | 1 / 2 / 3.05 m"),
  )
  expect asks(text, category)
  expect ready(text, category, choices: [:count]) == shown
}

test "a list of models before a size is asked about" {
  (category, text) = each(
    ("Electronics", "Charger for iPhone 13 / 14 / 15 | 6 ft"),
    ("Garden", "Zones 4 to 9 | 24 in tall"),
    ("Automotive", "Fits 2019 / 2020 / 2021 | 60 in long"),
    ("Automotive", "Fits Ram 1500, 2500, 220 lb max"),
  )
  expect asks(text, category)
}

test "two sizes are asked about, and both are converted if the first is no name" {
  expect asks("Pots 1.5, 3 qt", "Kitchen")
  expect ready("Pots 1.5, 3 qt", "Kitchen", choices: [:no_count]) == "Pots 1.42, 2.84 L"
}

test "a plain list, a lone size, a range and a known count need no question" {
  (category, text, shown) = each(
    ("Decor", "Lengths 3.3 / 6.6 / 10 ft", "Lengths 1 / 2 / 3.05 m"),
    ("Decor", "Lengths 25, 50, and 100 ft", "Lengths 7.6, 15.2, and 30.5 m"),
    ("Decor", "Sizes 8 x 10, 11 x 14 in", "Sizes 20.3 x 25.4, 28 x 35.6 cm"),
    ("Decor", "Thickness 3/8, 1/2 in", "Thickness 9.5, 12.7 mm"),
    ("Electronics", "HDMI 6 ft cable", "HDMI 1.83 m cable"),
    ("Furniture", "Width 24 - 36 in", "Width 61 - 91 cm"),
    ("Furniture", "Seats 4 / 250 lb max per seat", "Seats 4 / 113 kg max per seat"),
  )
  expect ready(text, category) == shown
}
