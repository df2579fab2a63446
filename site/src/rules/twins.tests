// The amounts that a seller has given in both systems.
import ./helpers { ready, verdicts_of }

// Whether a text stays with no question, and for no other reason than its metric.
fn stays(text: Str, category: Str = "Home") -> Bool {
  verdicts = verdicts_of(text, category)
  not verdicts.is_empty() and verdicts.all(it => it == :locked(:already_metric))
}

test "a size stays beside its twin, and the other amounts are converted" {
  expect ready("Mat 24 x 36 inches (60cm x 90cm). Weighs 31 lb. Leave 28 in of clearance.", "Home")
    == "Mat 24 x 36 inches (60cm x 90cm). Weighs 14 kg. Leave 71.2 cm of clearance."
}

test "a range stays beside a metric one, whichever comes first" {
  expect stays(
    each(
      "Use at 32°F to 104°F (0°C to 40°C)",
      "Store at -20°C~60°C (-4°F~140°F)",
      `Adjusts 28"-48" (71cm-122cm)`,
    )
  )
}

test "a set of dimensions stays whole beside a metric one, whichever comes first" {
  expect stays(
    each(
      `Table 47.2" L x 23.6" W x 29.5" H (120 x 60 x 75 cm)`,
      `Table 120 x 60 x 75 cm (47.2"L x 23.6"W x 29.5"H)`,
      "Tape 2 in x 60 yd (48 mm x 55 m)",
      "Tape 48 mm x 55 m / 2 in x 60 yd",
      "Poster 24&quot; x 36&quot; (61&nbsp;cm x 91&nbsp;cm)",
    )
  )
}
