import ./helpers { read_pairs }

// A text that has one pair, with that pair cut down to its metric half.
fn cut_down(text: Str) -> Text? {
  (reader, pairs) = read_pairs(text)
  [halves] = pairs else panic("there's one pair")
  cut = try cut_for(reader, halves)
  metric = text[cut.metric.start..cut.metric.end]
  "{text[..cut.span.start]}{metric}{cut.kept}{text[cut.span.end..]}"
}

test "the brackets, signs and words that only join the halves go" {
  expect cut_down(
    each(
      "A 48 in (122 cm) top",
      "A 48-inch [122 cm] top",
      "A 122 cm (about 48 in.) top",
      "A 48 in. / 122 cm top",
      "A 48 in or approx. 122 cm top",
      "A 48 in (~122 cm) top",
      `A 48"(122 cm)top`,
      "A (48 in) 122 cm top",
      "A 4 ft (48 in) 122 cm top",
      "A 48 in&nbsp;&ndash; 122 cm top",
      "A 48 in (4 ft / 122 cm approx.) top",
    )
  ) == "A 122 cm top"
}

test "a side, a tag, a sign and a bracket that joins nothing all stay" {
  (text, short) = each(
    (`48" wide (122 cm)`, "122 cm wide"),
    ("122 cm (48 in wide).", "122 cm wide."),
    ("48-inch-wide (122 cm)", "122 cm wide"),
    (`24"W/61cm`, "61cm W"),
    (`61cm/24"W`, "61cm W"),
    (`24" (W) (61 cm)`, "61 cm (W)"),
    (`12" dia. (30 cm).`, "30 cm dia."),
    ("16 oz (454 g.) net", "454 g. net"),
    ("<b>48 in</b> wide (122 cm)", "<b>122 cm</b> wide"),
    ("48 in <b>wide</b> (<i>122 cm</i>)", "122 cm <b>wide</b><i></i>"),
    ("Top (48 in / 122 cm)", "Top (122 cm)"),
    ("Pack of 2 (12 oz) 340 g", "Pack of 2 (340 g)"),
    ("Height: 48 in (122 cm) Width: any", "Height: 122 cm Width: any"),
    ("At +14°F (-10°C)", "At -10°C"),
    ("At minus 4°F / minus 20°C", "At minus 20°C"),
    ("At +104°F (+40°C)", "At +40°C"),
  )
  expect cut_down(text) == short
}

test "what's said of both halves is said once" {
  (text, short) = each(
    (`48" wide (122 cm wide)`, "122 cm wide"),
    (`48"W / 122 cm wide`, "122 cm wide"),
    (`24"W x 36"H (61cm W x 91cm H)`, "61cm W x 91cm H"),
    (`W24" x H36" (W61cm x H91cm)`, "W61cm x H91cm"),
    ("±1 in (±25 mm)", "±25 mm"),
  )
  expect cut_down(text) == short
}

test "a pair isn't cut down if that would lose or change something else" {
  expect cut_down(
    each(
      "1 inch = 2.54 cm",
      "1 unit = 1 inch = 2.54 cm",
      "<td>48 in<td>122 cm",
      "48 in (122 cm with arms)",
      "122 cm (48 in, with arms)",
      "(with arms 48 in) 122 cm",
      "48 in (122 cm",
      "48 in (>122 cm)",
      "2 in (-5 cm)",
      "24 in wide | 60 cm deep",
      "24 in wide (60 cm deep)",
      "Width 24 in Depth 60 cm",
      "Width: 24 in | 60 cm deep",
      "24 in | H 60 cm",
      "24 in wide - 60 cm from the wall",
      `47.2" L x 23.6" W x 29.5" H (120 x 60 x 75 cm)`,
      "30H in (76 cm)",
      "24 x 36 in (61-91 cm)",
      "<td>48 in</td><td>122 cm</td>",
      `48 in <a href="/cm">122 cm</a>`,
      `47"-48" (122 cm)`,
      "5 ft 10 in or 6 ft (180 cm)",
      `10" (25 cm) / 10"`,
    )
  ) is none
}
