// Limits that have an abbreviation's point between them and their words.
import ./helpers { ready, shortened }

test "a clearance rounds up past an abbreviation's point" {
  text = each(
    "Range Hood, #. Min. Clearance",
    "Required clearance in the U.S. is #",
    "Min. Mtg. Height #",
    "Min. Clearance: #. Top, #. Sides, #. Rear",
  )
  expect ready(text.replace("#", "28 in"), "Home") == text.replace("#", "71.2 cm")
}

test "a load rounds down past one" {
  expect ready("Max. Occ. Weight: 220 lb", "Home") == "Max. Occ. Weight: 99.7 kg"
  expect shortened("Max. Occ. Weight: 220 lb (100 kg)", "Home")
    == "Max. Occ. Weight: 220 lb (100 kg)"
}

test "a limit still ends with its sentence" {
  expect ready("Holds 220 lb. Weighs 22 lb.", "Home") == "Holds 99.7 kg. Weighs 10 kg."
  expect ready("Minimum clearance is 28 inches. The shelf is 28 inches wide.", "Home")
    == "Minimum clearance is 71.2 cm. The shelf is 71 cm wide."
}
