// Clearances that no one word marks, as in `mount 28" above` and "9 ft or higher".
import ./figures { Role }
import ./helpers {
  answered, categories, is_just_above, is_just_below, metric, millimeters_in_inch, one_of,
  read_back, verdicts_of,
}
import ./marks { Format }
import ./rewriting { Rules, rewrite }

test "a distance that an instruction gives, and a height with \"or higher\", round up" {
  text = `Mount 28" above a gas cooktop. Ensure 36" between the heater and curtains. For ceilings 9 ft or higher.`
  expect metric(text, category: "Appliances")
    == "Mount 71.2 cm above a gas cooktop. Ensure 92 cm between the heater and curtains. For ceilings 2.75 m or higher."
  expect metric(text, category: "Appliances", rules: Rules { format: Format { precision: :round } })
    == "Mount 72 cm above a gas cooktop. Ensure 92 cm between the heater and curtains. For ceilings 2.8 m or higher."
  expect verdicts_of(text, "Appliances")
      .map(it => if it is :convert(plan) { plan.role.name } else { "" })
    == ["minimum", "minimum", "minimum"]
}

test "a range in an instruction rounds inward, and a height with no instruction is a measurement" {
  expect metric(
    `Mount 28" to 36" above the cooktop. The shelf is 36" above the floor.`,
    category: "Appliances",
  ) == "Mount 71.2 cm to 91 cm above the cooktop. The shelf is 91 cm above the floor."
}

test "alternatives share the words that follow them" {
  expect metric(`Mount 28" to 36" or 40" to 48" above it`)
    == "Mount 71.2 cm to 91 cm or 102 cm to 121 cm above it"
}

test "other lengths near those words are read as they would be without them" {
  expect metric(`Hang the 36" mirror above the sofa`) == "Hang the 91 cm mirror above the sofa"
  expect metric(`It's 36" above the floor when you install it`)
    == "It's 91 cm above the floor when you install it"
  expect metric(`Mount 36" above it, with a 36" cord`) == "Mount 92 cm above it, with a 91 cm cord"
  expect metric(`It's 36" and up to 9 ft`) == "It's 91 cm and up to 2.74 m"
  expect metric(`Mount at most 28" above it`) == "Mount at most 71 cm above it"
  expect metric(`Fits TVs 55" and up`, category: "TVs") == `Fits TVs 55" and up`
  expect verdicts_of("Place 2 in between the cushions", "") == [:held(:no_unit)]
}

const instructions: List<Text> = [
  "Mount",
  "Install it",
  "Hang the hood",
  "Always place it",
  "Position",
  "Ensure",
  "Before you light the burners, make sure that there is",
  "Mount it so that it measures",
]

const positions: List<Text> = [
  "above the cooktop", "below the shelf", "between the heater and curtains", "behind", "in front",
  "directly above it", "high above it",
]

const floors: List<Text> = ["or higher", "or taller", "and up", "ceilings or higher"]

type Clearance = instructed(u8, u8) | open_ended(u8) | signed

fn wording_of(clearance: Clearance, length: Str) -> Text {
  match clearance {
    :instructed(verb, side) => "{one_of(instructions, verb)} {length} {one_of(positions, side)}"
    :open_ended(floor) => "For {length} {one_of(floors, floor)}"
    :signed => "Ceiling ≥ {length}"
  }
}

test "a fitter who trusts the text never leaves less room than the seller asked for" (
  clearance: Clearance,
  eighths: u16,
  category: u8,
  format: Format,
) {
  inches = 1.0 + F64(eighths) / 8.0
  text = wording_of(clearance, each("{inches}\"", "{inches}\" or {inches + 2.0}\""))
  shown = rewrite(text, one_of(categories, category), Rules { format }).text
  expect is_just_above(read_back(shown, format), inches * millimeters_in_inch)
}

test "a fitter who trusts a range in an instruction stays inside the seller's" (
  verb: u8,
  side: u8,
  eighths: u16,
  more: u8,
  format: Format,
) {
  low = 1.0 + F64(eighths) / 8.0
  high = low + 1.0 + F64(more)
  text = wording_of(:instructed(verb, side), "{low}\" to {high}\"")
  (bottom, top) = rewrite(text, "Appliances", Rules { format }).text.cut_text(" to ")
  expect is_just_above(read_back(bottom, format), low * millimeters_in_inch)
  expect is_just_below(read_back(top else "", format), high * millimeters_in_inch)
}

test "a saved answer can keep a clearance as it's written, but can't round it down" {
  text = `Mount 28" above it`
  expect metric(text, rules: answered(text, "", [:keep])) == text
  expect metric(text, rules: answered(text, "", [:role(each(Role.all))]))
    == "Mount 71.2 cm above it"

  loose = "Mount 28 in above it"
  expect metric(loose, rules: answered(loose, "", [:measurement])) == "Mount 71.2 cm above it"
}

test "a space that has to be kept empty isn't taken for the furthest that's allowed" {
  text = each("Nothing within 36 in of the heater", "Remove curtains within 36 in")
  expect verdicts_of(text, "Appliances") == [:held(:limit)]
  expect metric(text, category: "Appliances", rules: answered(text, "Appliances", [
    :role(:minimum),
  ])) == text.replace("36 in", "92 cm")
  expect metric("Works within 36 in") == "Works within 91 cm"
}

test "whatever the verb, no distance from something is rounded down unasked" (
  letters: List<u8>,
  inches: u8,
) {
  verb = each(
    "Keep combustibles from coming",
    "Dont put it",
    "It's a hazard",
    "Clear everything",
    "Zap" + letters.map(it => "{Char('a' + it % 26)}").join(""),
  )
  text = "{verb} within {inches}{each(`"`, " in", " to 300 inches", `" to 300"`)} of the heater"
  expect verdicts_of(text, "Appliances") == [:held(:limit)]
}
