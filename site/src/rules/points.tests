// Limits that have an abbreviation's point between them and their words.
import ./helpers { metric, one_of, ready, shortened, verdicts_of }
import ./marks { Format }
import ./rewriting { Rules, rewrite }

test "a clearance rounds up past an abbreviation's point" {
  text = each(
    "Range Hood, #. Min. Clearance",
    "Required clearance in the U.S. is #",
    "Min. Mtg. Height #",
    "Min. Clearance: #. Top, #. Sides, #. Rear",
  )
  expect ready(text.replace("#", "28 in"), "Home") == text.replace("#", "71.2 cm")
}

test "a load rounds down past one" {
  expect ready("Max. Occ. Weight: 220 lb", "Home") == "Max. Occ. Weight: 99.7 kg"
  expect shortened("Max. Occ. Weight: 220 lb (100 kg)") == "Max. Occ. Weight: 220 lb (100 kg)"
}

test "a limit still ends with its sentence" {
  expect ready("Holds 220 lb. Weighs 22 lb.", "Home") == "Holds 99.7 kg. Weighs 10 kg."
  expect ready("Minimum clearance is 28 inches. The shelf is 28 inches wide.", "Home")
    == "Minimum clearance is 71.2 cm. The shelf is 71 cm wide."
}

// Each has a # for its amounts, and an @ for an abbreviation. All its points are abbreviations'.
const wordings: List<(Text, Text)> = [
  ("Min. @ Height #", "in"),
  ("Minimum @ @ Height: #", "ft"),
  ("Required clearance to the @ Wall is #", "in"),
  ("Leave @ #", "ft"),
  ("Clearance, @ Models: #", "in"),
  ("Min. @ Height:\n#", "in"),
  ("Hood, #. Min. Clearance", "in"),
  ("Hood, <b>#</b>. Min. Clearance", "in"),
  ("Min. install. Height #", "in"),
  ("Hood, #. Min. @ Clearance", "ft"),
  ("Hood, # @ Clearance", "ft"),
  ("Max Width 50 cm, #. Min. Clearance", "in"),
  ("Min. Clearance: #. Top, #. @ Sides, #. Rear", "in"),
  ("Clearances:\n#. Top\n#. Sides", "in"),
  ("Mount #. Above the cooktop", "in"),
  ("Ceilings #. Or Higher", "ft"),
  ("Max. @ Height #", "ft"),
  ("Max. Size: #. Top, #. Sides", "in"),
  ("Arm, #. Max. Reach", "ft"),
  ("Max. @ Weight: #", "lb"),
  ("Weighs 5 kg. Max. @ Weight: #", "lb"),
  ("Maximum @ @ Weight: #", "lb"),
  ("Capacity in the @ Version is #", "lb"),
  ("Max. Load: #. Top, #. Base", "lb"),
  ("Stool, #. Capacity", "lb"),
  ("Weight: #. Max.", "lb"),
  ("Min. @ Weight #", "lb"),
  ("Child, #. Min. Weight", "lb"),
  ("Max. @ Temp. #", "°F"),
  ("Min. @ Temp. #", "°F"),
  ("Fits @ Poles 2 ft to #", "ft"),
]

const abbreviations: List<Text> = [
  "Occ.", "Mtg.", "U.S.", "Vert.", "Horiz.", "Recomm.", "Instl.", "Std.", "Ext.", "mfr.", "OPER.",
]

// What's shown for each amount of a text, all of which have to be limits.
fn limits_in(text: Str, category: Str, format: Format) -> List<Text> {
  rewrite(text, category, Rules { format }).marks.map(mark => {
    expect mark.verdict is :convert(plan) and plan.role != :measurement
    mark.shown
  })
}

test "a limit comes out with its abbreviations' points just as it does without them" (
  choice: u8,
  count: u8,
  format: Format,
) {
  (wording, unit) = each(wordings)
  text =
    wording.replace("@", one_of(abbreviations, choice)).replace("#", "{Int(count) + 9}·5 {unit}")
  category = each("Home", "Beauty")
  expect limits_in(text.replace("·", "."), category, format)
    == limits_in(text.replace(".", "").replace("·", "."), category, format)
}

// Each is a sentence with no amount that's converted, whose point may be an abbreviation's.
const neighbors: List<Text> = [
  "Weighs 5 kg.", "Min weight 5 kg.", "At least 5 kg.", "Minimum Care.", "Minimum assembly.",
  "Min. order 2.", "Min. Occ. Weight 5 kg.", "Minimum weight applies.", "Max width 50 cm.",
  "Up to 50 cm.", "Maximum Heat.", "Max. Mtg. Height 50 cm.", "Not over 50 cm.", "Solid Oak.",
]

test "no sentence beside it can round a load up or a clearance down, or raise a question" {
  (sentence, written, shown) = each(
    ("Can handle #.", "220 lb", "99.7 kg"),
    ("It holds #.", "220 lb", "99.7 kg"),
    ("Please leave #.", "28 in", "71.2 cm"),
    ("Mount # above the Hob.", `28"`, "71.2 cm"),
    ("Ceilings ≥ #.", "28 in", "71.2 cm"),
  )
  neighbor = each(neighbors)
  text = each("{neighbor} {sentence}", "{sentence} {neighbor}")
  expect ready(text.replace("#", written), "Home") == text.replace("#", shown)
}

test "a limit that opens a sentence isn't spent on the amount before it" {
  opening = each("Weighs 5 kg.", "Max width 50 cm.", "Depth 50 cm.")
  expect ready("{opening} Min. Vert. Mtg. Height: 28 in", "Home").ends_with(" 71.2 cm")
  expect ready("{opening} Max. Rec. Occ. Weight: 330 lb", "Beauty").ends_with(" 149.6 kg")
}

test "a point that plainly ends a sentence carries no limit" {
  opening = each(
    "Leave 4 inches.",
    `Leave 4".`,
    "Leave 4 in free.",
    "Leave a gap.",
    "Assembly Required.",
    "Clearance 4 in Wide.",
  )
  expect metric("{opening} Width 28 in").ends_with(" 71 cm")
  expect metric("Leave 4 in. The shelf is 28 in wide").ends_with(" 71 cm wide")
  expect shortened("Leave 4 inches. Width 28 in (71 cm)").ends_with("Width 71 cm")
}

test "a product's own weight isn't taken for the load beside it" {
  expect ready("Weight: 22 lb. Max load 220 lb.", "Home") == "Weight: 10 kg. Max load 99.7 kg."
  expect ready("Max load 220 lb. Weight: 22 lb.", "Home") == "Max load 99.7 kg. Weight: 10 kg."
  expect ready("Supports shelves of 28 in. Weighs 22 lb", "Home").ends_with(" 10 kg")
  expect ready("Width 28 in. Weight: 22 lb", "Home") == "Width 71 cm. Weight: 10 kg"
}

test "a plain weight may be a load if only such a point parts it from a limit" {
  opening = each("Max rider height 6 ft.", "Max rider height 1.8 m / 6 ft.", "Not Over Rec. Occ.")
  expect metric("{opening} Weight: 220 lb").ends_with(" 99.7 kg")
  expect shortened("{opening} Weight: 220 lb (100 kg)").ends_with("220 lb (100 kg)")
}

test "a length is asked about if a far maximum and a word past its point disagree" {
  text =
    each("Max width 50 cm, 28 in. Vertical Clearance", "Max width 50 cm, mount 28 in. Above it")
  expect verdicts_of(text, "Home") == [:held(:limit)]
  expect ready("Max height: 30.3 in. Assembly required.", "Home").contains("76.9 cm")
}

test "where the words past a point disagree, a length rounds up" {
  expect ready("Max width 50 cm. Mount 28 in. Above it", "Home").contains("71.2 cm")
}

test "a second run is in doubt about the same points, once a unit's point or a bracket has gone" {
  opening = each("12 in. max.", "12 in (30 cm) max.")
  expect shortened("{opening} Clearances:\n12 in. 10 kg or 22 lb.", "Grocery").ends_with(" 10 kg.")
}
