// Limits that have another amount, a heading or an abbreviation beside them.
import ./figures { Precision }
import ./helpers { metric, read_back, ready, verdicts_of }
import ./marks { Format }
import ./rewriting { Rules, rewrite }

test "a load isn't taken for the product's own weight because that came first" {
  expect ready("Weighs 12 lb, can handle 220 lb", "Furniture")
    == "Weighs 5.4 kg, can handle 99.7 kg"
  expect ready("Net weight:\n22 lb\nSturdy enough for 220 lb", "Furniture")
    == "Net weight:\n10 kg\nSturdy enough for 99.7 kg"
}

test "a load isn't rounded up because another weight is a minimum" {
  expect metric("Min weight 22 lb, top weight 220 lb") == "Min weight 10 kg, top weight 220 lb"
  expect metric("Top weight 220 lb, 22 lb minimum") == "Top weight 220 lb, 10 kg minimum"
  expect metric("22 lb minimum\ncan handle 220 lb") == "10 kg minimum\ncan handle 220 lb"
  expect ready("Minimum 23 lb or 220 lb", "Baby") == "Minimum 10.5 kg or 100 kg"
  expect verdicts_of("From a minimum of 22 lb to 220 lb", "Baby") == [:held(:limit)]
  expect ready("Minimum weight:\n23 lb", "Baby") == "Minimum weight:\n10.5 kg"
}

test "a clearance isn't rounded down because of the words of another length" {
  text = `Max width 20", mount 28" above the cooktop`
  expect verdicts_of(text, "Appliances") is [:convert(_), :held(:limit)]
  expect ready(`Measures 20", 36" behind and 36" above for ventilation`, "Appliances")
    == "Measures 51 cm, 92 cm behind and 92 cm above for ventilation"
}

// Each has a # where its amount goes, and needs no question when it stands alone. It has a capital,
// since a line or a sentence with none is read as the rest of the last.
const loads: List<Text> = ["Can handle #", "Sturdy enough for #", "Rider #", "Holds #", "# max"]

const clearances: List<Text> = [
  "Mount # above it",
  "Ceilings # or higher",
  "Ceiling ≥ #",
  "Leave #",
  "# of clearance",
]

// The neighbors' amounts are metric, so the limit is the only one that's converted.
const weights: List<Text> = [
  "Weighs 5 kg", "Net weight 5 kg", "Min weight 5 kg", "At least 5 kg", "5 kg minimum",
  "Max load 5 kg", "Item weight", "Minimum assembly",
]

const lengths: List<Text> = [
  "Measures 50 cm", "Max width 50 cm", "Extends up to 50 cm", "50 cm or less", "Min 50 cm",
  "Dimensions", "Max reach",
]

// Each has an @ for the neighbor, and a # for the limit.
const layouts: List<Text> = ["@, #", "@; #", "@ but #", "@\n#", "@:\n- #", "#, @", "@. #"]

// What a shopper reads for the limit in a text, in grams or millimeters, unless it's asked about.
fn limit_in(text: Str, category: Str, precision: Precision) -> F64? {
  format = Format { precision }
  [mark] = rewrite(text, category, Rules { format }).marks else panic("there's one limit")
  if mark.verdict == :held(:limit) { none } else { read_back(mark.shown, format) }
}

// The nearest figures to these two amounts are on their unsafe sides.
fn is_safe_load(text: Str, category: Str) -> Bool {
  Precision.all.all(
    it => (limit_in(text.replace("#", "220 lb"), category, it) else 0.0) <= 220.0 * 453.59237
  )
}

fn is_safe_clearance(text: Str) -> Bool {
  Precision.all.all(
    it => (limit_in(text.replace("#", `36"`), "Appliances", it) else 1000.0) >= 36.0 * 25.4
  )
}

test "whatever stands beside a load, it's rounded down or asked about" {
  text = each(layouts).replace("#", each(loads)).replace("@", each(weights))
  expect is_safe_load(text, "Furniture")
}

test "whatever stands beside a clearance, it's rounded up or asked about" {
  expect is_safe_clearance(each(layouts).replace("#", each(clearances)).replace("@", each(lengths)))
}

test "the point of an abbreviation doesn't part a limit from its word" {
  (category, label, written, shown) = each(
    ("Appliances", "Min. Ceiling Height:", "9 ft", "2.75 m"),
    ("Appliances", "Min Ceiling Ht.:", "9 ft", "2.75 m"),
    ("Appliances", "Clearance Dist.", "36 in", "92 cm"),
    ("Appliances", "Max. Ceiling Height", "10 ft", "3.04 m"),
    ("Clothing", "Max. Recommended Weight:", "220 lb", "99.7 kg"),
  )
  expect ready("{label} {written}", category) == "{label} {shown}"
}

test "a \"max\" that ends a sentence says nothing of the next" {
  opening = each("Holds 5 kg on studs max.", "Turn it to the max.", "5 kg Max.")
  expect ready("{opening} Mount 28\" above", "Decor") == "{opening} Mount 71.2 cm above"
}

test "a heading's limit reaches the lines under its subheadings, up to a blank one" {
  text = "Minimum clearances:\nGas cooktop\n#\nElectric cooktop:\n- Top #\n\nCord\n36 in"
  expect ready(text.replace("#", "36 in"), "Appliances")
    == text.replace("36 in", "91 cm").replace("#", "92 cm")
  expect ready("Max load:\nTop shelf:\n220 lb", "Clothing") == "Max load:\nTop shelf:\n99.7 kg"
  expect ready("Clearances\nTop\n36 in\nDimensions\nWidth 36 in", "Appliances")
    == "Clearances\nTop\n92 cm\nDimensions\nWidth 91 cm"
}

// Each has a # for its amount, and an @ for the word that makes that a limit.
const labels: List<Text> = [
  "@ Ceiling Ht.: #", "@ Rec. Size #", "@ Overall #", "Color: Red, @ Overall: #", "Steel. @ Top: #",
  "Recommended @ Overall: #", "@ Overall:\n#", "@ Overall\nTop\n#", "@ Overall:\nGas:\n- Top #",
  "@ Overall:\nFor safe use\nGas\nTop: #", "@ Overall\nFront\n5 ml\nBack\n#",
  "<h3>@ Overall</h3><p>Top</p><p>#</p>",
]

// Clothing has no second defense for loads, so only the word can make this one safe.
test "however a limit's label is shortened or laid out, it's rounded to its safe side" {
  label = each(labels)
  expect is_safe_load(label.replace("@", each("Max.", "MAX.", "Max", "Maximum")), "Clothing")
  expect is_safe_clearance(label.replace("@", each("Min.", "MIN.", "Min", "Minimum")))
}
