// Limits that have another amount, a heading or an abbreviation beside them.
import ./helpers { metric, ready, verdicts_of }

test "a load isn't taken for the product's own weight because that came first" {
  expect ready("Weighs 12 lb, can handle 220 lb", "Furniture")
    == "Weighs 5.4 kg, can handle 99.7 kg"
  expect ready("Net weight:\n22 lb\nSturdy enough for 220 lb", "Furniture")
    == "Net weight:\n10 kg\nSturdy enough for 99.7 kg"
}

test "a load isn't rounded up because another weight is a minimum" {
  expect metric("Min weight 22 lb, top weight 220 lb") == "Min weight 10 kg, top weight 220 lb"
  expect metric("Top weight 220 lb, 22 lb minimum") == "Top weight 220 lb, 10 kg minimum"
  expect verdicts_of("From a minimum of 22 lb to 220 lb", "Baby") == [:held(:limit)]
  expect ready("Minimum weight:\n23 lb", "Baby") == "Minimum weight:\n10.5 kg"
}

test "a clearance isn't rounded down because of the words of another length" {
  text = `Max width 20", mount 28" above the cooktop`
  expect verdicts_of(text, "Appliances") is [:convert(_), :held(:limit)]
  expect ready(`Measures 20", 36" behind and 36" above for ventilation`, "Appliances")
    == "Measures 51 cm, 92 cm behind and 92 cm above for ventilation"
}
