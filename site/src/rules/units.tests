fn one(unit: Unit) -> i128 { i128(unit.specks) }

fn one_metric(metric: Metric) -> i128 { i128(metric.specks) }

test "lengths, areas and volumes follow from the inch of 25.4 mm" {
  expect one(:inch) * 10 == one_metric(:millimeter) * 254
  expect one(:foot) == one(:inch) * 12 and one(:yard) == one(:foot) * 3
  expect one(:mile) == one(:foot) * 5280
  expect one(:square_inch) * 100 * 100 == one_metric(:square_centimeter) * 254 * 254
  expect one(:square_foot) == one(:square_inch) * 144 and one(:square_yard) == one(:square_foot) * 9
  expect one(:acre) == one(:square_yard) * 4840
  expect one(:cubic_inch) * 100 * 100 * 100 == one_metric(:milliliter) * 254 * 254 * 254
  expect one(:cubic_foot) == one(:cubic_inch) * 1728 and one(:gallon) == one(:cubic_inch) * 231
  expect one(:gallon) == one(:quart) * 4 and one(:quart) == one(:pint) * 2
  expect one(:pint) == one(:fluid_ounce) * 16
  expect one(:imperial_gallon) * 100_000 == one_metric(:liter) * 454_609
  expect one(:imperial_gallon) == one(:imperial_pint) * 8
  expect one(:mile_per_hour) * one_metric(:kilometer)
    == one_metric(:kilometer_per_hour) * one(:mile)
}

test "weights, pressures and torques follow from the pound of 453.59237 g" {
  expect one(:pound) * 100_000 == one_metric(:gram) * 45_359_237
  expect one(:pound) == one(:ounce) * 16 and one(:ton) == one(:pound) * 2000

  // This is a pound under standard gravity, in newtons times 10^13.
  force = i128(45_359_237) * 980_665
  expect one(:psi) * 64_516 * 10_000_000_000 == one_metric(:bar) * force
  expect one(:inch_pound) * 100_000_000_000_000_000 == one_metric(:newton_meter) * force * 254
  expect one(:foot_pound) == one(:inch_pound) * 12
}

test "metric units are powers of ten apart" {
  expect one_metric(:centimeter) == one_metric(:millimeter) * 10
  expect one_metric(:meter) == one_metric(:centimeter) * 100
  expect one_metric(:kilometer) == one_metric(:meter) * 1000
  expect one_metric(:square_meter) == one_metric(:square_centimeter) * 10_000
  expect one_metric(:liter) == one_metric(:milliliter) * 1000
  expect one_metric(:kilogram) == one_metric(:gram) * 1000
}

test "water freezes at 0 °C and boils at 100 °C, and a change of 9 °F is 5 °C" {
  degree = Metric.celsius.millionth() * 1_000_000
  expect exact_size(32 * ticks_per_unit, :fahrenheit) == 0
  expect exact_size(212 * ticks_per_unit, :fahrenheit) == degree * 100
  expect exact_size(9 * ticks_per_unit, :fahrenheit_change) == degree * 5
}

fn usual(count: Int, unit: Unit) -> Str {
  metric_for(unit, exact_size(count * ticks_per_unit, unit)).symbol
}

expect [usual(1, :inch), usual(118, :inch), usual(119, :inch)] == ["cm", "cm", "m"]
expect [usual(3, :foot), usual(4, :foot), usual(1, :mile)] == ["cm", "m", "km"]
expect [usual(2, :pound), usual(3, :pound)] == ["g", "kg"]
expect [usual(1, :quart), usual(2, :quart)] == ["ml", "L"]
