import ./units { ticks_per_unit }

fn whole(count: Int, unit: Unit) -> Quantity {
  Quantity { ticks: count * ticks_per_unit, grain: ticks_per_unit, unit }
}

fn hundredths(count: Int, unit: Unit) -> Quantity {
  Quantity { ticks: count * ticks_per_unit / 100, grain: ticks_per_unit / 100, unit }
}

fn shown(
  quantities: [Quantity],
  role: Role = :measurement,
  precision: Precision = :natural,
) -> Text {
  figures = convert(quantities, role, precision)
  figures.map(figure => figure.text(:english)).join(", ").replace("\u{a0}", " ")
}

test "a figure is about as precise as its original" {
  expect shown([whole(12, :inch)]) == "30.5 cm"
  expect shown([whole(24, :inch)]) == "61 cm"
  expect shown([hundredths(2410, :inch)]) == "61.2 cm"
  expect shown([whole(12, :fluid_ounce)]) == "355 ml"
  expect shown([whole(1, :gallon)]) == "3.8 L"
  expect shown([whole(350, :fahrenheit)]) == "177 °C"
  expect shown([whole(0, :inch)]) == "0 mm"
}

test "the editor can ask for rounder or finer figures" {
  expect shown([whole(12, :inch)], precision: :round) == "30 cm"
  expect shown([whole(12, :inch)], precision: :fine) == "30.5 cm"
  expect shown([whole(36, :inch)], precision: :fine) == "91.4 cm"
  expect shown([whole(350, :fahrenheit)], precision: :fine) == "176.7 °C"
}

test "limits round to their safe side" {
  expect shown([whole(220, :pound)]) == "100 kg"
  expect shown([whole(220, :pound)], role: :maximum) == "99.7 kg"
  expect shown([whole(30, :inch)]) == "76 cm"
  expect shown([whole(30, :inch)], role: :minimum) == "76.2 cm"
  expect shown([whole(50, :inch)], role: :minimum) == "127 cm"
}

test "quantities that shared a unit share a metric one" {
  expect shown([hundredths(75, :inch)]) == "19 mm"
  expect shown([whole(24, :inch), hundredths(75, :inch)]) == "61 cm, 1.9 cm"
  expect shown([whole(8, :ounce), whole(5, :pound)]) == "227 g, 2.27 kg"
}

test "a window shrinks, and its ends never meet or swap" {
  expect shown([whole(22, :pound), whole(48, :pound)], role: :window) == "10 kg, 21.7 kg"
  expect shown([whole(100, :pound), whole(101, :pound)], role: :window, precision: :round)
    == "45.4 kg, 45.8 kg"
}

test "a figure is within its precision's promise" (
  count: u32,
  unit: Unit,
  role: Role,
  precision: Precision,
) {
  figure = convert([hundredths(Int(count) + 100, unit)], role, precision)[0]
  error = (figure.size() - figure.source.size()).abs()
  if unit == :fahrenheit {
    expect error <= Metric.celsius.millionth() * 1_000_000
  } else {
    expect error * 1000 <= figure.source.size() * precision.loosest
  }
}

test "a window's figures are in order and inside it" (
  low: u16,
  width: u16,
  unit: Unit,
  precision: Precision,
) {
  ends = [hundredths(low, unit), hundredths(Int(low) + width + 1, unit)]
  figures = convert(ends, :window, precision)
  expect ends[0].size() <= figures[0].size() < figures[1].size() <= ends[1].size()
}
