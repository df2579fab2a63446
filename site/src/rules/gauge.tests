import ./figures { Quantity, Role, convert }
import ./units { Unit, ticks_per_unit }

fn gauge_of(count: Int, unit: Unit, role: Role) -> Gauge {
  quantity = Quantity { ticks: count * ticks_per_unit, grain: ticks_per_unit, unit }
  gauge_for(convert([quantity], role, :natural)[0])
}

// 220 lb is 99.790 kg and is written as 99.7. 36 in is 91.44 cm and is written as 92.
expect gauge_of(220, :pound, :maximum) == Gauge { step: 100_000, exact_at: 0.903 }
expect gauge_of(36, :inch, :minimum) == Gauge { step: 1_000_000, exact_at: -0.56 }
expect gauge_of(30, :inch, :minimum) == Gauge { step: 100_000, exact_at: 0.0 }

test "the exact value is always on the ruler" (count: u16, unit: Unit, role: Role) {
  expect gauge_of(count, unit, role).exact_at.abs() <= 1.0
}
