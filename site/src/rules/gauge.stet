// Lays out a stretch of ruler that shows where a figure lies beside the exact value.
import ./figures { Figure }

// The ruler has this many steps on each side of the figure.
pub const reach = 2

// `step` is in millionths. `exact_at` is in steps from the figure, and is never more than one.
pub data Gauge { step: i128, exact_at: F64 }

pub fn gauge_for(figure: Figure) -> Gauge {
  difference = figure.exact().millionths - figure.millionths
  var step: i128 = 1
  if difference == 0 {
    // With nothing to show, the step is the figure's last digit, or a tenth of a single digit.
    while figure.millionths % (step * 10) == 0 and step * 100 <= figure.millionths.abs() {
      step *= 10
    }
  }

  while step < difference.abs() { step *= 10 }
  Gauge { step, exact_at: F64(Int(difference * 1000 / step)) / 1000.0 }
}
