// Turns imperial quantities into metric figures, as precise as the originals and safe for their
// role.
import ./rounding { Direction, shortest }
import ./styles { Style }
import ./units { Metric, Unit, exact_size, metric_for }

// `grain` is what the last digit was worth, in ticks: a whole unit for 12, and a tenth for 12.0.
pub data Quantity { ticks: Int, grain: Int, unit: Unit }

pub fn Quantity.size(self) -> i128 { exact_size(@ticks, @unit) }

// A window is a range that has to be kept to, such as the weights that a child seat is made for.
pub type Role = measurement | maximum | minimum | window

// How far a figure may be from the exact value, in thousandths. Between the two bounds, it's the
// original's last digit that decides.
pub table Precision | label: Str | tightest: Int | loosest: Int | hint: Str {
  round             | "Round"    | 30            | 30           | "Within 3%"
  natural           | "Natural"  | 2             | 10           | "Follows the original, within 1%"
  fine              | "Fine"     | 1             | 1            | "Within 0.1%"
}

pub data Figure { source: Quantity, metric: Metric, millionths: i128, direction: Direction }

// The size that a shopper reads, on the same scale as the source's.
pub fn Figure.size(self) -> i128 { @millionths * @metric.millionth() }

pub fn Figure.number(self, style: Style) -> Text { style.write(@millionths) }

// The space doesn't break, so a number is never parted from its unit at the end of a line.
pub fn Figure.text(self, style: Style) -> Text { "{@number(style)}\u{a0}{@metric.symbol}" }

// Whether someone who trusts this figure is still inside the seller's limit.
pub spec fn is_safe(figure: Figure, role: Role) -> Bool {
  stated = (figure.source.ticks - units.zero_of(figure.source.unit)) * figure.source.unit.specks
  shown = figure.millionths * figure.metric.millionth()
  (role != :maximum or shown <= stated) and (role != :minimum or shown >= stated)
}

// The top of a window is a maximum, and what's below the top is a minimum.
spec fn stays_inside(figures: [Figure], quantities: [Quantity]) -> Bool {
  every figure in figures {
    is_safe(
      figure,
      if any other in quantities { other.size() > figure.source.size() } {
        :minimum
      } else {
        :maximum
      },
    )
  }
}

// Converts the quantities of one range, list or set of dimensions.
pub fn convert(quantities: [Quantity], role: Role, precision: Precision) -> List<Figure> {
  claim result.size == quantities.size
  claim every i, figure in result { figure.source == quantities[i] and is_safe(figure, role) }
  claim if role == :window { stays_inside(result, quantities) }

  // Close neighbors can round to one number, or swap places, so they get digits until they don't.
  for sharpness in [1, 10, 100, 1000] {
    figures = convert_each(quantities, role, precision, sharpness)
    if keeps_order(figures) { return figures }
  }

  convert_each(quantities, role, precision, 1_000_000_000)
}

fn convert_each(
  quantities: [Quantity],
  role: Role,
  precision: Precision,
  sharpness: Int,
) -> List<Figure> {
  require sharpness > 0
  claim result.size == quantities.size
  claim every i, figure in result { figure.source == quantities[i] and is_safe(figure, role) }
  claim if role == :window { stays_inside(result, quantities) }

  quantities.map(quantity => {
    is_highest = quantities.all(other => other.size() <= quantity.size())
    direction = direction_for(role, is_highest)
    figure_for(quantity, shared_metric(quantity, quantities), direction, precision, sharpness)
  })
}

table direction_for(role: Role, is_highest: Bool) -> Direction {
  :measurement | _     => :nearest
  :maximum     | _     => :down
  :minimum     | _     => :up
  :window      | true  => :down
  :window      | false => :up
}

// Quantities that shared a unit still do, and it's the one that suits the largest of them.
fn shared_metric(quantity: Quantity, all: [Quantity]) -> Metric {
  largest = all.filter(other => other.unit == quantity.unit).map(other => other.size()).max()
  metric_for(quantity.unit, largest else quantity.size())
}

fn figure_for(
  source: Quantity,
  metric: Metric,
  direction: Direction,
  precision: Precision,
  sharpness: Int,
) -> Figure {
  require sharpness > 0
  claim result.source == source and result.metric == metric
  claim if direction == :down { is_safe(result, :maximum) }
  claim if direction == :up { is_safe(result, :minimum) }

  leeway = tolerance(source, direction, precision) / sharpness
  millionths = shortest(source.size(), metric.millionth(), leeway, direction)
  Figure { source, metric, millionths, direction }
}

fn tolerance(source: Quantity, direction: Direction, precision: Precision) -> i128 {
  // A limit can only move one way, so it may move twice as far.
  sides = if direction == :nearest { 2 } else { 1 }
  if source.unit == :fahrenheit {
    // A percentage of a temperature means nothing, so a whole °F becomes a whole °C.
    digit = if precision == :fine { source.grain / 10 } else { source.grain }
    return i128(digit) * Metric.celsius.specks / sides
  }

  last_digit = i128(source.grain) * source.unit.specks / sides
  thousandth = source.size().abs() / 1000
  min(max(last_digit, thousandth * precision.tightest), thousandth * precision.loosest)
}

fn keeps_order(figures: [Figure]) -> Bool {
  figures.all(a => figures.all(b => a.source.size() >= b.source.size() or a.size() < b.size()))
}

// The unrounded value of a figure's source, to show beside it.
pub fn Figure.exact(self) -> Figure {
  millionths = shortest(@source.size(), @metric.millionth(), 0, :nearest)
  Figure { ..self, millionths, direction: :nearest }
}
