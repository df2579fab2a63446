// Turns imperial quantities into metric figures, as precise as the originals and safe for their
// role.
import ./rounding { Direction, shortest }
import ./styles { Style }
import ./units { Grain, Metric, Unit, exact_size, metric_for, ticks_per_unit }

pub data Quantity { ticks: Int, grain: Grain, unit: Unit }

pub fn Quantity.size(self) -> i128 { exact_size(@ticks, @unit) }

// A window is a range that has to be kept to, such as the weights that a child seat is made for.
pub type Role = measurement | maximum | minimum | window

// How far a figure may be from the exact value, in thousandths. Between the two bounds, it's the
// original's last digit that decides.
pub table Precision | label: Str | tightest: Int | loosest: Int | hint: Str {
  round             | "Round"    | 30            | 30           | "Within 3%"
  natural           | "Natural"  | 2             | 10           | "Follows the original, within 1%"
  fine              | "Fine"     | 1             | 1            | "Within 0.1%"
}

pub type Figure {
  pub readonly source: Quantity,
  pub readonly metric: Metric,
  pub readonly millionths: i128,
  pub readonly direction: Direction,
}
  claim @metric.kind == @source.unit.kind

// The size that a shopper reads, on the same scale as the source's.
pub fn Figure.size(self) -> i128 { @millionths * @metric.millionth() }

pub fn Figure.number(self, style: Style) -> Text { style.write(@millionths) }

// The space doesn't break, so a number is never parted from its unit at the end of a line.
pub fn Figure.text(self, style: Style) -> Text { "{@number(style)}\u{a0}{@metric.symbol}" }

// What the seller stated and what the shopper is shown, as the claims work them out.
pub spec fn stated_size(source: Quantity) -> Int {
  (source.ticks - if source.unit == :fahrenheit { 32 * ticks_per_unit } else { 0 })
    * source.unit.specks
}

pub spec fn shown_size(millionths: Int, metric: Metric) -> Int {
  millionths * metric.specks * (ticks_per_unit / 1_000_000)
}

// Whether someone who trusts this figure is still inside the seller's limit.
pub spec fn is_safe(figure: Figure, role: Role) -> Bool {
  (stated, shown) = (stated_size(figure.source), shown_size(figure.millionths, figure.metric))
  (role != :maximum or shown <= stated) and (role != :minimum or shown >= stated)
}

// The promise of each precision, which is written out here so that the table can't loosen it.
pub spec fn is_close(figure: Figure, precision: Precision) -> Bool {
  opaque
  stated = stated_size(figure.source)
  error = (shown_size(figure.millionths, figure.metric) - stated).abs()
  if figure.source.unit == :fahrenheit { return error <= shown_size(1_000_000, :celsius) }
  match precision {
    :round => error * 100 <= stated.abs() * 3
    :natural => error * 100 <= stated.abs()
    :fine => error * 1000 <= stated.abs()
  }
}

// Six decimals may be too few for less than a thousandth of the metric unit.
pub spec fn is_tiny(figure: Figure) -> Bool {
  figure.source.unit != :fahrenheit
    and 0 < stated_size(figure.source).abs() < shown_size(1000, figure.metric)
}

// Whether a figure has lost more than its precision allows, as a tiny one can.
pub fn Figure.is_too_coarse(self, precision: Precision) -> Bool {
  claim result == (@source.unit != :fahrenheit and not is_close(self, precision))

  error = (@size() - @source.size()).abs()
  @source.unit != :fahrenheit and error * 1000 > @source.size().abs() * precision.loosest
}

// The top of a window is a maximum, and what's below the top is a minimum.
pub spec fn stays_inside(figures: [Figure]) -> Bool {
  every figure in figures {
    is_safe(
      figure,
      if any other in figures { stated_size(other.source) > stated_size(figure.source) } {
        :minimum
      } else {
        :maximum
      },
    )
  }
}

// Figures whose sources had one unit have one metric unit, so a number can go without its own.
pub spec fn shares_units(figures: [Figure]) -> Bool {
  every a in figures {
    every b in figures { a.source.unit != b.source.unit or a.metric == b.metric }
  }
}

// Converts the quantities of one range, list or set of dimensions.
pub fn convert(quantities: [Quantity], role: Role, precision: Precision) -> List<Figure> {
  claim result.size == quantities.size
  claim every i, figure in result { figure.source == quantities[i] and is_safe(figure, role) }
  claim if role == :window { stays_inside(result) }
  claim every figure in result { is_close(figure, precision) or is_tiny(figure) }
  claim shares_units(result)

  // Close neighbors can round to one number, or swap places, so they get digits until they don't.
  for sharpness in [1, 10, 100, 1000] {
    figures = convert_each(quantities, role, precision, sharpness)
    if keeps_order(figures) { return figures }
  }

  convert_each(quantities, role, precision, 1_000_000_000)
}

fn convert_each(
  quantities: [Quantity],
  role: Role,
  precision: Precision,
  sharpness: Int,
) -> List<Figure> {
  require sharpness > 0
  claim result.size == quantities.size
  claim every i, figure in result { figure.source == quantities[i] and is_safe(figure, role) }
  claim if role == :window { stays_inside(result) }
  claim every figure in result { is_close(figure, precision) or is_tiny(figure) }
  claim shares_units(result)

  figures = quantities.map(quantity => {
    is_highest = quantities.all(other => other.size() <= quantity.size())
    direction = direction_for(role, is_highest)
    figure_for(quantity, shared_metric(quantity, quantities), direction, precision, sharpness)
  })

  prove every i, figure in figures { figure.source == quantities[i] }
  prove every i, quantity in quantities { figures[i].source == quantity }
  figures
}

table direction_for(role: Role, is_highest: Bool) -> Direction {
  :measurement | _     => :nearest
  :maximum     | _     => :down
  :minimum     | _     => :up
  :window      | true  => :down
  :window      | false => :up
}

// Quantities that shared a unit still do, and it's the one that suits the largest of them.
fn shared_metric(quantity: Quantity, all: [Quantity]) -> Metric {
  largest = all.filter(other => other.unit == quantity.unit).map(other => other.size()).max()
  metric_for(quantity.unit, largest else quantity.size())
}

fn figure_for(
  source: Quantity,
  metric: Metric,
  direction: Direction,
  precision: Precision,
  sharpness: Int,
) -> Figure {
  require sharpness > 0
  proved require metric.kind == source.unit.kind
  claim result.source == source and result.metric == metric
  claim if direction == :down { is_safe(result, :maximum) }
  claim if direction == :up { is_safe(result, :minimum) }
  claim is_close(result, precision) or is_tiny(result)

  leeway = tolerance(source, direction, precision) / sharpness
  millionths = shortest(source.size(), metric.millionth(), leeway, direction)
  Figure { source, metric, millionths, direction }
}

fn tolerance(source: Quantity, direction: Direction, precision: Precision) -> i128 {
  // A limit can only move one way, so it may move twice as far.
  sides = if direction == :nearest { 2 } else { 1 }
  if source.unit == :fahrenheit {
    // A percentage of a temperature means nothing, so a whole °F becomes a whole °C.
    digit = if precision == :fine { source.grain / 10 } else { source.grain }
    return i128(digit) * Metric.celsius.specks / sides
  }

  last_digit = i128(source.grain) * source.unit.specks / sides
  thousandth = source.size().abs() / 1000
  min(max(last_digit, thousandth * precision.tightest), thousandth * precision.loosest)
}

fn keeps_order(figures: [Figure]) -> Bool {
  figures.all(a => figures.all(b => a.source.size() >= b.source.size() or a.size() < b.size()))
}

// The unrounded value of a figure's source, to show beside it.
pub fn Figure.exact(self) -> Figure {
  millionths = shortest(@source.size(), @metric.millionth(), 0, :nearest)
  Figure { ..self, millionths, direction: :nearest }
}
