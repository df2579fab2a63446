// The units that are read and written, and their exact sizes.
//
// Each kind of quantity is counted in a speck so small that all of its units are a whole number of
// specks. So converting is whole-number arithmetic, and nothing is lost before it's rounded.

pub type Kind = length | area | volume | weight | temperature | speed | pressure | torque

// An amount is counted in ticks. This many to a unit holds six decimals exactly, and also thirds,
// and the 64ths of an inch in a foot.
pub const ticks_per_unit = 12_000_000

// What a number's last digit is worth, in ticks: a whole unit for 12, and a tenth for 12.0.
pub type Grain = Int where 0 <= it <= ticks_per_unit

// Gallons, quarts, pints, fluid ounces and tons are the American ones, unless they say otherwise.
pub table Unit      | kind: Kind   | specks: Int            | symbol: Str {
  inch              | :length      | 254                    | "in"
  foot              | :length      | 3_048                  | "ft"
  yard              | :length      | 9_144                  | "yd"
  mile              | :length      | 16_093_440             | "mi"
  square_inch       | :area        | 64_516                 | "sq in"
  square_foot       | :area        | 9_290_304              | "sq ft"
  square_yard       | :area        | 83_612_736             | "sq yd"
  acre              | :area        | 404_685_642_240        | "acres"
  fluid_ounce       | :volume      | 295_735_295_625        | "fl oz"
  pint              | :volume      | 4_731_764_730_000      | "pints"
  quart             | :volume      | 9_463_529_460_000      | "qt"
  gallon            | :volume      | 37_854_117_840_000     | "gal"
  imperial_pint     | :volume      | 5_682_612_500_000      | "UK pints"
  imperial_gallon   | :volume      | 45_460_900_000_000     | "UK gal"
  cubic_inch        | :volume      | 163_870_640_000        | "cu in"
  cubic_foot        | :volume      | 283_168_465_920_000    | "cu ft"
  ounce             | :weight      | 28_349_523_125         | "oz"
  pound             | :weight      | 453_592_370_000        | "lb"
  ton               | :weight      | 907_184_740_000_000    | "tons"
  fahrenheit        | :temperature | 5                      | "°F"
  fahrenheit_change | :temperature | 5                      | "°F"
  mile_per_hour     | :speed       | 1_609_344              | "mph"
  psi               | :pressure    | 44_482_216_152_605     | "psi"
  inch_pound        | :torque      | 1_129_848_290_276_167  | "in-lb"
  foot_pound        | :torque      | 13_558_179_483_314_004 | "ft-lb"
}

pub table Metric     | kind: Kind   | specks: Int            | symbol: Str {
  millimeter         | :length      | 10                     | "mm"
  centimeter         | :length      | 100                    | "cm"
  meter              | :length      | 10_000                 | "m"
  kilometer          | :length      | 10_000_000             | "km"
  square_centimeter  | :area        | 10_000                 | "cm²"
  square_meter       | :area        | 100_000_000            | "m²"
  milliliter         | :volume      | 10_000_000_000         | "ml"
  liter              | :volume      | 10_000_000_000_000     | "L"
  gram               | :weight      | 1_000_000_000          | "g"
  kilogram           | :weight      | 1_000_000_000_000      | "kg"
  celsius            | :temperature | 9                      | "°C"
  kilometer_per_hour | :speed       | 1_000_000              | "km/h"
  bar                | :pressure    | 645_160_000_000_000    | "bar"
  newton_meter       | :torque      | 10_000_000_000_000_000 | "Nm"
}

// The reading, in ticks, at which the metric scale has its zero.
pub table zero_of(unit: Unit) -> Int {
  :fahrenheit => 32 * ticks_per_unit
  else        => 0
}

// The size of an amount, in specks times `ticks_per_unit`. Every comparison is made on this scale.
pub fn exact_size(ticks: Int, unit: Unit) -> i128 { (i128(ticks) - zero_of(unit)) * unit.specks }

// The size of a millionth of this unit, on the scale of `exact_size`.
pub fn Metric.millionth(self) -> i128 {
  claim result > 0 and result * 1_000_000 == @specks * ticks_per_unit

  i128(@specks) * (ticks_per_unit / 1_000_000)
}

// The unit that a shopper would expect for an amount of this size.
pub fn metric_for(unit: Unit, size: i128) -> Metric {
  claim result.kind == unit.kind

  match unit.kind {
    :length if unit == :mile => :kilometer
    :length if is_under(size, 25, :millimeter) => :millimeter
    :length if is_under(size, if unit == :inch { 3 } else { 1 }, :meter) => :centimeter
    :length => :meter
    :area => if unit == :square_inch { :square_centimeter } else { :square_meter }
    :volume => if is_under(size, 1, :liter) { :milliliter } else { :liter }
    :weight => if is_under(size, 1, :kilogram) { :gram } else { :kilogram }
    :temperature => :celsius
    :speed => :kilometer_per_hour
    :pressure => :bar
    :torque => :newton_meter
  }
}

fn is_under(size: i128, count: Int, metric: Metric) -> Bool {
  size < metric.millionth() * count * 1_000_000
}
