// The descriptions that a first visit shows. Between them, they have most of the hard cases.
import ./sheets { Listing }

fn sample(reference: Str, category: Str, description: Str) -> Listing {
  Listing { reference, category, description }
}

pub const samples: List<Listing> = [
  sample(
    "Wall shelf",
    "Furniture",
    `Solid oak shelf, 36"W x 9 1/4"D. Holds up to 220 lb on studs, and weighs 6 lb 12 oz.`,
  ),
  sample(
    "Patio heater",
    "Appliances",
    "Model PH-48IN stands 7 ft 3 in tall. Leave 36 in of clearance above it. Takes a 1/2\" NPT fitting.",
  ),
  sample("Wildflower honey", "Grocery", "Raw honey in a 12 oz jar. Store at 50-70°F."),
  sample(
    "TV mount",
    "Electronics",
    `Fits TVs up to 65". The arm extends 2-18 inches. Max load 132 lbs.`,
  ),
  sample("Trail bike", "Bikes", `Rolls on 27.5" wheels, at 50 psi max. For riders 5'4" to 6'1".`),
  sample(
    "Skillet set",
    "Kitchen",
    "Cast iron in 8, 10 and 12 in. sizes, oven safe to 500°F. Comes with a 16 oz mug.",
  ),
  sample("Framing stud", "Lumber", "Kiln-dried 2 in x 4 in x 8 ft stud. Weighs 9 lb."),
  sample("Cold brew", "Drinks", "6-11 oz cans, brewed for 20 hours."),
  sample("Step stool", "Furniture", "Folds to 2 in thick. Not for users over 250 lb."),
  sample("Boat trailer", "Automotive", "Tows 3,500 lb at up to 65 mph, on a 2 in. ball."),
  sample(
    "Olive oil",
    "Grocery",
    "First pressing, in a 17 oz tin. Also sold in 1 gal (3.8 L) jugs.",
  ),
  sample(
    "Range hood",
    "Appliances",
    "Minimum clearances:\n- Gas cooktop 30 in\n- Electric cooktop 26 in",
  ),
]
