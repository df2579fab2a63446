// What's saved: the descriptions as they were pasted, and the editor's choices.
import json { Json }
import ./codes { Phrase }
import ./figures { Precision }
import ./findings { Protections }
import ./marks { Format }
import ./rewriting { Rules }
import ./samples { samples }
import ./sheets { Listing }
import ./styles { Style }
import ./trades { Trade }
import ./verdicts { Answer }

pub data Product { key id: Int, listing: Listing, is_sample: Bool = false }

// An id is never used twice, and products are in the order of their ids.
pub data Catalog { products: List<Product> = [], next_id: Int = 1 }

pub Catalog is Json

pub fn Catalog.of_samples() -> Catalog {
  var catalog = Catalog {}
  catalog.add_samples()
  catalog
}

pub fn Catalog.add_samples(edit self) {
  for listing in samples { @push(listing, true) }
}

// The samples make way for the editor's own descriptions.
pub fn Catalog.add(edit self, listings: [Listing]) {
  @products.retain(product => not product.is_sample)
  for listing in listings { @push(listing, false) }
}

fn Catalog.push(edit self, listing: Listing, is_sample: Bool) {
  @products.push(Product { id: @next_id, listing, is_sample })
  @next_id += 1
}

// A sample that's been reworded is the editor's own, and no longer makes way.
pub fn Catalog.revise(edit self, id: Int, listing: Listing) {
  at = @products.find_where(product => product.id == id) else return
  if @products[at].listing != listing { @products[at] = Product { id, listing } }
}

// Returns the products that were removed.
pub fn Catalog.remove(edit self, ids: Set<Int>) -> List<Product> {
  removed = @products.filter(product => ids.has(product.id))
  @products.retain(product => not ids.has(product.id))
  removed
}

// Puts removed products back in their places, and keeps whatever has been added since.
pub fn Catalog.restore(edit self, removed: [Product]) {
  @products.extend(removed)
  @products.sort_by(product => product.id)
}

pub data Settings {
  style: Style = :english,
  precision: Precision = :natural,
  phrases: List<Text> = [],
  asked_trades: List<Trade> = [],
  answers: Map<Text, Answer> = Map(),
}

pub Settings is Json

pub fn Settings.rules(self) -> Rules {
  Rules {
    format: Format { style: @style, precision: @precision },
    protections: Protections {
      phrases: @phrases.map(phrase => Phrase(phrase)),
      asked_trades: @asked_trades,
    },
    answers: @answers,
  }
}
