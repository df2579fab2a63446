import ./sheets { read_sheet }

fn add(edit catalog: Catalog, text: Str) { catalog.add(read_sheet(text, :lines, "")) }

test "a sheet keeps its separator and its ticks until its last product is removed" {
  var catalog = Catalog.of_samples()
  var paste = read_sheet("SKU;Description;Depth\nA;;", :lines, "")
  paste.sheet.set_ticked(2, true)
  catalog.add(paste)

  later = read_sheet("SKU,Description,Depth\nB,,", :lines, "").sheet
  expect catalog.sheet_for(later) == paste.sheet
  _ = catalog.remove(Set.of(catalog.products.map(product => product.id)))
  expect catalog.sheet_for(later) == later
}

test "removed rows come back to their own sheet, among those that were added since" {
  var catalog = Catalog {}
  add(edit catalog, "SKU,Description\nA,\nB,")
  removed = catalog.remove(Set.of([1, 2]))
  add(edit catalog, "Reference,Category,Description\nC,,")
  add(edit catalog, "SKU,Description\nD,")
  add(edit catalog, "sku,Description\nE,")
  catalog.restore(removed)
  expect catalog.products.map(it => "{it.cells[0]}{it.sheet}") == ["A1", "B1", "C0", "D1", "E2"]
}

test "a row of a sheet that was never saved isn't put into another tab's sheet" {
  var unsaved = Catalog {}, saved = Catalog {}
  add(edit unsaved, "SKU,Description,Depth\nA,,")
  add(edit saved, "SKU,Description\nB,")
  before = saved
  saved.revise(unsaved.products[0])
  saved.restore(unsaved.products)
  expect saved == before
}
