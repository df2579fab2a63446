import test_tabs { css, open_tab }
import ./helpers { cells_of, download, read }

with test_tabs

test "the samples are rewritten on a first visit, with each original above its replacement" {
  tab = open_tab("/")
  expect tab.count(css(".listings .prose")) == 12
  expect read(tab, ".listings .prose del")[..3] == [`36"W x 9 1/4"`, "220 lb", "6 lb 12 oz"]
  expect read(tab, ".listings .shown")[..7]
    == ["91 cm W x 23.5 cm", "99.7 kg", "3.06 kg", "PH-48IN", "2.2 m", "92 cm", `1/2"`]
}

test "the totals count every sample's amounts" {
  expect read(open_tab("/"), ".totals li") == [
    "11 measurements converted",
    "10 limits rounded safely",
    "6 kept as written",
    "4 held for you",
  ]
}

test "the precision and the number style change every description, and outlast a reload" {
  tab = open_tab("/")
  tab.click("Round")
  tab.type("Number style", "german")
  tab.reload()
  expect read(tab, ".listings .shown")[..3] == ["90 cm W x 23 cm", "99 kg", "3 kg"]
  expect read(tab, ".listings .shown").has("1.580 kg")
}

test "a search finds the seller's words, the new ones and the category" {
  tab = open_tab("/")
  tab.type("Search descriptions", each("132 lbs", "59.8", "electronics"))
  test_tabs.wait(1s)
  expect read(tab, ".product-cell strong") == ["TV mount"]
}

test "a sentence can be tried without adding it" {
  tab = open_tab("/")
  expect read(tab, ".trial .shown") == ["1.83 m", "LD-6FT", "102 kg"]
  tab.type("Try a sentence", "Leave 3 ft clear")
  expect read(tab, ".trial .shown") == ["92 cm"]
  expect tab.count(css(".listings .prose")) == 12
}

test "nothing that a person clicks or types breaks the page" {
  set_time_limit(120s)
  open_tab("/").run_random_steps(60)
}

test "a description with even one held amount is waiting, and can be found by that" {
  tab = open_tab("/")
  tab.click("Filter by Status")
  tab.click("Waiting")
  expect read(tab, ".product-cell strong")
    == ["Wildflower honey", "Cold brew", "Step stool", "Olive oil"]
}

// This is just what the release before sheets wrote.
test "a product and its answer that were saved before there were sheets still apply" {
  tab = open_tab("/")
  tab.store(
    :local,
    "catalog",
    `{"products":[{"id":13,"listing":{"reference":"H1","category":"Grocery","description":"Honey. Size: 12 oz."},"is_sample":false}],"next_id":14}`,
  )
  tab.store(
    :local,
    "settings",
    `{"answers":{"grocery / : size [12 oz] # in K+AXjqxNfA0Zt5OHSRTyoKmbuLzHwZvnx4u2Z6nQoio=":{"keeps":false,"is_measurement":false,"is_last_only":false,"is_fluid":false}}}`,
  )
  tab.reload()
  expect read(tab, ".product-cell strong, .product-cell small, .listings .shown")
    == ["H1", "Grocery", "340 g"]
  expect read(tab, ".totals strong") == ["1", "0", "0", "0"]
  expect cells_of(download(tab))
    == cells_of("Reference,Category,Description\nH1,Grocery,Honey. Size: 340 g.")
}
