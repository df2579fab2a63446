import test_tabs { css, open_tab }
import ./helpers { cells_of, download, open_section, paste_sheet, pick, read, shop_sheet }

with test_tabs

test "the samples are rewritten on a first visit, with each original above its replacement" {
  tab = open_tab("/")
  expect tab.count(css(".listings .prose")) == 12
  expect read(tab, ".listings .prose del")[..3] == [`36"W x 9 1/4"`, "220 lb", "6 lb 12 oz"]
  expect read(tab, ".listings .shown")[..7]
    == ["91 cm W x 23.5 cm", "99.7 kg", "3.06 kg", "PH-48IN", "2.2 m", "92 cm", `1/2"`]
}

test "the totals count every sample's amounts" {
  expect read(open_tab("/"), ".totals li") == [
    "11 measurements converted",
    "10 limits rounded safely",
    "6 kept as written",
    "4 held for you",
  ]
}

test "the precision and the number style change every description, and outlast a reload" {
  tab = open_tab("/")
  tab.click("Round")
  tab.type("Number style", "german")
  tab.reload()
  expect read(tab, ".listings .shown")[..3] == ["90 cm W x 23 cm", "99 kg", "3 kg"]
  expect read(tab, ".listings .shown").has("1.580 kg")
}

test "a search finds the seller's words, the new ones and the category" {
  tab = open_tab("/")
  tab.type("Search descriptions", each("132 lbs", "59.8", "electronics"))
  test_tabs.wait(1s)
  expect read(tab, ".product-cell strong") == ["TV mount"]
}

test "a sentence can be tried without adding it" {
  tab = open_tab("/")
  expect read(tab, ".trial .shown") == ["1.83 m", "LD-6FT", "102 kg"]
  tab.type("Try a sentence", "Leave 3 ft clear")
  expect read(tab, ".trial .shown") == ["92 cm"]
  expect tab.count(css(".listings .prose")) == 12
}

test "nothing that a person clicks or types breaks the page" {
  set_time_limit(120s)
  open_tab("/").run_random_steps(60)
}

test "a description with even one held amount is waiting, and can be found by that" {
  tab = open_tab("/")
  tab.click("Filter by Status")
  tab.click("Waiting")
  expect read(tab, ".product-cell strong")
    == ["Wildflower honey", "Cold brew", "Step stool", "Olive oil"]
}

// This is just what the release before sheets wrote.
test "a product and its answer that were saved before there were sheets still apply" {
  tab = open_tab("/")
  tab.store(
    :local,
    "catalog",
    `{"products":[{"id":13,"listing":{"reference":"H1","category":"Grocery","description":"Honey. Size: 12 oz."},"is_sample":false}],"next_id":14}`,
  )
  tab.store(
    :local,
    "settings",
    `{"answers":{"grocery / : size [12 oz] # in K+AXjqxNfA0Zt5OHSRTyoKmbuLzHwZvnx4u2Z6nQoio=":{"keeps":false,"is_measurement":false,"is_last_only":false,"is_fluid":false}}}`,
  )
  tab.reload()
  expect read(tab, ".product-cell strong, .product-cell small, .listings .shown")
    == ["H1", "Grocery", "340 g"]
  expect read(tab, ".totals strong") == ["1", "0", "0", "0"]
  expect cells_of(download(tab))
    == cells_of("Reference,Category,Description\nH1,Grocery,Honey. Size: 340 g.")
}

// These are the very bytes that a browser holds.
test "a saved sheet opens with its ounces answered, a cell kept and one of its pairs kept" {
  tab = open_tab("/")
  tab.store(
    :local,
    "catalog",
    `{"sheets":[{"headings":["Reference","Category","Description"],"separator":"comma","ticked":[]},{"headings":["SKU","Category","Description","Depth"],"separator":"comma","ticked":[2,3]}],"products":[{"stet_version":2,"id":13,"sheet":1,"cells":["H1","Grocery","Size: 12 oz.","28 in"],"usual_category":"","is_sample":false},{"stet_version":2,"id":14,"sheet":1,"cells":["B1","Home","Box 10\" (25 cm) x 8\" (20 cm)",""],"usual_category":"","is_sample":false}],"next_id":15}`,
  )
  tab.store(
    :local,
    "settings",
    `{"style":"english","precision":"natural","is_metric_only":true,"phrases":[],"asked_trades":[],"answers":{"grocery / : size [12 oz] # in euDuJUW30f99jtj4GIP6AFqK8de5mCAJ1A1AZUsnAig=A5mX62XVFcGJ870E7iDFUJJk3MpuAgp50RiGV4FbTHE=":{"keeps":false,"is_measurement":false,"is_last_only":false,"is_fluid":false},"grocery UNDER depth THEN / :  [28 in] #":{"keeps":true,"is_measurement":false,"is_last_only":false},"home / : box # # [8\"] # #":{"keeps":true,"is_measurement":false,"is_last_only":false}},"carries":[{"original":"home / : box # # [8\"] # #","shortened":"home / : box # [8\"] # #"}]}`,
  )
  tab.reload()
  expect read(tab, ".listings .status") == ["Ready", "Ready"]
  expect cells_of(download(tab))[1..]
    == [["H1", "Grocery", "Size: 340 g.", "28 in"], ["B1", "Home", `Box 25 cm x 8" (20 cm)`, ""]]
}

// README.md shows this.
test "the newcomer's example runs from the paste to the upload file" {
  tab = open_tab("/")
  sheet = """
    SKU,Category,Title,Description,Price
    B1,Furniture,"Oak bench, 48 in",Holds 220 lb. Leave 28 in of clearance.,199.00
    T1,Electronics,"55"" TV",Model XR-55in. Weighs 31 lb.,499.00
    H1,Grocery,Honey,Size: 12 oz.,8.50
    """
  paste_sheet(tab, sheet, 3)
  open_section(tab, 2)
  tab.click(css(".case .option .label", text: "Weight"))
  expect download(tab).replace("\u{a0}", " ").trim_prefix("\u{feff}").lines() == [
    "SKU,Category,Title,Description,Price",
    `B1,Furniture,"Oak bench, 122 cm",Holds 99.7 kg. Leave 71.2 cm of clearance.,199.00`,
    `T1,Electronics,"55"" TV",Model XR-55in. Weighs 14 kg.,499.00`,
    "H1,Grocery,Honey,Size: 340 g.,8.50",
  ]
}

test "a product shows its ticked cells under their headings, and the page counts them all" {
  tab = open_tab("/")
  paste_sheet(tab, shop_sheet, 3)
  expect read(tab, ".listings .heading, .listings .shown")
    == ["Title", "122 cm", "Bullet 1", "99.7 kg", "Description", "46 cm", "Title", "15.2 m"]
  expect read(tab, ".listings .status") == ["Ready", "Ready", "Unchanged"]
  expect read(tab, ".totals strong") == ["3", "1", "0", "0"]
  pick(tab, "46 cm")
  expect read(tab, "aside h2, aside .heading")
    == ["18 in → 46 cm", "Description · Oak bench, 48 in"]
  expect read(tab, ".precisions .excerpt")[2] == "Seat is 45.7 cm high."

  tab.type("Search descriptions", each("50 ft", "15.2", "hose"))
  test_tabs.wait(1s)
  expect read(tab, ".product-cell strong") == ["008"]
}

test "nothing that a person clicks or types breaks a page that has several sheets" {
  set_time_limit(120s)
  tab = open_tab("/")
  paste_sheet(tab, shop_sheet, 3)
  paste_sheet(tab, "Description;Max Load\nA 12 oz jar;5 lb", 1)
  tab.run_random_steps(60)
}
