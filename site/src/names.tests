import test_tabs { css, open_tab }
import ./helpers { open_section, paste_rows, pick, read }

with test_tabs

test "a protected name stays as it's written until it's let go" {
  tab = open_tab("/")
  paste_rows(tab, ["Music | A 9 inch Nails poster, 10 ft wide"])
  open_section(tab, 3)
  tab.type("Name to protect", " 9 Inch Nails ")
  tab.click("Protect")
  tab.reload()
  expect read(tab, ".listings .shown") == ["9 inch", "3.05 m"]

  open_section(tab, 3)
  tab.click("Stop protecting 9 Inch Nails")
  open_section(tab, 1)
  expect read(tab, ".listings .shown") == ["23 cm", "3.05 m"]
}

test "a blank name can't be protected, and nor can the same one twice" {
  tab = open_tab("/")
  open_section(tab, 3)
  tab.type("Name to protect", " ")
  expect tab.is_disabled("Protect")
  tab.type("Name to protect", `Big 12"`)
  tab.click("Protect")
  tab.type("Name to protect", "big 12”")
  expect tab.is_disabled("Protect") and tab.is_visible("That name is already protected.")
}

test "a trade size that's switched off is asked about, and not converted" {
  tab = open_tab("/")
  open_section(tab, 3)
  expect read(tab, ".trades li:has(.badge) .example")
    == [`55" TV`, `26" wheels`, `1/2" NPT`, "2 in x 4 in stud"]
  tab.click("Keep: Screen size")
  expect read(tab, ".trades .badge") == ["1 kept", "1 kept", "1 kept"]
  expect read(tab, ".totals strong") == ["11", "10", "5", "5"]

  open_section(tab, 1)
  pick(tab, `65"`)
  tab.click(css("aside .label", text: "A measurement"))
  expect read(tab, "aside .verdict, aside h2") == ["Maximum", `65" → 165 cm`]

  // Switching it on again overrules that answer.
  open_section(tab, 3)
  tab.click("Keep: Screen size")
  expect read(tab, ".totals strong") == ["11", "10", "6", "4"]
}
