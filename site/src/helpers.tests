import test_tabs { BrowserTab, css }

// Every kind of space comes back as a plain one.
pub fn read(tab: BrowserTab, selector: Str) -> List<Text> { tab.texts(css(selector)) }

// Presses the mark in the table that shows these words.
pub fn pick(tab: BrowserTab, shown: Str) { tab.click(css(".listings .shown", text: shown)) }

// The sections are counted from 1, since a tab's label may have a number in it.
pub fn open_section(tab: BrowserTab, position: Int) {
  tab.click(css("[role=tab]:nth-of-type({position})"))
}

// Replaces the samples with these rows, each of which is like "Category | Description".
pub fn paste_rows(tab: BrowserTab, rows: [Text]) {
  tab.click("Paste yours")
  tab.paste(css("dialog textarea"), rows.join("\n"))
  tab.click("Add {rows.size.with_noun("description")}")
}
