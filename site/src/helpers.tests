import test_tabs { BrowserTab, css }

// The tests write the space before a unit as a plain one.
pub fn read(tab: BrowserTab, selector: Str) -> List<Text> {
  tab.texts(css(selector)).map(text => text.replace("\u{a0}", " "))
}
