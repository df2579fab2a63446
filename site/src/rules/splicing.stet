// Puts new words into a text, and leaves every other byte as it was.
import ./spans { Span }

pub data Edit { span: Span, text: Text }

pub fn splice(text: Str, edits: [Edit]) -> Text {
  var spliced = "", at = 0
  for change in edits {
    spliced.add(text[at..change.span.start])
    spliced.add(change.text)
    at = change.span.end
  }

  spliced.add(text[at..])
  spliced
}
