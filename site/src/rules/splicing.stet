// Puts new words into a text, and leaves every other byte as it was.
import ./spans { Span }

pub data Edit { span: Span, text: Text }

spec fn growth(change: Edit) -> Int { change.text.size - (change.span.end - change.span.start) }

// Where the text of the edit at this index ends up.
pub spec fn place_of_edit(edits: [Edit], index: Int) -> Int {
  require 0 <= index < edits.size

  edits[index].span.start + edits[..index].sum(growth)
}

// How far an edit pushes the byte that's at this position.
spec fn push(change: Edit, position: Int) -> Int {
  if change.span.end <= position { growth(change) } else { 0 }
}

// Where a byte of the original ends up.
pub spec fn moved(position: Int, edits: [Edit]) -> Int {
  position + edits.sum(change => push(change, position))
}

pub spec fn is_edited(position: Int, edits: [Edit]) -> Bool {
  any change in edits { change.span.start <= position < change.span.end }
}

// Each edit's text is in its place, every other byte is in its place, and there's nothing more.
pub spec fn is_spliced(spliced: [u8], text: [u8], edits: [Edit]) -> Bool {
  spliced.size == text.size + edits.sum(growth)
    and (every index, change in edits {
      appears_at(spliced, change.text, place_of_edit(edits, index))
    })
    and every position in 0..text.size {
      is_edited(position, edits) or spliced.get(moved(position, edits)) == text[position]
    }
}

pub spec fn is_written_at(text: [u8], span: Span, words: [u8]) -> Bool {
  span.start <= span.end <= text.size and text[span.start..span.end] == words
}

pub proof fn idle_edits_change_nothing(text: [u8], edits: [Edit]) {
  require every change in edits { is_written_at(text, change.span, change.text) }
  claim is_spliced(text, text, edits)
}

// The edits have to be in order.
pub fn splice(text: Str, edits: [Edit]) -> Text {
  require edits.all(change => change.span.start <= change.span.end <= text.size)
  claim is_spliced(result, text, edits)

  var spliced = "", at = 0
  for done, change in edits {
    // What's still to come will follow straight on, and what's been copied is in its place.
    invariant every position in at..=text.size {
      moved(position, edits[..done]) == spliced.size + position - at
    }

    invariant every position in 0..at {
      is_edited(position, edits[..done])
        or spliced.bytes.get(moved(position, edits[..done])) == text.bytes[position]
    }

    invariant spliced.size == at + edits[..done].sum(growth)
    invariant every index in 0..done {
      appears_at(spliced, edits[index].text, place_of_edit(edits, index))
    }

    spliced.add(text[at..change.span.start])
    spliced.add(change.text)
    at = change.span.end
  }

  spliced.add(text[at..])
  spliced
}
