// Puts new words into a text, and leaves every other byte as it was.
import ./spans { Span }

pub data Edit { span: Span, text: Text }

// How far an edit pushes the byte that's at this position.
spec fn push(change: Edit, position: Int) -> Int {
  if change.span.end <= position {
    change.text.size - (change.span.end - change.span.start)
  } else {
    0
  }
}

// Where a byte of the original ends up.
pub spec fn moved(position: Int, edits: [Edit]) -> Int {
  position + edits.sum(change => push(change, position))
}

pub spec fn is_edited(position: Int, edits: [Edit]) -> Bool {
  any change in edits { change.span.start <= position < change.span.end }
}

// The edits have to be in order.
pub fn splice(text: Str, edits: [Edit]) -> Text {
  require edits.all(change => change.span.start <= change.span.end <= text.size)
  claim every position in 0..text.size {
    is_edited(position, edits) or result.bytes.get(moved(position, edits)) == text.bytes[position]
  }

  var spliced = "", at = 0
  for done, change in edits {
    // What's still to come will follow straight on, and what's been copied is in its place.
    invariant every position in at..=text.size {
      moved(position, edits[..done]) == spliced.size + position - at
    }

    invariant every position in 0..at {
      is_edited(position, edits[..done])
        or spliced.bytes.get(moved(position, edits[..done])) == text.bytes[position]
    }

    spliced.add(text[at..change.span.start])
    spliced.add(change.text)
    at = change.span.end
  }

  spliced.add(text[at..])
  spliced
}
