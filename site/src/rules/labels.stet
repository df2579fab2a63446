// Reads a column's heading as the label of all that's in its cells, as in "Max User Weight".
import ./limits { Hint, hints_from_label }
import ./sentences { Item, Sentence }
import ./spellings { is_unit_word }
import ./tokens { tokenize }

// `words` are the heading's own. A description has none.
pub data Label { words: List<Item> = [] }

pub fn Label.of(heading: Str) -> Label {
  var words = List<Item>()
  for token in tokenize(spaced(heading)) {
    if token.shape != :word { continue }
    word = match token.text {
      "maximum" => "max"
      "minimum" => "min"
      else => token.text
    }

    words.push(Item { part: :word(word), token: words.size })
  }

  Label { words }
}

// "MaxLoad" has two words.
fn spaced(heading: Str) -> Text {
  var text = "", previous = ' '
  for char in heading.chars {
    if previous is 'a'..='z' and char is 'A'..='Z' { text.push(' ') }
    text.push_char(char)
    previous = char
  }

  text
}

// A sentence's hints, with those that the label gives to each of its amounts.
pub fn Label.add_hints(self, sentence: Sentence, take hints: List<List<Hint>>) -> List<List<Hint>> {
  if @words.is_empty() { return hints }

  // "Weight (lb)" is the product's own, where "Adult Weight" may be a limit.
  is_own_weight = @words.map(it => it.word()).filter(word => not is_unit_word(word)) == ["weight"]
  var is_first = sentence.heading.is_empty() and sentence.lead.is_empty()
  for at, item in sentence.items {
    if item.part is :amount(family) {
      hints[at] += hints_from_label(@words, family, is_first)
      if is_own_weight and is_first { hints[at].push(Hint { sense: :plain, phrase: "weight" }) }
    }

    if item.part != :pause and not item.is_in_run { is_first = false }
  }

  hints
}
