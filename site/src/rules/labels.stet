// Reads a column's heading as the label of all that's in its cells, as in "Max User Weight".
import ./bounds { Bound }
import ./codes { is_extent_word }
import ./counts { names_contents }
import ./cues { find_mentions }
import ./limits { Hint, hints_from_label }
import ./models { ends_in_model, is_numbering }
import ./sentences { Item, Part, Sentence }
import ./tokens { tokenize }
import ./trades { Trade, find_trade_of_label }
import ./weights { Caption, own_weight_hint }

// Whether a heading says that its cells are model numbers.
pub type Naming = no | maybe | surely

// `words` are the heading's own, with a pause where a bracket opens. A description has none.
pub data Label { words: List<Item> = [], names_model: Naming = :no }

pub fn Label.of(heading: Str) -> Label {
  words = words_of(heading)
  Label { words, names_model: naming_of(words) }
}

fn words_of(heading: Str) -> List<Item> {
  var words = List<Item>()
  for token in tokenize(spaced(heading)) {
    part: Part = match token.text {
      sign if Bound.of(sign) == :at_most => :word("max")
      "maximum" => :word("max")
      "minimum" => :word("min")
      "supported" => :word("supports")
      "(" | "[" => :pause
      word if token.shape == :word or word == "#" => :word(word)
      else => continue
    }

    words.push(Item { part, token: words.size })
  }

  words
}

// "MaxLoad" has two words.
pub fn spaced(heading: Str) -> Text {
  var text = "", previous = ' '
  for char in heading.chars {
    if previous is 'a'..='z' and char is 'A'..='Z' { text.push(' ') }
    text.push_char(char)
    previous = char
  }

  text
}

// "Model No. (US)" ends in a model's label, but for its brackets. "Model Height" and "Load by
// Model" only have one, and "Vendor Code" may be one.
fn naming_of(words: [Item]) -> Naming {
  unbracketed = words[..words.find_where(it => it.part == :pause) else words.size]
  is_measuring = not find_mentions(unbracketed).all(it => it.cue.sense == :window)
    or unbracketed.any(it => is_extent_word(it.word()) or it.word() is "weight" | "size")
  if ends_in_model(unbracketed) and not is_measuring { return :surely }
  is_number = is_numbering(unbracketed.last()?.word() else "")
  if is_number or words.size.any_below(at => ends_in_model(words[..=at])) { :maybe } else { :no }
}

// Whether it names a load, a clearance, a model number, a trade size or a box's contents. The "max"
// and the "required" of "Title (required, max 80)" name none.
pub fn Label.is_telling(self) -> Bool {
  has_size = @words.any(item => item.word() is "size" | "sizes")
  has_limit = find_mentions(@words)
    .any(it => it.cue is :load | :clearance and it.phrase is not "required" | "limit")
  has_limit
    or names_contents(@words)
    or @names_model == :surely
    or has_size and find_trade_of_label(@words, Trade.all, :other, false) is not none
}

// A sentence's hints, with those that the label gives to each of its amounts. Unless it `opens` the
// cell, a sentence that has words may be about something else.
pub fn Label.add_hints(
  self,
  sentence: Sentence,
  opens: Bool,
  take hints: List<List<Hint>>,
) -> List<List<Hint>> {
  // The cell's own words all still count.
  claim result.size == old hints.size
  claim every at, own in old hints {
    every hint in own { result[at].has(hint) }
  }

  if @words.is_empty() { return hints }

  is_own_weight = Caption.of_heading(@words).is_own
  var is_first = sentence.headings.nearest.is_empty()
    and sentence.lead.is_empty()
    and (opens or sentence.items.all(item => item.part is not :word(_)))
  for at, item in sentence.items {
    if item.part is :amount(family) {
      hints[at] += hints_from_label(@words, family, is_first)
      if is_own_weight and is_first { hints[at].push(own_weight_hint) }
    }

    if item.part != :pause and not item.is_in_run { is_first = false }
  }

  hints
}
