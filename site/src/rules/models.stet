// Finds the labels of model numbers, such as "Model", "SKU:" and "Part no.".
import ./sentences { Item }
import ./tokens { Token, text_at }

// Where a label stands. One that's `just_before` a number keeps it with no question, so that takes
// the plainest words. One that's `further_off` only raises a question, and a column's `heading` has
// no prose to be mistaken for.
type Position = just_before | further_off | heading

// A `label` is enough alone, but a `noun` needs a `numbering` after it. An `n` may end "P/N".
type Role = label | noun | numbering | n

// What each word does, and where it counts.
table role_of(position: Position, word: Str) -> Role? {
  _                        | "model" or "sku"            => :label
  _                        | "mpn" or "upc" or "ref"     => :label
  :further_off or :heading | "models" or "skus" or "pn"  => :label
  :heading                 | "reference"                 => :label
  _                        | "part" or "item" or "style" => :noun
  _                        | "catalog" or "serial"       => :noun
  :further_off or :heading | "product"                   => :noun
  :heading                 | "mfr" or "mfg"              => :noun
  _                        | "#" or "no" or "number"     => :numbering
  :further_off or :heading | "code"                      => :numbering
  :heading                 | "num" or "id"               => :numbering
  :heading                 | "nos" or "numbers"          => :numbering
  :heading                 | "codes" or "nums" or "ids"  => :numbering
  _                        | "n"                         => :n
  _                        | _                           => none
}

// Whether a label is just before this token. A "#" that touches what follows it is one by itself.
pub fn is_labeled(tokens: [Token], first: Int) -> Bool {
  var is_numbered = false
  for at in reverse 0..first {
    word = tokens[at].text[..]
    if word == "#" and tokens[at + 1].is_joined { return true }
    match role_of(:just_before, word) {
      some(:label) => return true
      some(:noun) => return is_numbered
      some(:n) => return text_at(tokens, at - 2) == "p"
      some(:numbering) => is_numbered = true
      none if word == "." and ends_short_label(tokens, at) => is_numbered = true
      none => if word != ":" { return false }
    }
  }

  false
}

// Whether a label is further off from this token, whose amount is in this unit. Signs and tags may
// lie between, and so may one series and the other models of a list, as in "Models: XR 500LB or
// 600LB".
pub fn follows_label(text: Str, tokens: [Token], first: Int, unit: Str) -> Bool {
  var is_numbered = false, has_series = false
  for at in reverse max(first - 30, 0)..first {
    token = tokens[at]
    match role_of(:further_off, token.text) {
      some(:label) => return true
      some(:noun) => return is_numbered
      some(:n) => return text_at(tokens, at - 2) == "p"
      some(:numbering) => is_numbered = true
      none => match token.text {
        "name" | "nbsp" | "and" | "or" => {}
        "." | "!" => if not ends_short_label(tokens, at) { return false }
        _ if token.shape == :number => if text_at(tokens, at + 1) != unit { return false }
        _ if token.shape == :address => return false
        _ if token.shape != :word or token.text == unit => {}
        _ if token.is_all_capitals(text) and not has_series => has_series = true
        else => return false
      }
    }
  }

  false
}

fn ends_short_label(tokens: [Token], point: Int) -> Bool {
  text_at(tokens, point - 1) is "no" | "ref"
}

// Whether these words of a column's heading end in a label.
pub fn ends_in_model(words: [Item]) -> Bool {
  at = words.find_last_where(it => not is_numbering(it.word()) and it.word() != "name")
    else return false
  match role_of(:heading, words[at].word()) {
    some(:label) => true
    some(:noun) => is_numbering(words.get(at + 1)?.word() else "")
    some(:n) => words.get(at - 1)?.word() == "p"
    else => false
  }
}

// Whether a word of a column's heading is like "No." or "Code".
pub fn is_numbering(word: Str) -> Bool { role_of(:heading, word) == :numbering }
