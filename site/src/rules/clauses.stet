// Finds the words that suggest a sentence and not a title. A noun past one of them may belong to
// another clause, as in `extends 16" so you can swivel your TV`.
//
// This reads tokens, since a sentence's outline has lost its hyphens and some of its "to"s.
import ./amounts { Amount }
import ./links { link_between }
import ./sentences { Family, family_of }
import ./tokens { Token, is_joined_at, is_shape_at, text_at }

// The positions of those words, in order.
pub fn find_clause_words(text: Str, tokens: [Token], amounts: [Amount]) -> List<Int> {
  joins = find_joins(tokens, amounts)
  var found = List<Int>()
  for at, token in tokens {
    if not is_clause_word(token.text) or joins.has(at) { continue }
    if not is_hyphen(text, tokens, at - 1) and not is_hyphen(text, tokens, at + 1) {
      found.push(at)
    }
  }

  found
}

fn is_clause_word(word: Str) -> Bool {
  word is "and" | "or" | "plus" | "to" | "so" | "can" | "you" | "your" | "any" | "most" | "more"
    or word is "two" | "has" | "holds" | "fits" | "includes" | "including" | "using"
}

// Whether this token is a hyphen inside a word. A dash has the same token, but parts two clauses.
fn is_hyphen(text: Str, tokens: [Token], at: Int) -> Bool {
  token = tokens.get(at) else return false
  token.written(text) is "-" | "\u{2010}" | "\u{2011}"
    and token.is_joined
    and is_joined_at(tokens, at + 1)
    and [at - 1, at + 1].all(
      it => is_shape_at(tokens, it, :word) or is_shape_at(tokens, it, :number)
    )
}

// The tokens that join the sizes of a range or a list. Metric sizes count too, so that a second run
// finds the same ones.
fn find_joins(tokens: [Token], amounts: [Amount]) -> Set<Int> {
  // A number with no unit takes the one that follows it, so this works from the end.
  var joins = Set<Int>(), family: Family? = none
  for at, left in reverse amounts {
    own = left.suffix.kind().map(kind => family_of(kind))
    if at + 1 == amounts.size or link_between(tokens, left, amounts[at + 1]) is none {
      family = own
      continue
    }

    right = amounts[at + 1]
    is_fraction = family is none and text_at(tokens, right.next - 2) == "/"
    is_alike = is_fraction or family is not none and (own is none or own == family)
    if is_alike and not leaves_dimensions(tokens, amounts, at) {
      for token in left.next..right.first { _ = joins.add(token) }
    }

    if own is not none { family = own }
  }

  joins
}

// The "and" of `58" x 24" and 65" TVs` joins no list, but the "or" of `1" x 8 ft or 10 ft` does.
fn leaves_dimensions(tokens: [Token], amounts: [Amount], at: Int) -> Bool {
  amounts[at].suffix != :bare
    and is_times_after(tokens, amounts, at - 1)
    and (amounts[at - 1].suffix == :bare or amounts[at - 1].suffix == amounts[at].suffix)
    and link_between(tokens, amounts[at], amounts[at + 1]) == :conjunction
    and not is_times_after(tokens, amounts, at + 1)
}

fn is_times_after(tokens: [Token], amounts: [Amount], at: Int) -> Bool {
  0 <= at < amounts.size - 1 and link_between(tokens, amounts[at], amounts[at + 1]) == :times
}
