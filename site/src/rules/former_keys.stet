// Browsers hold answers that were saved when the page read some texts in other ways, and so gave
// their amounts other keys. This finds those keys, so that the answers still apply. It has no say
// in how a text is read today.
import ./amounts { find_amounts }
import ./codes { find_shields }
import ./findings { Finding, Protections, find_in, find_sizes, is_clear_alone }
import ./groups { Group }
import ./keys { key_of, key_of_list }
import ./scans { Place, Scan }
import ./sightings { TradeList }
import ./tokens { reads_literally, tokenize }
import ./verdicts { Answer }

// The keys that each of these groups had, when lists and runs were cut up in other ways.
pub fn find_former_keys(scan: Scan, lists: [TradeList], groups: [Group]) -> List<List<Text>> {
  (short_lists, ranges) = (keys_of_short_lists(scan, lists), keys_of_ranges(scan, lists, groups))
  groups.map(group => {
    token = group.first_token()
    [short_lists.get(token), ranges.get(token)].filter_map(it => copy it)
      + keys_of_parts(scan, group)
  })
}

// A list once stopped short of a last size that had a limit after it, as the 55" of
// `TVs 32", 43" and 55" up to 88 lb` has. This has that list's key, by each size's first token.
fn keys_of_short_lists(scan: Scan, lists: [TradeList]) -> Map<Int, Text> {
  var keys = Map<Int, Text>()
  for it in lists {
    (list, sizes) = (it.list, it.sizes[..])

    // A size that's in two lists goes with the later.
    for size in sizes { _ = keys.swap_remove(size.group.first_token()) }
    earlier = sizes.partition_point(size => size.group.first_token() < list.last_entry().first)
    if list.limit_at is none or earlier == 0 { continue }

    // An answer for the earlier sizes covers the last, unless that had a question of its own.
    key = key_of_list(scan, list, sizes[..earlier])
    for at, size in sizes {
      if at < earlier or is_clear_alone(scan, size.group) { keys[size.group.first_token()] = key }
    }
  }

  keys
}

// A list's last size and its limit were once one range, as `1" up to 10 ft` was. This has that
// range's key, by the first token of either part.
fn keys_of_ranges(scan: Scan, lists: [TradeList], groups: [Group]) -> Map<Int, Text> {
  var keys = Map<Int, Text>()
  for token in lists.filter_map(it => it.list.limit_at) {
    at = groups.partition_point(group => group.next_token() <= token)
    size = groups.get(at - 1) else continue
    limit = groups.get(at) else continue
    range = size.rejoined(scan.tokens, limit) else continue
    key = key_of(scan, scan.sentence_before(range.next_token()), range)
    for part in [size, limit] { keys[part.first_token()] = key }
  }

  keys
}

// A bar, a slash or "thru" once parted a run, so "25 / 50 / 100 ft" was just its "100 ft".
fn keys_of_parts(scan: Scan, group: Group) -> List<Text> {
  parts = group.parts(scan.tokens)
  if parts.is_empty() { return [] }
  sentence = scan.sentence_before(group.next_token())
  parts.map(part => key_of(scan, sentence, part))
}

// A text was once read literally: with no entities, addresses, style sheets or scripts, and with no
// weak comma to join a run. This is the key that a finding's last size had then.
pub data LiteralKey { key: Text, has_same_start: Bool }

// What was `saved` under this key fills in whatever hasn't been said since.
pub fn LiteralKey.fill_in(self, take own: Answer, saved: Answer) -> Answer {
  own.role = own.role else saved.role
  own.is_fluid = own.is_fluid else saved.is_fluid
  if @has_same_start and own.starts_with_count is none {
    (own.starts_with_count, own.is_last_only) = (saved.starts_with_count, saved.is_last_only)
  }

  own
}

// Whether a text that has these findings today may have had others when it was read literally.
pub fn may_differ_literally(text: Str, findings: [Finding]) -> Bool {
  not findings.is_empty()
    and (findings.any(it => not it.weak_commas.is_empty()) or not reads_literally(text))
}

// These findings are only good for their keys, so they need no twins.
pub fn find_literally(
  text: Str,
  category: Str,
  protections: Protections,
  place: Place,
) -> List<Finding> {
  tokens = tokenize(text, is_literal: true)
  shields = find_shields(text, tokens, protections.phrases)
  amounts = find_amounts(text, tokens, shields)
  groups = find_sizes(tokens, amounts)
  if groups.is_empty() { return [] }
  find_in(Scan(text, category, place, tokens, shields, amounts), groups, protections)
}

// Adds the keys of the `literals` that a finding overlaps.
pub fn with_literal_keys(finding: Finding, literals: [Finding]) -> Finding {
  claim result == Finding { ..finding, former_keys: result.former_keys, literal: result.literal }

  first = literals.partition_point(it => it.span.end <= finding.span.start)
  next = literals.partition_point(it => it.span.start < finding.span.end)
  last = literals[first..next].last() else return finding
  known = finding.keys()
  keys = literals[first..next].flat_map(it => it.keys().filter(key => key != it.ounces_key))
  Finding {
    ..finding,
    former_keys: finding.former_keys + keys.filter(key => key != last.key and not known.has(key)),
    literal: LiteralKey { key: last.key, has_same_start: last.span.start == finding.span.start },
  }
}
