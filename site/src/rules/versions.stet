// Notices the lists and ranges that may begin with a version or a model, as "HDMI 2.1, 6 ft" does.
import ./groups { Group }
import ./links { Link, links_in, sign_between }
import ./sentences { Item }
import ./tokens { Token, text_at }

// A group `shares_answer` with the rest of a list of possible trade sizes, and that one answer has
// to go on converting them all.
pub fn may_start_with_name(
  tokens: [Token],
  group: Group,
  label: [Item],
  shares_answer: Bool,
) -> Bool {
  amounts = group.amounts[..]
  if group.has_weak_comma() { return true }
  if group.members[0].has_unit { return false }
  links = links_in(tokens, amounts)
  if follows_naming_word(tokens, group) or ends_in_naming_word(label) {
    return links.any(link => link != :times)
  }

  signs = List.filled_by(links.size, at => sign_between(tokens, amounts[at], amounts[at + 1]))
  is_exempt = shares_answer
    or signs.all(sign => sign is none)
    or amounts[0].number?.is_fraction() == true
    or has_no_lone_number(links)
  not is_exempt and not (is_evenly_parted(links, signs) and rises(group))
}

fn follows_naming_word(tokens: [Token], group: Group) -> Bool {
  // A temperature's sign is part of its number.
  var at = tokens.partition_point(token => token.span.start < group.span().start) - 1
  if text_at(tokens, at) == ":" { at -= 1 }
  is_naming(
    if text_at(tokens, at - 1) == "-" { text_at(tokens, at - 2) } else { "" },
    text_at(tokens, at),
  )
}

fn ends_in_naming_word(label: [Item]) -> Bool {
  is_naming(label.get(label.size - 2)?.word() else "", label.last()?.word() else "")
}

// `stem` is the word before, for the names that have a hyphen.
fn is_naming(stem: Str, word: Str) -> Bool {
  match word {
    "hdmi" | "usb" | "displayport" | "thunderbolt" | "bluetooth" | "cat" | "iphone" => true
    "ph" | "zone" | "zones" => true
    "c" => stem == "usb"
    "fi" => stem == "wi"
    else => false
  }
}

// Whether each entry of a list is a range or a set of dimensions. In "2019 to 2021 | 60 in" only
// one is.
fn has_no_lone_number(links: [Link?]) -> Bool {
  (links.size + 1).all_below(at => is_in_entry(links, at - 1) or is_in_entry(links, at))
}

fn is_in_entry(links: [Link?], at: Int) -> Bool {
  0 <= at < links.size and links[at] is some(:times | :dash | :to | :tolerance)
}

// Whether one sign parts three numbers or more, apart from a last "and" or "or".
fn is_evenly_parted(links: [Link?], signs: [Text?]) -> Bool {
  links.size >= 2
    and links[..links.size - 1].all(link => link == :comma)
    and links[links.size - 1] is some(:comma | :conjunction)
    and signs.all(sign => sign is none or sign == signs[0])
}

fn rises(group: Group) -> Bool {
  ticks = group.members.filter_map(member => member.quantity?.ticks)
  (ticks.size - 1).all_below(at => ticks[at] < ticks[at + 1])
}
