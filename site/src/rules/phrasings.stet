// Finds the limits that no one word marks, as in "until baby weighs 22 lb". An amount is only read
// this way if its cues have made no limit of it.
import ./cues { find_mentions }
import ./limits { Reading }
import ./sentences { Item }

// A weight that's compared or made a condition is a limit, but the words don't say which kind.
pub fn reread_weight(cued: Reading, heading: [Item], before: [Item]) -> Reading {
  claim result == cued or (cued.limit is :plain | :unstated and result.limit == :unclear)

  is_weighed = cued.limit == :unstated or cued.limit == :plain and cued.phrases.has("weighs")
  if not is_weighed { return cued }

  // The verb may be on a line above, as in "If your child weighs:".
  lead = past_own_weight(if before.any(is_weighs) { before } else { heading + before })
  verb = lead.find_last_where(is_weighs) else return cued
  comparison = find_mentions(lead[verb..]).first_where(mention => mention.cue == :over)
  condition = lead.first_where(item => item.word() is "if" | "unless" | "until" | "when")
  phrase = comparison?.phrase else condition?.word() else return cued
  Reading { limit: :unclear, phrases: ["weighs", phrase] }
}

fn is_weighs(item: Item) -> Bool { item.word() == "weighs" }

// A sentence that begins with "Weighs" is about the product, but for a later clause that has a
// subject of its own, as in "Weighs 3 lb, but stop if baby weighs 22 lb".
fn past_own_weight(lead: [Item]) -> List<Item> {
  if lead.first_where(item => item.part is :word(_))?.word() != "weighs" { return lead }
  verb = lead.find_last_where(is_weighs) else return []
  if verb == 0 or lead[verb - 1].word() is "" | "and" | "but" | "it" { return [] }
  clause = lead[..verb].find_last_where(item => item.part == :pause) else 0
  lead[clause..]
}
