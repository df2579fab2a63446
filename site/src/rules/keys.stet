// Makes the keys under which answers are filed today. Browsers hold answers under them, so a key
// that changes loses someone's answer, unless former_keys.stet goes on making it.
import codec
import sha256
import ./groups { Group }
import ./lists { SizeList }
import ./scans { Place, Scan }
import ./sentences { Sentence }
import ./sightings { Sized }

// Each key begins with this. A category is in lower case here, so none can pass for one with a
// heading.
pub fn scope_of(category: Str, place: Place) -> Text {
  name = category.trim().lower_ascii()
  if place.heading is some(heading) { "{name} UNDER {heading} THEN" } else { name }
}

// This stands for a whole text and its row in a key, where they would soon fill the storage.
pub fn digest_of(text: Str, place: Place) -> Text { codec.base64(sha256.sha256(text)) + place.row }

// A group has this key wherever its sentence appears in this scope.
pub fn key_of(scan: Scan, sentence: Sentence, group: Group) -> Text {
  key_at(scan, sentence, group.first_token(), written(scan, group))
}

// No other text or row has this key for the ounces of the group whose own is `key`.
pub fn key_of_ounces(scan: Scan, key: Str) -> Text { "{key} in {scan.digest}" }

// These sizes of a list all share one key.
pub fn key_of_list(scan: Scan, list: SizeList, sizes: [Sized]) -> Text {
  words = sizes.map(it => written(scan, it.group)).join(", ")
  key_at(scan, scan.sentence_before(list.entries[0].next), list.first_token(), words)
}

fn key_at(scan: Scan, sentence: Sentence, token: Int, words: Str) -> Text {
  "{scan.scope} / {sentence.outline(token, words)}"
}

// Browsers hold answers under keys that have no plus sign.
fn written(scan: Scan, group: Group) -> Str {
  scan.text[group.span().start..group.span().end].trim_prefix("+")
}
