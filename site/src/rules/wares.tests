// The products and the lists of sizes that the tests of trade sizes draw from.
import ./helpers { answered, metric, one_of }
import ./trades { Trade }

// A size of each trade, with a noun that no other trade has, and a category in which it's at home.
pub data Ware { size: Text, noun: Text, home: Text }

pub table ware_of(trade: Trade) -> Ware {
  :screen  => Ware { size: `55"`, noun: "TV", home: "Electronics" }
  :wheel   => Ware { size: `27.5"`, noun: "wheels", home: "Bikes" }
  :pipe    => Ware { size: "3/4 in", noun: "pipe", home: "Plumbing" }
  :tool    => Ware { size: `7/16"`, noun: "sockets", home: "Hardware" }
  :lumber  => Ware { size: "2 in x 6 in", noun: "lumber", home: "Hardware" }
  :format  => Ware { size: "12-inch", noun: "subwoofer", home: "Audio" }
  :garment => Ware { size: `32"`, noun: "jeans", home: "Clothing" }
  :print   => Ware { size: "8 x 10 in", noun: "photo", home: "Office" }
  :paper   => Ware { size: "65 lb", noun: "cardstock", home: "Office" }
  :cloth   => Ware { size: "14 oz", noun: "denim", home: "Clothing" }
  :gear    => Ware { size: "16 oz", noun: "hammer", home: "Tools" }
  :bullion => Ware { size: "1 oz", noun: "bullion", home: "Coins" }
  :cooling => Ware { size: "3 ton", noun: "condenser", home: "HVAC" }
}

pub const adjectives: List<Text> = [
  "4K", "Smart", "heavy-duty", "(Renewed)", "black-and-red", "PRO",
]

const socket_sizes: List<Text> = ["1/4", "3/8", "7/16", "9/16", "1 1/8", "1.5"]
const inch_marks: List<Text> = ["\"", "", "”", " in", " in.", "-inch"]
const last_links: List<Text> = [" and ", ", ", ", and ", " or ", " & "]

pub data Listed { size: u8, mark: u8 }
pub data Sizes { first: Listed, more: List<Listed>, link: u8, last: u8 }

pub fn list_of(sizes: Sizes) -> Text {
  written = ([sizes.first] + sizes.more).map(
    it => "{one_of(socket_sizes, it.size)}{one_of(inch_marks, it.mark)}"
  )
  "{written.join(", ")}{one_of(last_links, sizes.link)}{one_of(socket_sizes, sizes.last)}\""
}

pub fn as_measurement(text: Str, category: Str) -> Text {
  metric(text, category: category, rules: answered(text, category, [:measurement]))
}
