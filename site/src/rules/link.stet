// A design as one word for the page's address, such as "height~3~gap~4.5~averaged~corrected".
//
// Its words are joined by "~". Each is a setting's name, that setting's value, an update order or a
// switch, and they may come in any order.
import ./design { Design, Setting }
import ./motion { Order }
import ./wording

// A switch is on if its name is in the link.
type Switch = corrected | footing

fn Switch.is_on(self, design: Design) -> Bool {
  match self {
    :corrected => design.is_corrected
    :footing => design.needs_full_footing
  }
}

fn Switch.turn_on(self, edit design: Design) {
  match self {
    :corrected => design.set_corrected(true)
    :footing => design.set_full_footing(true)
  }
}

// Every setting is written, so that a link keeps its meaning if the defaults change.
pub fn write(design: Design) -> Text {
  var words = Setting.all.map(it => "{it.name}~{wording.setting_value(it, design.get(it))}")
  words.push(design.order.name)
  for switch in Switch.all {
    if switch.is_on(design) { words.push(switch.name) }
  }

  words.join("~")
}

// Whatever is missing or can't be read keeps its default.
pub fn read(text: Str) -> Design { parse(text).design }

// If part of a link can't be read, the settings whose values can't. That's an empty list if the
// only damage is a word that the page doesn't know.
pub fn damage(text: Str) -> List<Setting>? {
  reading = parse(text)
  if reading.has_unknown_word or not reading.unread.is_empty() { reading.unread } else { none }
}

data Reading { design: Design, unread: List<Setting> = [], has_unknown_word: Bool = false }

// A name means the same wherever it stands, so "gap~corrected" loses the gap and keeps the switch.
fn parse(text: Str) -> Reading {
  var reading = Reading { design: Design() }
  if text.is_empty() { return reading }
  words = text.split('~').list()
  for i, word in words {
    if Setting.from_name(word) is some(setting) {
      match value_after(setting, words, i) {
        some(value) => reading.design.set(setting, value)
        none => if not reading.unread.has(setting) { reading.unread.push(setting) }
      }
    } else if Order.from_name(word) is some(order) {
      reading.design.set_order(order)
    } else if Switch.from_name(word) is some(switch) {
      switch.turn_on(edit reading.design)
    } else if not is_value(words, i) {
      reading.has_unknown_word = true
    }
  }

  reading
}

fn value_after(setting: Setting, words: [Str], at: Int) -> Int? {
  setting.read(try words.get(at + 1))
}

fn is_value(words: [Str], at: Int) -> Bool {
  at > 0 and Setting.from_name(words[at - 1]) is not none
}
