// A design as one word for the page's address, such as "height~3~gap~4.5~averaged~corrected".
import ./design { Design, Setting }
import ./motion { Order }
import ./wording

// Every setting is written, so that a link keeps its meaning if the defaults change.
pub fn write(design: Design) -> Text {
  var words = Setting.all.map(it => "{it.name}~{wording.setting_value(it, design.get(it))}")
  words.push(design.order.name)
  if design.is_corrected { words.push("corrected") }
  if design.needs_full_footing { words.push("footing") }
  words.join("~")
}

// Whatever is missing or can't be read keeps its default.
pub fn read(text: Str) -> Design {
  var design = Design()
  words = text.split('~').list()
  for i, word in words {
    if Setting.from_name(word) is some(setting) and value_after(setting, words, i) is some(value) {
      design.set(setting, value)
    }

    if Order.from_name(word) is some(order) { design.set_order(order) }
  }

  design.set_corrected(words.has("corrected"))
  design.set_full_footing(words.has("footing"))
  design
}

fn value_after(setting: Setting, words: [Str], at: Int) -> Int? {
  setting.read(try words.get(at + 1))
}

// If part of a link can't be read, the settings whose values can't. That's an empty list if the
// only damage is a word that the page doesn't know.
pub fn damage(text: Str) -> List<Setting>? {
  if text.is_empty() { return none }
  var unread = List<Setting>(), has_unknown_word = false
  words = text.split('~').list()
  for i, word in words {
    if Setting.from_name(word) is some(setting) {
      if value_after(setting, words, i) is none and not unread.has(setting) { unread.push(setting) }
    } else {
      is_value = i > 0 and Setting.from_name(words[i - 1]) is not none
      is_switch = Order.from_name(word) is not none or word is "corrected" | "footing"
      if not is_value and not is_switch { has_unknown_word = true }
    }
  }

  if has_unknown_word or not unread.is_empty() { unread } else { none }
}
