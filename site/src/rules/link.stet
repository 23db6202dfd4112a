// A design as one word for the page's address, such as "height~3~gap~4.5~averaged~corrected".
import ./design { Design, Setting }
import ./motion { Order }
import ./wording

// Every setting is written, so that a link keeps its meaning if the defaults change.
pub fn write(design: Design) -> Text {
  var words = Setting.all.map(it => "{it.name}~{wording.setting_value(it, design.get(it))}")
  words.push(design.order.name)
  if design.is_corrected { words.push("corrected") }
  if design.needs_full_footing { words.push("footing") }
  words.join("~")
}

// Whatever is missing or can't be read keeps its default.
pub fn read(text: Str) -> Design {
  var design = Design()
  words = text.split('~').list()
  for i, word in words {
    if Setting.from_name(word) is some(setting)
        and setting.read(words.get(i + 1) else "") is some(value) {
      design.set(setting, value)
    }

    if Order.from_name(word) is some(order) { design.set_order(order) }
  }

  design.set_corrected(words.has("corrected"))
  design.set_full_footing(words.has("footing"))
  design
}
