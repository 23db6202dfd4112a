import ./samples { Sample, design_with }

test "any design reads back from its link" (sample: Sample) {
  expect read(write(sample.design())) == sample.design()
}

test "a damaged link keeps what can be read" {
  expect read("") == Design()
  expect read("height~99~gap~~x~ledge~-1.5~width") == design_with([(:ledge, -150)])
}

test "a name that stands where a value should be still counts" {
  design = read("gap~corrected~width~averaged~fall~ledge~2")
  expect design.is_corrected and design.order == :averaged and design.ledge == 200
}

// The names of the settings that a damaged link is said to have lost.
fn lost(text: Str) -> Text? {
  damage(text).map(unread => unread.map(it => it.name).join(" "))
}

test "a setting whose value is missing, unreadable or out of limits is named, once" {
  expect lost("height~4~gap~five~ledge~99") == "gap ledge"
  expect lost(each("height~4~gap", "gap~", "gap~ledge~2", "gap~corrected", "gap~x~gap~0")) == "gap"
}

test "a word that the page doesn't know is damage, with no setting to name" {
  expect lost(each("height~4~correc", "height~4~5", "height~4~", "~", "heigh~4", "averaged~1"))
    == ""
}

test "what's left out is no damage" {
  expect lost(each("", "height~4", "height~4~corrected", "footing~averaged~ledge~-1.5")) is none
}

test "a link that the page wrote is never damaged" (sample: Sample) {
  expect damage(write(sample.design())) is none
}

test "every value of every setting is written so that it reads back, undamaged" {
  set_time_limit(120s)
  setting = each(Setting.all)
  for value in setting.low..=setting.high {
    design = design_with([(setting, value)])
    text = write(design)
    expect damage(text) is none and read(text) == design
  }
}

test "a link that's cut short is damaged, unless it ends on a whole word or a usable number" (
  sample: Sample,
) {
  text = write(sample.design())
  for size in 1..text.size {
    words = text[..size].split('~').list()
    (last, setting) = (words[words.size - 1], Setting.all.get((words.size - 1) / 2))
    expected: Text? = match setting {
      none => if last != "" and text[size] == '~' { none } else { "" }
      some(it) if words.size % 2 == 1 => if last == it.name { it.name } else { "" }
      some(it) => if it.read(last) is none { it.name } else { none }
    }

    expect lost(text[..size]) == expected
  }
}
