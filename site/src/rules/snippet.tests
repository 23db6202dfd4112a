// Nothing here can run GDScript or C#. So these tests turn each into the language that it's
// nearest to, and compare that with the code that test/snippets.stet does run.
import ./samples { Sample }
import ./tuning

fn code(design: Design, language: Language, is_y_down: Bool) -> Text {
  write(design, tuning.textbook(design), Target { language, is_y_down })
}

fn constants_in(sample: Sample) -> Int {
  if sample.has_top_fall_speed { 8 } else { 7 }
}

fn is_about_floats(line: Str) -> Bool { line.contains("vertical speed in a 64-bit float") }

fn without_float_comment(text: Str) -> Text {
  text.lines().filter(line => not is_about_floats(line)).join("\n")
}

test "code in any language that may hold a speed in 32 bits has one comment that asks for 64" (
  sample: Sample,
  is_y_down: Bool,
) {
  for language in Language.all {
    found = code(sample.design(), language, is_y_down).lines().filter(line => is_about_floats(line))
    expect found.size == if language is :javascript | :python { 0 } else { 1 }
    expect found.all(line => line.starts_with("{language.comment} "))
  }
}

test "the GDScript differs from the Python only in that comment, its keywords and its tabs" (
  sample: Sample,
  is_y_down: Bool,
) {
  gdscript = without_float_comment(code(sample.design(), :gdscript, is_y_down))
  expect gdscript.lines().count(line => line.starts_with("const ")) == constants_in(sample)
  expect gdscript.contains("\nfunc step(") and gdscript.contains("\n\tvar gravity = ")
  expect gdscript
      .replace("\nconst ", "\n")
      .replace("\nfunc ", "\ndef ")
      .replace("\tvar ", "\t")
      .replace("\t", "    ")
    == code(sample.design(), :python, is_y_down)
}

test "the C# differs from the JavaScript only in that comment, its types and its indents" (
  sample: Sample,
  is_y_down: Bool,
) {
  csharp = without_float_comment(code(sample.design(), :csharp, is_y_down))
  expect csharp.lines().count(line => line.starts_with("const double ")) == constants_in(sample)
  expect csharp.contains("\nvoid Step(") and csharp.contains("\n    double gravity = ")
  expect csharp
      .replace("const double ", "const ")
      .replace("double gravity", "let gravity")
      .replace("double before", "let before")
      .replace("void Step(Hero hero, bool jumps, bool held)", "function step(hero, jumps, held)")
      .replace("\n    ", "\n  ")
    == code(sample.design(), :javascript, is_y_down)
}
