// What a reader takes from a name is its letters and digits. The rest is how it was typed.
table Sign | forms: List<Text> {
  a        | ["a", "A", "ａ", "Ａ"]
  e        | ["e", "E"]
  e_acute  | ["é", "É", "e\u{301}", "E\u{301}"]
  one      | ["1", "１"]
  nine     | ["9", "９"]
}

// Spaces, and then marks that come along unseen when text is pasted.
const gaps: List<Text> = [
  "",
  " ",
  "  ",
  "\t",
  "\u{a0}",
  "\u{3000}",
  "\u{ad}",
  "\u{200b}",
  "\u{200e}",
  "\u{2060}",
  "\u{feff}",
]

data Typed { sign: Sign, form: u8, gap: u8 }

fn spelled(name: [Typed]) -> Text {
  name.map(it => it.sign.forms[it.form % it.sign.forms.size] + gaps[it.gap % gaps.size]).join("")
}

test "a name is like itself, however it's typed" (name: List<Typed>, form: u8, gap: u8) {
  retyped = name.map(it => Typed { ..it, form, gap })
  expect are_alike(spelled(name), gaps[gap % gaps.size] + spelled(retyped))
}

test "names are alike only if they read the same" (first: List<Typed>, second: List<Typed>) {
  expect are_alike(spelled(first), spelled(second))
    == (first.map(it => it.sign) == second.map(it => it.sign))
}

test "a name is blank just if it has nothing to read" (name: List<Typed>, padding: List<u8>) {
  expect is_blank(padding.map(gap => gaps[gap % gaps.size]).join("") + spelled(name))
    == name.is_empty()
}

expect is_blank("\u{1}\u{7f}\u{2800}\u{3164}\u{fe0f}\u{e0041}")
expect not is_blank(each("台風", "-", "\u{2801}", "🌀\u{fe0f}"))
