test "whatever is in a name, its complaint leads to the first character at fault" (
  start: Text,
  end: Text,
) {
  seen = start.char_list().filter(char => not char.is_unsafe_to_print() and char != '\u{fffd}')
  before = "é" + seen.map(char => "{char}").join("")
  (control, named) = each(
    ("\u{0}", "U+0000"),
    ("\u{1b}", "U+001B"),
    ("\u{7f}", "U+007F"),
    ("\u{85}", "U+0085"),
    ("\u{61c}", "U+061C"),
    ("\u{200f}", "U+200F"),
    ("\u{2066}", "U+2066"),
  )

  name = before + control + end + each("", "\u{202e}", "\u{fffd}")
  _ = read(Field { line: 1, label: "card", value: name }) catch mistake {
    rest = mistake.message.strip_prefix(
      "the name has a control character, {named}, at character {seen.size + 2}, after \"{before}\""
    ) else panic("the complaint is {mistake.message}")
    expect if name.contains("\u{fffd}") {
      rest.starts_with(", and isn't UTF-8")
    } else {
      rest == ""
    }

    return
  }

  panic("the name was accepted")
}
