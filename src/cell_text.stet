// What's done alike to every cell and name that she types, whatever it stands for.
import unicode

// Puts the text on one line, with a single space between words and none at the ends. Invisible
// characters, which often come with pasted text, are left out.
pub fn tidy(text: Str) -> Text {
  visible = unicode.split_where(text, unicode.is_default_ignorable).join("")
  unicode.words(unicode.nfc(visible)).join(" ")
}

// A dash could mean "none" as well as "not checked", and a ditto mark could mean anything.
pub fn is_only_marks(words: Str) -> Bool {
  not words.is_empty() and words.chars.all(c => {
    kind = unicode.category(c)
    c == ' ' or kind.label.starts_with("P") or kind is :math_symbol | :modifier_symbol
  })
}
