// Makes sense of the lines that people type.
import unicode

// Returns the line with one space between its words, or none if it isn't plain text, as when an
// arrow key has left its code there.
pub fn tidy(line: [u8]) -> Text? {
  text = unicode.words(try line.utf8()).join(" ")
  if text.chars.any(c => unicode.category(c).label == "Cc") { none } else { text }
}

// Two texts are the same words if they have the same key. It ignores case, spacing, the style of
// an apostrophe, and the quotes and stops at either end.
pub fn key(text: Str) -> Text {
  bare = unicode.trim_where(text, c => c.is_space() or is_quote(c) or is_stop(c))
  unicode.name_key(unicode.words(bare).join(" ").replace("’", "'"))
}

fn is_quote(c: Char) -> Bool { c is '"' | '\'' | '“' | '”' | '‘' | '’' }

fn is_stop(c: Char) -> Bool {
  c is '.' | ',' | '!' | '?' | '…' | '¿' | '¡' | '。' | '？' | '؟'
}

// Aane and daabi are yes and no in Twi.
pub fn answer_in(text: Str) -> Bool? {
  match key(text) {
    "y" | "yes" | "aane" => true
    "n" | "no" | "daabi" => false
    else => none
  }
}

expect tidy("  my\tgoat  ran ") == "my goat ran"
expect tidy(each("a\u{1b}[Db", "a\u{0}", "a\u{9b}")) is none
expect tidy([0xff]) is none
expect key(each("Isn’t it ƆDƆ?", " isn't  it ɔdɔ ?! ", "\"Isn't it ɔdɔ.\"")) == "isn't it ɔdɔ"
expect key("Is it > 5?") != key("Is it < 5?")
expect answer_in(each("Y", "yes.", "Aane")) == true
expect answer_in(each("n", "NO!", "daabi")) == false
expect answer_in(each("", "maybe", "yes and no")) is none
