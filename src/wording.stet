// Makes sense of the lines that people type.
import unicode

// Returns the line with one space between its words, or none if it isn't plain text, as when an
// arrow key has left its code there.
pub fn tidy(line: [u8]) -> Text? {
  text = unicode.words(try line.utf8()).join(" ")
  if text.chars.any(c => unicode.category(c).label == "Cc") { none } else { text }
}

// Two texts are the same words if they have the same key. It ignores case, spacing, the style of
// an apostrophe, and the quotes and stops at either end.
pub fn key(text: Str) -> Text {
  bare = unicode.trim_where(text, c => c.is_space() or is_quote(c) or is_stop(c))
  unicode.name_key(unicode.words(bare).join(" ").replace("’", "'"))
}

// Adds a question mark, unless the text ends with a stop of its own.
pub fn as_question(text: Str) -> Text {
  bare = unquoted(text)
  (_, stops) = unicode.split_suffix_where(bare, is_stop)
  if stops.is_empty() { "{bare}?" } else { bare }
}

// Drops double quotes that are around the whole text.
pub fn unquoted(text: Str) -> Str {
  inner = text.strip_prefix("\"")?.strip_suffix("\"") else text.strip_prefix("“")?.strip_suffix("”")
  if inner is some(words) and not words.chars.any(c => c is '"' | '“' | '”') { words } else { text }
}

fn is_quote(c: Char) -> Bool { c is '"' | '\'' | '“' | '”' | '‘' | '’' }

fn is_stop(c: Char) -> Bool {
  c is '.' | ',' | '!' | '?' | '…' | '¿' | '¡' | '。' | '？' | '؟'
}

// Aane and daabi are yes and no in Twi.
pub fn answer_in(text: Str) -> Bool? {
  match key(text) {
    "y" | "yes" | "aane" => true
    "n" | "no" | "daabi" => false
    else => none
  }
}

expect tidy("  my\tgoat  ran ") == "my goat ran"
expect tidy(each("a\u{1b}[Db", "a\u{0}", "a\u{9b}")) is none
expect tidy([0xff]) is none
expect key(each("Isn’t it ƆDƆ?", " isn't  it ɔdɔ ?! ", "\"Isn't it ɔdɔ.\"")) == "isn't it ɔdɔ"
expect key("Is it > 5?") != key("Is it < 5?")
expect answer_in(each("Y", "yes.", "Aane")) == true
expect answer_in(each("n", "NO!", "daabi")) == false
expect answer_in(each("", "maybe", "yes and no")) is none
expect as_question(each("Is it far", "Is it far?", "“Is it far?”")) == "Is it far?"
expect unquoted(`"Go slowly."`) == "Go slowly."
expect unquoted(`"Soon" is not "now"`) == `"Soon" is not "now"`
