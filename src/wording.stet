// Makes sense of the lines that people type.
part wording/keys, wording/search

import unicode

// Returns the line with one space between its words and no invisible marks, or none if it isn't
// plain text, as when an arrow key has left its code there.
pub fn tidy(line: [u8]) -> Text? {
  var visible = ""
  for c in (try line.utf8()).chars {
    if not is_invisible(c) { visible.push_char(c) }
  }

  text = unicode.words(visible).join(" ")
  if text.chars.any(c => unicode.category(c).label == "Cc") { none } else { text }
}

// Pasted text may bring these: a soft hyphen, spaces with no width, and marks of direction. The
// joiners aren't among them, since they change how letters and emoji look.
fn is_invisible(c: Char) -> Bool {
  c is '\u{ad}' | '\u{200b}' | '\u{2060}' | '\u{feff}' | '\u{61c}' | '\u{200e}' | '\u{200f}'
    | '\u{202a}'..='\u{202e}' | '\u{2066}'..='\u{2069}'
}

// Drops the "(yes/no)" that comes with a pasted question, and adds a question mark, unless the text
// ends with a stop of its own.
pub fn as_question(text: Str) -> Text {
  bare = unquoted(without_yes_no(unquoted(text)))
  (_, ending) = unicode.split_suffix_where(bare, is_stop)
  if ending.is_empty() { "{bare}?" } else { bare }
}

fn without_yes_no(text: Str) -> Str {
  var words = text
  while words.find_last('(') is some(at) and key(words[at..]) == "(yes/no)" {
    words = words[..at].trim_end()
  }

  words
}

// Drops double quotes that are around the whole text.
pub fn unquoted(text: Str) -> Str {
  inner = text.strip_prefix("\"")?.strip_suffix("\"") else text.strip_prefix("“")?.strip_suffix("”")
  if inner is some(words) and not words.chars.any(c => c is '"' | '“' | '”') { words } else { text }
}

expect tidy("  my\tgoat  ran ") == "my goat ran"
expect tidy(each("a\u{1b}[Db", "a\u{0}", "a\u{9b}")) is none
expect tidy([0xff]) is none
expect tidy("\u{202b}my \u{200b} go\u{ad}at\u{202c}") == "my goat"
expect tidy("a\u{200c}b\u{200d}c") == "a\u{200c}b\u{200d}c"
expect key(each("Isn’t it ƆDƆ?", " isn't  it ɔdɔ ?! ", "\"Isn't it ɔdɔ.\"")) == `isn"t it ɔdɔ`

expect key(each("¿Está?", "ESTÁ…", "‘esta\u{301}’,", "¡está!", "'está'。", "está？", "está؟"))
  == "está"

expect key("Is it > 5?") != key("Is it < 5?")
expect key("Is it a part?") != key(each("Is it apart?", "Is it a pärt?", "Is it, a part?"))
expect as_question(each("Is it far", "Is it far?", "“Is it far?”")) == "Is it far?"
expect unquoted(`"Go slowly."`) == "Go slowly."
expect unquoted(`"Soon" is not "now"`) == `"Soon" is not "now"`

test "making a question of some words doesn't change them" (text: Text) {
  expect question_key(as_question(text)) == question_key(text)
  if not key(text).ends_with("(yes/no)") { expect key(as_question(text)) == key(text) }
}
