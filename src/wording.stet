// Makes sense of the lines that people type.
import unicode

// Returns the line with one space between its words and no invisible marks, or none if it isn't
// plain text, as when an arrow key has left its code there.
pub fn tidy(line: [u8]) -> Text? {
  var visible = ""
  for c in (try line.utf8()).chars {
    if not is_invisible(c) { visible.push_char(c) }
  }

  text = unicode.words(visible).join(" ")
  if text.chars.any(c => unicode.category(c).label == "Cc") { none } else { text }
}

// Two texts are the same words if they have the same key. It ignores case, extra spaces, spaces
// before a stop or beside a quote, invisible marks, which quote or apostrophe is used, and the
// quotes and stops at either end.
pub fn key(text: Str) -> Text { with_one_quote(quoted_key(text)) }

// The key with single quotes told from double ones, and the spaces beside them left in. Earlier
// versions compared by this, so it tells apart two entries of a saved book that now have the same
// key.
pub fn quoted_key(text: Str) -> Text {
  var joined = "", follows_space = false
  for c in spaced_key(text).chars {
    if follows_space and not is_stop(c) { joined.push(' ') }
    follows_space = c == ' '
    if not follows_space { joined.push_char(c) }
  }

  joined
}

// The same for still earlier versions, which left in any spaces before stops too.
pub fn spaced_key(text: Str) -> Text { without_style(strict_key(text)) }

// Two questions are the same if they have the same question key, which also ignores a "(yes/no)" at
// the end. Earlier versions kept that in the book.
pub fn question_key(text: Str) -> Text { key(without_yes_no(key(text))) }

// This is to the question key as `quoted_key` is to the key.
pub fn quoted_question_key(text: Str) -> Text { quoted_key(without_yes_no(quoted_key(text))) }

// A saved book is refused if two of its stories or questions have the same strict key, so ignoring
// more here could lock a family out of its book. Ignore such things in `key` instead.
pub fn strict_key(text: Str) -> Text {
  bare = unicode.trim_where(text, c => c.is_space() or is_common_quote(c) or is_common_stop(c))
  unicode.name_key(unicode.words(bare).join(" ").replace("’", "'"))
}

fn without_style(text: Str) -> Text {
  var plain = "", is_in_flag = false
  for c in text.chars {
    // The tags that follow a black flag can't be seen either, but they say which flag it is.
    is_in_flag = c == '🏴' or (is_in_flag and c is '\u{e0020}'..='\u{e007f}')
    if is_single_quote(c) {
      plain.push('\'')
    } else if is_among(quotes, c) {
      plain.push('"')
    } else if is_in_flag or not unicode.is_default_ignorable(c) {
      plain.push_char(c)
    }
  }

  bare = unicode.trim_where(plain, c => c.is_space() or c is '"' | '\'' or is_stop(c))
  unicode.name_key(unicode.words(bare).join(" "))
}

// Makes every quote a plain double one, with no space beside it.
fn with_one_quote(text: Str) -> Text {
  var plain = "", follows_space = false, follows_quote = false
  for c in unicode.trim_where(text, c => c == ' ' or is_any_quote(c) or is_stop(c)).chars {
    is_quote = is_any_quote(c)
    if follows_space and not is_quote { plain.push(' ') }
    follows_space = c == ' ' and not follows_quote
    follows_quote = is_quote
    if c != ' ' {
      plain.push_char(if is_quote { '"' } else { c })
    }
  }

  plain
}

// Drops the "(yes/no)" that comes with a pasted question, and adds a question mark, unless the text
// ends with a stop of its own.
pub fn as_question(text: Str) -> Text {
  bare = unquoted(without_yes_no(unquoted(text)))
  (_, ending) = unicode.split_suffix_where(bare, is_stop)
  if ending.is_empty() { "{bare}?" } else { bare }
}

fn without_yes_no(text: Str) -> Str {
  var words = text
  while words.find_last('(') is some(at) and key(words[at..]) == "(yes/no)" {
    words = words[..at].trim_end()
  }

  words
}

// Drops double quotes that are around the whole text.
pub fn unquoted(text: Str) -> Str {
  inner = text.strip_prefix("\"")?.strip_suffix("\"") else text.strip_prefix("“")?.strip_suffix("”")
  if inner is some(words) and not words.chars.any(c => c is '"' | '“' | '”') { words } else { text }
}

// Pasted text may bring these: a soft hyphen, spaces with no width, and marks of direction. The
// joiners aren't among them, since they change how letters and emoji look.
fn is_invisible(c: Char) -> Bool {
  c is '\u{ad}' | '\u{200b}' | '\u{2060}' | '\u{feff}' | '\u{61c}' | '\u{200e}' | '\u{200f}'
    | '\u{202a}'..='\u{202e}' | '\u{2066}'..='\u{2069}'
}

fn is_common_quote(c: Char) -> Bool { c is '"' | '\'' | '“' | '”' | '‘' | '’' }

fn is_common_stop(c: Char) -> Bool {
  c is '.' | ',' | '!' | '?' | '…' | '¿' | '¡' | '。' | '？' | '؟'
}

const quotes: List<Int> = ranges_of("Quotation_Mark")
const stops: List<Int> = ranges_of("Terminal_Punctuation")

fn ranges_of(property: Str) -> List<Int> {
  unicode.property_ranges(property) else panic("Unicode has that property")
}

// `ranges` has the first and last code point of each range, in order.
fn is_among(ranges: [Int], c: Char) -> Bool {
  below = ranges.partition_point(end => end < Int(c))
  below % 2 == 1 or ranges.get(below) == Int(c)
}

// `name_key` turns the Greek semicolon into a middle dot.
fn is_stop(c: Char) -> Bool { is_common_stop(c) or is_among(stops, c) or c == '\u{b7}' }

// These include the accents and other marks that people type for an apostrophe.
fn is_single_quote(c: Char) -> Bool {
  c is '\'' | '‘' | '’' | '‚' | '‛' | '‹' | '›' | '＇' | 'ʼ' | 'ʻ' | '´' | '`' | '′'
}

// A quoted key has made most quotes plain, but not the double prime or the ornamental ones.
fn is_any_quote(c: Char) -> Bool {
  c is '"' | '\'' | '\u{2033}' | '❛' | '❜' | '\u{275d}' | '\u{275e}'
}

// Aane and daabi are yes and no in Twi.
pub fn answer_in(text: Str) -> Bool? {
  match key(text) {
    "y" | "yes" | "aane" => true
    "n" | "no" | "daabi" => false
    else => none
  }
}

expect tidy("  my\tgoat  ran ") == "my goat ran"
expect tidy(each("a\u{1b}[Db", "a\u{0}", "a\u{9b}")) is none
expect tidy([0xff]) is none
expect tidy("\u{202b}my \u{200b} go\u{ad}at\u{202c}") == "my goat"
expect tidy("a\u{200c}b\u{200d}c") == "a\u{200c}b\u{200d}c"
expect key(each("Isn’t it ƆDƆ?", " isn't  it ɔdɔ ?! ", "\"Isn't it ɔdɔ.\"")) == `isn"t it ɔdɔ`

expect key(each("¿Está?", "ESTÁ…", "‘esta\u{301}’,", "¡está!", "'está'。", "está？", "está؟"))
  == "está"

expect key("Is it > 5?") != key("Is it < 5?")
expect key("Is it a part?") != key(each("Is it apart?", "Is it a pärt?", "Is it, a part?"))
expect answer_in(each("Y", "yes.", "Aane")) == true
expect answer_in(each("n", "NO!", "daabi")) == false
expect answer_in(each("", "maybe", "yes and no")) is none
expect as_question(each("Is it far", "Is it far?", "“Is it far?”")) == "Is it far?"
expect unquoted(`"Go slowly."`) == "Go slowly."
expect unquoted(`"Soon" is not "now"`) == `"Soon" is not "now"`

test "making a question of some words doesn't change them" (text: Text) {
  expect question_key(as_question(text)) == question_key(text)
  if not key(text).ends_with("(yes/no)") { expect key(as_question(text)) == key(text) }
}
