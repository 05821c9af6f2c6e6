// Says when two texts are the same words. `key` and `question_key` are today's rule, and
// `strict_key` decides whether a saved book opens.
part of wording

// Two texts are the same words if they have the same key. It ignores case, extra spaces, spaces
// before a stop or beside a quote, invisible marks, which quote or apostrophe is used, and the
// quotes and stops at either end.
pub fn key(text: Str) -> Text {
  with_one_quote(without_space_before_stops(with_plain_marks(strict_key(text))))
}

// Two questions are the same if they have the same question key, which also ignores a "(yes/no)" at
// the end.
pub fn question_key(text: Str) -> Text { key(without_yes_no(key(text))) }

// A saved book is refused if two of its stories or questions have the same strict key, so ignoring
// more here could lock a family out of its book. Ignore such things in `key` instead.
pub fn strict_key(text: Str) -> Text {
  bare = unicode.trim_where(text, c => c.is_space() or is_common_quote(c) or is_common_stop(c))
  unicode.name_key(unicode.words(bare).join(" ").replace("’", "'"))
}

// These two lists are part of the strict key, so they mustn't grow.
fn is_common_quote(c: Char) -> Bool { c is '"' | '\'' | '“' | '”' | '‘' | '’' }

fn is_common_stop(c: Char) -> Bool {
  c is '.' | ',' | '!' | '?' | '…' | '¿' | '¡' | '。' | '？' | '؟'
}

// Makes single and double quotes plain, and drops invisible marks and the stops at either end.
fn with_plain_marks(text: Str) -> Text {
  var plain = "", is_in_flag = false
  for c in text.chars {
    // The tags that follow a black flag can't be seen either, but they say which flag it is.
    is_in_flag = c == '🏴' or (is_in_flag and c is '\u{e0020}'..='\u{e007f}')
    match quote_kind(c) {
      some(:single) => plain.push('\'')
      some(:double) => plain.push('"')
      some(:ornament) => plain.push_char(c)
      none => if is_in_flag or not unicode.is_default_ignorable(c) { plain.push_char(c) }
    }
  }

  bare = unicode.trim_where(plain, c => c.is_space() or c is '"' | '\'' or is_stop(c))
  unicode.name_key(unicode.words(bare).join(" "))
}

fn without_space_before_stops(text: Str) -> Text {
  var joined = "", follows_space = false
  for c in text.chars {
    if follows_space and not is_stop(c) { joined.push(' ') }
    follows_space = c == ' '
    if not follows_space { joined.push_char(c) }
  }

  joined
}

// Makes every quote a plain double one, with no space beside it.
fn with_one_quote(text: Str) -> Text {
  var plain = "", follows_space = false, follows_quote = false
  for c in unicode.trim_where(text, c => c == ' ' or is_quote(c) or is_stop(c)).chars {
    is_at_quote = is_quote(c)
    if follows_space and not is_at_quote { plain.push(' ') }
    follows_space = c == ' ' and not follows_quote
    follows_quote = is_at_quote
    if c != ' ' {
      plain.push_char(if is_at_quote { '"' } else { c })
    }
  }

  plain
}

// All are one mark in a key. The kinds only help to choose between an old book's doubles.
type QuoteKind = single | double | ornament

// These are Unicode's quotes, and the accents, primes and ornaments that people type for one.
fn quote_kind(c: Char) -> QuoteKind? {
  if c is 'a'..='z' { return none }  // This only saves time.

  match c {
    '\'' | '‘' | '’' | '‚' | '‛' | '‹' | '›' | '＇' | 'ʼ' | 'ʻ' | '´' | '`' | '′' => :single
    '"' | '«' | '»' | '\u{201c}'..='\u{201f}' | '\u{2e42}' | '\u{ff02}' => :double

    // These are the corner brackets and the slanted quotes of Chinese, Japanese and Korean.
    '\u{300c}'..='\u{300f}' | '\u{301d}'..='\u{301f}' => :double
    '\u{fe41}'..='\u{fe44}' | '\u{ff62}' | '\u{ff63}' => :double
    '\u{2033}' | '\u{275b}'..='\u{275e}' => :ornament
    else => none
  }
}

fn is_quote(c: Char) -> Bool { quote_kind(c) is not none }

// `name_key` turns the Greek semicolon into a middle dot.
fn is_stop(c: Char) -> Bool { is_common_stop(c) or is_among(stops, c) or c == '\u{b7}' }

const stops: List<Int> =
  unicode.property_ranges("Terminal_Punctuation") else panic("Unicode has that property")

// `ranges` has the first and last code point of each range, in order.
fn is_among(ranges: [Int], c: Char) -> Bool {
  below = ranges.partition_point(end => end < Int(c))
  below % 2 == 1 or ranges.get(below) == Int(c)
}
