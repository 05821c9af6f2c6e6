// What counts as a quote, a stop or an invisible mark is taken from Unicode, and not from the code.
fn all_with(property: Str) -> List<Char> {
  ranges = unicode.property_ranges(property) else panic("Unicode has that property")
  var chars = List<Char>()
  for range in ranges.chunks(2) {
    for code in range[0]..=range[1] { chars.push(Char.of(u32(code)) else panic("it's a Char")) }
  }

  chars
}

test "the marks on either side of a stop in Unicode aren't taken for stops" {
  all_stops = all_with("Terminal_Punctuation")
  for stop in all_stops {
    for code in Int(stop) - 1..=Int(stop) + 1 {
      c = Char.of(u32(code)) else panic("it's a Char")
      expect is_among(stops, c) == all_stops.has(c)
    }
  }
}

test "no quote or stop of any script, at either end, makes other words" {
  for c in all_with(each("Quotation_Mark", "Terminal_Punctuation")) {
    expect key("{c}Is it far {c}") == key("Is it far")
  }
}

test "no space before a stop of any script makes other words" {
  gap = each(" ", "  ", "\u{a0}", "\u{202f}", " \u{200c} ")
  for c in all_with("Terminal_Punctuation") + ['…'] {
    expect key("Lost{gap}{c} again{gap}{c}{gap}{c} today") == key("Lost{c} again{c}{c} today")
    expect key("Lost{gap}{c} again") != key("Lost again")
  }
}

test "other spaces, and other spellings, still make other words" {
  expect key("Is it 1, 5") != key("Is it 1,5")
  expect key("Is it 5 -3") != key("Is it 5-3")
  expect key("IŞIK") != key("Işık")
}

test "no invisible mark, anywhere, makes other words" {
  words = "“Isn't it  a\u{301} goat?”"
  for c in all_with("Default_Ignorable_Code_Point") {
    expect key("{c}") == ""
    for at in 0..=words.size {
      if words.slice(0, at) is some(before) { expect key("{before}{c}{words[at..]}") == key(words) }
    }
  }
}

// Unicode doesn't list these as quotes, but people type them for one.
const makeshift_quotes = "ʼʻ´`′\u{2033}❛❜\u{275d}\u{275e}"

test "every quote is the same mark, wherever it stands and whatever spaces are beside it" {
  gaps = ["", " ", "  ", "\u{a0}", "\u{202f}", " \u{200c} "]
  for c in all_with("Quotation_Mark") + makeshift_quotes.char_list() {
    for before in gaps {
      for after in gaps {
        quote = "{before}{c}{after}"
        expect key("Say{quote}no{quote}, then{quote}{quote}go") == key(`Say "no", then '' go`)
        expect key("{quote}Isn{quote}t it far{quote}?{quote}") == key("Isn't it far")
      }
    }
  }
}

test "a quote inside the words still counts, and so do spaces that aren't beside it" {
  expect key("Is 5' enough") == key(`Is 5" enough`)
  expect key("We're well") != key(each("Were well", "We re well", "We'rewell", "Were 'well"))
}

test "marks that spell a flag still tell two flags apart" {
  england = "🏴\u{e0067}\u{e0062}\u{e0065}\u{e006e}\u{e0067}\u{e007f}"
  wales = "🏴\u{e0067}\u{e0062}\u{e0077}\u{e006c}\u{e0073}\u{e007f}"
  expect key("Did {england} win") != key("Did {wales} win")
}

type Hints = List<[Bool; 8]> where 1 <= it.size <= 3

// Each hint says which characters of a "(yes/no)" are capitals.
test "however (yes/no) ends a question, it's no part of it" (text: Text, hints: Hints) {
  words = tidy("Is {text} so{each("", "?", "！")}") else return
  gap = each("", " ")
  var typed = copy words
  for is_capital in hints {
    typed.add(gap)
    for at, c in "(yes/no)".bytes {
      typed.push_char(Char(if is_capital[at] { c.upper_ascii() } else { c }))
    }
  }

  expect as_question(typed + each("", "?", " .", "\u{200c}")) == as_question(words)
}

test "only a whole (yes/no) at the end is left out of a question" {
  expect as_question(each(`"Is it far? (yes/no)"`, "“Is it far?” (yes/no)")) == "Is it far?"

  words = each("Is (yes/no) enough", "Is it yes/no", "Is it far (or near)", "Is it far (yes/nope)")
  expect as_question(words) == "{words}?"
}

// The pieces that the keys treat in different ways.
const pieces: List<Text> = [
  "a",
  " ",
  "(yes/no)",
  "'",
  "\"",
  "«",
  "\u{275d}",
  "?",
  "！",
  "\u{200c}",
  "\u{301}",
]

test "the keys that choose between doubles never join other words" {
  (kind, likeness) = (each(Kind.all), each(Likeness.same_spacing, :same_quotes))
  var texts: List<Text> = [""], words_by_key = Map<Text, Text>()
  for _ in 0..4 {
    texts = texts.flat_map(text => pieces.map(piece => text + piece))
    for text in texts {
      words = key_for(:same_words, kind, text)
      expect words_by_key.get_or_insert(key_for(likeness, kind, text), words) == words
    }
  }
}
