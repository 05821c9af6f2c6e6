// Reads the user's replies, and obeys the commands that work at every prompt.
import io
import ./book { Book, find_question, same_question, strictly_same }
import ./pages { print }
import ./wording

const go_on = "Go on, I am listening."
const needs_words = "I need more than a yes or a no here. Tell me in your own words."

// The user has left this dilemma, or the program. The end of the input counts as `quit`.
pub type Leaving = skip | quit

// The user wants their last answer turned the other way. Only a prompt that's given `can_turn`
// fails with this, and any other goes on listening.
pub type Oops {}

type Command = book | oops | skip | help | quit

// What the user wants, between dilemmas. A case is given by its place in the book.
pub type Request = dilemma(story: Text) | revise(how: Revision, at: Size)

// The commands that take a case's number.
pub type Revision = rethink | forget | reword

// The yes-or-no questions that Anansi asks for himself. Every other one is about a case.
pub table OwnQuestion | words: Str {
  fits                | "Does that fit?"
  keep                | "Shall I put it in the pot?"
  forget              | "Shall I forget it?"
  reword              | "Shall I reword it?"
}

// A line as it was typed, and its text, which is tidied and has lost any invisible marks.
data Line { typed: Text, text: Text }

pub type Listener { input: io.Reader }

pub fn Listener.new() -> Listener { Listener { input: io.stdin() } }

pub fn print_help() {
  print("At any time, you may type:")
  Console.print("  book   to read the book of proverbs")
  Console.print("  oops   to turn your last yes or no the other way")
  Console.print("  skip   to drop the dilemma that we're on")
  Console.print("  help   to see this list")
  Console.print("  quit   to go")
  print("Between dilemmas, with a case's number from the book:")
  Console.print("  rethink 12   to put its answers or its advice right")
  Console.print("  forget 12    to take it out of the book")
  Console.print("  reword 12    to mend the words of one of its questions")
}

// Returns the next line that is text, and isn't a command that works at every prompt.
fn Listener.next_line(edit self, book: Book, can_turn: Bool) -> Line {
  claim if fails Oops(_) { can_turn }

  loop {
    // `read_line` would drop a byte-order mark, which an old dilemma may begin with.
    line = @input.read_until('\n') else fail Leaving.quit
    text = wording.tidy(line) else {
      print("That line has something in it that isn't text. Please type it again.")
      continue
    }

    match Command.from_name(wording.key(text)) {
      some(:quit) => fail Leaving.quit
      some(:skip) => fail Leaving.skip
      some(:oops) if can_turn => fail Oops {}
      some(:oops) => print("There is no answer that I can turn just now.")
      some(:book) => {
        pages.print_book(book)
        print("")
      }
      some(:help) => print_help()
      none => return Line { typed: line.utf8_lossy(), text }
    }

    print(go_on)
  }
}

// Reads the key of a line such as "forget 12". The number is none if it's missing, or too large to
// be a case's.
fn revision_in(key: Str) -> (Revision, Int?)? {
  (word, rest) = key.cut(' ')
  how = try Revision.from_name(word)
  digits = rest else ""
  if digits.bytes.all(c => c.is_digit()) { (how, digits.parse_digits(10)) } else { none }
}

pub fn Listener.request(edit self, book: Book, prompt: Str) -> Request {
  claim if succeeds and result is :revise(_, at) { at < book.cases.size }
  claim never (fails Oops(_))

  // A dilemma that's told just as it was kept isn't taken for another.
  claim if succeeds and result is :dilemma(story) {
    last Listener.next_line returned line and every case in book.cases {
      if strictly_same(case.dilemma.story, line.typed) { strictly_same(case.dilemma.story, story) }
    }
  }

  print(prompt)
  loop {
    Line { typed, text } = @next_line(book, can_turn: false)
    key = wording.key(text)
    if revision_in(key) is some((how, number)) {
      if number is some(given) and book.find(given) is some(at) { return :revise(how, at) }
      print("I need the number of a case that is in the book.")
      print(go_on)
    } else if is_own_words(text) {
      // Only new text loses its marks. An earlier version may have kept this with them.
      is_kept = typed != text and book.recall_exactly(typed) is not none
      return :dilemma(if is_kept { typed } else { text })
    } else if book.recall_exactly(typed) is not none {
      // It may also have kept words that would now be turned away, such as «no».
      return :dilemma(typed)
    } else if key.is_empty() {
      print(go_on)
    } else {
      print(needs_words)
    }
  }
}

// Returns the next line that has something in it and isn't a command.
fn Listener.reply(edit self, book: Book, can_turn: Bool) -> Text {
  claim if fails Oops(_) { can_turn }

  loop {
    text = @next_line(book, can_turn).text
    key = wording.key(text)
    if revision_in(key) is not none {
      print("Finish what we are on first, or say skip.")
    } else if not key.is_empty() {
      return text
    }

    print(go_on)
  }
}

pub fn Listener.yes_or_no(edit self, book: Book, question: Str, can_turn: Bool) -> Bool {
  pages.print_unwrapped("{question} (yes/no)")
  loop {
    if wording.answer_in(@reply(book, can_turn)) is some(answer) { return answer }
    print("Please say yes or no, whichever is nearer the truth.")
  }
}

pub fn Listener.confirm(edit self, book: Book, own: OwnQuestion, can_turn: Bool) -> Bool {
  @yes_or_no(book, own.words, can_turn)
}

// Returns the place of an item in a list that's numbered from 1, or none if the user says "none".
pub fn Listener.choice(edit self, book: Book, prompt: Str, count: Size) -> Size? {
  claim if succeeds and result is some(at) { at < count }
  claim never (fails Oops(_))

  loop {
    print(prompt)
    key = wording.key(@reply(book, can_turn: false))
    if key == "none" { return none }
    if key.parse_digits(10) is some(number) and 1 <= number <= count { return number - 1 }
    print("That is not on the list.")
  }
}

pub fn Listener.words(edit self, book: Book, prompt: Str) -> Text {
  claim never (fails Oops(_))

  print(prompt)
  loop {
    text = @reply(book, can_turn: false)
    if is_own_words(text) { return text }
    print(needs_words)
  }
}

pub fn Listener.question(edit self, book: Book, prompt: Str, can_turn: Bool) -> Text {
  // It can't be taken for one that he asks for himself.
  claim if succeeds {
    every own: OwnQuestion { not same_question(own.words, result) }
  }

  reserved = OwnQuestion.all.map(own => Text(own.words))
  print(prompt)
  loop {
    question = wording.as_question(@reply(book, can_turn))
    if not is_own_words(question) {
      print(needs_words)
    } else if find_question(reserved, question) is not none {
      print("I need those words for myself. Put it another way.")
    } else {
      return question
    }
  }
}

// Anything else, such as a stray yes or no, is turned away, so that it doesn't end up in the book.
fn is_own_words(text: Str) -> Bool {
  key = wording.key(text)
  not key.is_empty()
    and Command.from_name(key) is none
    and revision_in(key) is none
    and wording.answer_in(text) is none
}
