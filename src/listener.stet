// Reads the user's replies, and obeys the commands that work at every prompt.
import io
import ./book { Book, find_question, same_question, strictly_same }
import ./pages { print }
import ./wording

const go_on = "Go on, I am listening."
const needs_words = "I need more than a yes or a no here. Tell me in your own words."

// The user has left this dilemma, or the program. The end of the input counts as `quit`.
pub type Leaving = skip | quit

// The user wants their last answer turned the other way. Only a prompt that's given `can_turn`
// fails with this, and any other goes on listening.
pub type Oops {}

// The commands that work at every prompt.
type Command = book | oops | skip | help | quit

// What the user wants, between dilemmas. A case is given by its place in the book.
pub type Request = dilemma(story: Text) | about_case(command: CaseCommand, at: Size)

// The commands that take a case's number.
pub type CaseCommand = rethink | forget | reword

// The yes-or-no questions that Anansi asks for himself. Every other one is about a case.
pub table Confirmation | words: Str {
  fits                 | "Does that fit?"
  keep                 | "Shall I put it in the pot?"
  forget               | "Shall I forget it?"
  reword               | "Shall I reword it?"
}

// What kind of line some text is. Only `words` may go in the book, so that a stray yes or no
// doesn't. A case's number is none if it's missing, or too large to be one.
type Kind =
  | blank
  | command(Command)
  | case_command(command: CaseCommand, number: Int?)
  | answer(Bool)
  | words

// A line as it was typed, and its text, which is tidied and has lost any invisible marks.
data Line { typed: Text, text: Text, kind: Kind }

fn kind_of(text: Str) -> Kind {
  key = wording.key(text)
  if Command.from_name(key) is some(command) { return :command(command) }

  (word, rest) = key.cut(' ')
  digits = rest else ""
  if CaseCommand.from_name(word) is some(command) and digits.bytes.all(c => c.is_digit()) {
    return :case_command(command, digits.parse_digits(10))
  }

  // Aane and daabi are yes and no in Twi.
  match key {
    "" => :blank
    "y" | "yes" | "aane" => :answer(true)
    "n" | "no" | "daabi" => :answer(false)
    else => :words
  }
}

expect kind_of(each("Y", "yes.", "Aane")) == :answer(true)
expect kind_of(each("n", "NO!", "daabi")) == :answer(false)
expect kind_of(each("", "?")) == :blank
expect kind_of(each("maybe", "yes and no", "forget case 3")) == :words
expect kind_of("Quit.") == :command(:quit)
expect kind_of("Forget  011!") == :case_command(:forget, 11)

// The dilemma that a line tells, if any. An earlier version may have kept one with marks that new
// text loses, or in words that would now be turned away, such as «no». That's told as it was typed.
fn Line.story(self, book: Book) -> Text? {
  is_plain = @kind is :words and @typed == @text
  if not is_plain and book.recall_exactly(@typed) is not none { return @typed }
  if @kind is :words { @text } else { none }
}

pub type Listener { input: io.Reader }

pub fn Listener.new() -> Listener { Listener { input: io.stdin() } }

pub fn print_help() {
  print("At any time, you may type:")
  Console.print("  book   to read the book of proverbs")
  Console.print("  oops   to turn your last yes or no the other way")
  Console.print("  skip   to drop the dilemma that we're on")
  Console.print("  help   to see this list")
  Console.print("  quit   to go")
  print("Between dilemmas, with a case's number from the book:")
  Console.print("  rethink 12   to put its answers or its advice right")
  Console.print("  forget 12    to take it out of the book")
  Console.print("  reword 12    to mend the words of one of its questions")
}

// Returns the next line that is text, and isn't a command that works at every prompt.
fn Listener.next_line(edit self, book: Book, can_turn: Bool) -> Line {
  claim if fails Oops(_) { can_turn }

  loop {
    // `read_line` would drop a byte-order mark, which an old dilemma may begin with.
    line = @input.read_until('\n') else fail Leaving.quit
    text = wording.tidy(line) else {
      print("That line has something in it that isn't text. Please type it again.")
      continue
    }

    kind = kind_of(text)
    :command(command) = kind else return Line { typed: line.utf8_lossy(), text, kind }
    match command {
      :quit => fail Leaving.quit
      :skip => fail Leaving.skip
      :oops if can_turn => fail Oops {}
      :oops => print("There is no answer that I can turn just now.")
      :book => {
        pages.print_book(book)
        print("")
      }
      :help => print_help()
    }

    print(go_on)
  }
}

pub fn Listener.request(edit self, book: Book, prompt: Str) -> Request {
  claim if succeeds and result is :about_case(_, at) { at < book.cases.size }
  claim never (fails Oops(_))

  // A dilemma that's told just as it was kept isn't taken for another.
  claim if succeeds and result is :dilemma(story) {
    last Listener.next_line returned line and every case in book.cases {
      if strictly_same(case.dilemma.story, line.typed) { strictly_same(case.dilemma.story, story) }
    }
  }

  print(prompt)
  loop {
    line = @next_line(book, can_turn: false)
    if line.kind is :case_command(command, number) {
      if number is some(given) and book.find(given) is some(at) { return :about_case(command, at) }
      print("I need the number of a case that is in the book.")
      print(go_on)
    } else if line.story(book) is some(story) {
      return :dilemma(story)
    } else {
      print(if line.kind is :blank { go_on } else { needs_words })
    }
  }
}

// Returns the next line that has something in it and isn't a command.
fn Listener.reply(edit self, book: Book, can_turn: Bool) -> Line {
  claim if fails Oops(_) { can_turn }

  loop {
    line = @next_line(book, can_turn)
    if line.kind is :case_command(_, _) {
      print("Finish what we are on first, or say skip.")
    } else if line.kind is not :blank {
      return line
    }

    print(go_on)
  }
}

// Asks a yes-or-no question, and returns the answer.
pub fn Listener.ask(edit self, book: Book, question: Str, can_turn: Bool) -> Bool {
  pages.print_unwrapped("{question} (yes/no)")
  loop {
    if @reply(book, can_turn).kind is :answer(answer) { return answer }
    print("Please say yes or no, whichever is nearer the truth.")
  }
}

pub fn Listener.confirm(edit self, book: Book, asked: Confirmation, can_turn: Bool) -> Bool {
  @ask(book, asked.words, can_turn)
}

// Returns the place of an item in a list that's numbered from 1, or none if the user says "none".
pub fn Listener.choice(edit self, book: Book, prompt: Str, count: Size) -> Size? {
  claim if succeeds and result is some(at) { at < count }
  claim never (fails Oops(_))

  loop {
    print(prompt)
    key = wording.key(@reply(book, can_turn: false).text)
    if key == "none" { return none }
    if key.parse_digits(10) is some(number) and 1 <= number <= count { return number - 1 }
    print("That is not on the list.")
  }
}

pub fn Listener.words(edit self, book: Book, prompt: Str) -> Text {
  claim never (fails Oops(_))

  print(prompt)
  loop {
    line = @reply(book, can_turn: false)
    if line.kind is :words { return line.text }
    print(needs_words)
  }
}

pub fn Listener.question(edit self, book: Book, prompt: Str, can_turn: Bool) -> Text {
  // It can't be taken for one that he asks for himself.
  claim if succeeds {
    every his: Confirmation { not same_question(his.words, result) }
  }

  reserved = Confirmation.all.map(his => Text(his.words))
  print(prompt)
  loop {
    question = wording.as_question(@reply(book, can_turn).text)
    if kind_of(question) is not :words {
      print(needs_words)
    } else if find_question(reserved, question) is not none {
      print("I need those words for myself. Put it another way.")
    } else {
      return question
    }
  }
}
