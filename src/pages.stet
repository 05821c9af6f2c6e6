// Lays out text for the terminal.
import printf
import unicode
import unicode/wrapping
import ./book { Book, Exception }

const page_width = 78

// Deep in the book, the margin stops growing, so that there's still room for words.
const deepest_margin = 10

// Prints the text within the page's width, with the margin in front of every line.
pub fn print(text: Str, margin: Str = "") {
  width = F64(page_width - margin.size)
  safe = printf.replace_control_chars(text)
  for row in wrapping.at_spaces(safe, width, word => F64(unicode.display_width(word))) {
    Console.print("{margin}{row}")
  }
}

// Prints the text on one line however long it is, so that it can be pasted back as one.
pub fn print_unwrapped(text: Str) { Console.print(printf.replace_control_chars(text)) }

pub fn answer_word(answer: Bool) -> Str {
  if answer { "Yes" } else { "No" }
}

// Prints each proverb with its approved cases, and its exceptions nested below it.
pub fn print_book(book: Book) {
  var exceptions = List.filled(book.rules.size, List<Size>())
  for at, rule in book.rules {
    if rule.exception is some(exception) { exceptions[exception.parent].push(at) }
  }

  var cases = List.filled(book.rules.size, List<Text>())
  for case in book.cases {
    cases[case.rule].push("Case {case.number}: {case.dilemma.story}")
  }

  sayings = book.rules.size.with_noun("saying", "sayings")
  print("THE BOOK OF PROVERBS: {sayings}, {book.cases.size.with_noun("case", "cases")}")

  var waiting: List<(Size, Size)> = [(0, 0)]
  while waiting.pop() is some((at, depth)) {
    rule = book.rules[at]
    margin = margin_at(depth)
    Console.print(margin_at(max(depth - 1, 0)).trim_end())
    if rule.exception is some(exception) { print(heading(exception, depth), margin_at(depth - 1)) }
    print("\"{rule.proverb.saying}\"", margin)
    print(rule.proverb.explanation, margin)
    for case in cases[at] { print(case, margin) }
    for _, inner in reverse exceptions[at] { waiting.push((inner, depth + 1)) }
  }
}

fn margin_at(depth: Size) -> Text { "|   ".repeat(min(depth, deepest_margin)) }

fn heading(exception: Exception, depth: Size) -> Text {
  level = if depth > deepest_margin { " (level {depth})" } else { "" }
  "Except{level}: {exception.question} {answer_word(exception.answer)}."
}
