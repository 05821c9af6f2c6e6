// The conversation in which the family takes a case out of the book.
part of visit

fn Visit.forget(edit self, at: Size) {
  proved require at < @book.cases.size
  claim never (fails Oops(_))

  // Only a yes changes the book. Then it loses that one case, and is saved.
  claim before Book.forget(_, _) { last Listener.ask returned true }
  claim if Listener.ask returned true {
    loses_only(old @book, @book, at)
  } else {
    identical(@book, old @book)
  }

  claim fails or identical(@book, old @book) or is_saved(@book)

  // None of its questions stays behind unannounced.
  claim fails or identical(@book, old @book) or every question: Text {
    if (old @book).cases[at].dilemma.answers.has(question) and is_hidden(@book, question) {
      print(text: question) called
    }
  }

  @show_case(at)
  if @book.parting_for(at) is :refused { return print(cannot_do_without) }
  if not @listener.confirm(@book, :forget, can_turn: false) { return print(stays_as_it_was) }

  questions = @book.cases[at].dilemma.answers.keys()
  @book.forget(at)
  @shelf.save(@book)
  cases = @book.cases.size.with_noun("case", "cases")
  print("It is forgotten. The book now has {@saying_count()} and {cases}.")
  @name_hidden(questions)
}

// Other cases must keep their answers, so the family is told of any that it can no longer see.
fn Visit.name_hidden(self, questions: [Text]) {
  claim every question in questions {
    if is_hidden(@book, question) { print(text: question) called }
  }

  for question in questions {
    at = @book.first_case_with_hidden(question) else continue
    number = @book.cases[at].number
    print("Case {number} still has an answer to this question, which the pages do not show:")
    print(question, inset)
    print("To change its words, say reword {number}.")
  }
}
