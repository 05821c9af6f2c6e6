// Puts a question about a case, and records the answer.
part of visit

// Whether the dilemma has no answer to the question, in any style. The exception is a question that
// an earlier version kept in two styles, whose rules may need an answer to each.
spec fn is_unasked(book: Book, dilemma: Dilemma, question: Str) -> Bool {
  every asked, _ in dilemma.answers {
    if same_question(asked, question) {
      is_known_question(book.cases, asked)
        and is_known_question(book.cases, question)
        and not strictly_same(asked, question)
    }
  }
}

// Whether the user's last answer about any case was to this question, about this dilemma.
spec fn is_last_answer(dilemma: Dilemma, question: Str) -> Bool {
  last Dilemma.record(answered, asked, _) returned _
    and answered.story == dilemma.story
    and asked == question
}

// Every question about a dilemma, new or approved, is asked here.
fn Visit.ask_about(edit self, dilemma: Dilemma, question: Str, can_turn: Bool) -> Bool {
  proved require is_unasked(@book, dilemma, question)

  @listener.ask(@book, question, can_turn)
}

fn Visit.ask_about_own(edit self, edit dilemma: Dilemma, question: Str, can_turn: Bool) {
  proved require is_unasked(@book, dilemma, question)

  // The question is asked once, and the answer is recorded as it was given.
  claim Listener.ask.calls.size <= 1
  claim if succeeds {
    any Listener.ask(_, _, asked) returned answer {
      asked == question and dilemma.answers.get(question) == answer
    }
  }

  claim every other: Text {
    other == question or dilemma.answers.get(other) == (old dilemma).answers.get(other)
  }

  claim if succeeds {
    dilemma.answers.has(question) and is_last_answer(dilemma, question)
  }

  claim if fails {
    identical(dilemma, old dilemma) and Dilemma.record never called
  }

  answer = @ask_about(dilemma, question, can_turn)
  dilemma.record(question, answer)
}

fn Visit.ask_about_approved(
  edit self,
  case: Size,
  question: Str,
  is_in_mind: Bool,
  can_turn: Bool,
) {
  proved require case < @book.cases.size and not @book.cases[case].dilemma.answers.has(question)
  proved require fits_wording(@book.cases, question)
  claim if succeeds {
    is_saved(@book) and is_spare(@book.rules, @book.cases[case], question)
  }

  claim changes_one_answer(old @book, @book, case, question)
  claim if succeeds { is_last_answer(@book.cases[case].dilemma, question) }
  claim if fails Oops(_) { identical(@book, old @book) and Dilemma.record never called }
  claim if succeeds {
    every other: Text {
      is_known_question(@book.cases, other)
        == (other == question or is_known_question(old @book.cases, other))
    }
  }

  // The question is asked once, and the answer is recorded as it was given.
  claim Listener.ask.calls.size <= 1
  claim if succeeds {
    any Listener.ask(_, _, asked) returned answer {
      asked == question and @book.cases[case].dilemma.answers.get(question) == answer
    }
  }

  dilemma = copy @book.cases[case].dilemma
  if is_in_mind {
    print("Now, the case that I had in mind:")
  } else {
    print("You approved my old saying for this case too, so I must be sure of it:")
  }

  print(dilemma.story, inset)
  answer = @ask_about(dilemma, question, can_turn)
  @book.add_answer(case, question, answer)

  // Even if the lesson is refused or dropped, a later visit mustn't ask this again.
  @shelf.save(@book)
}
