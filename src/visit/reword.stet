// The conversation in which the family mends the words of a question.
part of visit

// Rewords whichever of the case's questions the user chooses.
fn Visit.reword(edit self, at: Size) {
  proved require at < @book.cases.size
  claim never (fails Oops(_))

  // The question is the one whose number was given, and its wording is the one that had the yes.
  claim before Book.reword(_, was, now) {
    (last Book.questions_for(_, place) returned listed
        and place == at
        and last Listener.choice returned some(chosen)
        and listed.get(chosen) == was)
      and (last Visit.hear_wording(_, asked) returned heard and asked == was and heard == now)
  }

  // Only that yes changes the book. Then it changes everywhere, and is saved.
  claim if last Visit.hear_wording(_, was) returned now {
    rewords_only(old @book, @book, was, now)
  } else {
    identical(@book, old @book)
  }

  claim fails or identical(@book, old @book) or is_saved(@book)

  // Nothing is saved partway, so a kill leaves one wording or the other.
  claim before Shelf.save(_, saved) {
    last Book.reword(_, was, now) returned _ and rewords_only(old @book, saved, was, now)
  }

  case = @book.cases[at]
  print("Here is case {case.number}:")
  print(case.dilemma.story, inset)
  questions = @book.questions_for(at)
  print_answers(questions, case.dilemma)

  prompt = "Which question shall I reword? Give its number, or say none."
  place = @listener.choice(@book, prompt, questions.size) else return print(stays_as_it_was)
  was = questions[place]
  now = @hear_wording(was)
  @book.reword(was, now)
  @shelf.save(@book)
  print("It is reworded, wherever it stands in the book.")
}

// Returns a wording that the user wants in place of `was`.
fn Visit.hear_wording(edit self, was: Str) -> Text {
  claim never (fails Oops(_))
  claim if succeeds { may_reword(@book.cases, was, result) }
  claim if succeeds { last Listener.question returned heard and heard == result }
  claim if succeeds { last Listener.ask returned true }

  loop {
    now = @listener.question(@book, "How should it read?", can_turn: false)
    if @book.clash_with(was, now) is some(other) {
      print("Ah, but I have another question in those words:")
      print(other, inset)
      print("I could not tell the two apart. Look for other words, or say skip.")
      continue
    }

    print("Here is what I have heard:")
    print("")
    print("Was: {was}", inset)
    print("Now: {now}", inset)
    print("")
    print("Every answer to it stays, so it must mean the same.")
    if @listener.confirm(@book, :reword, can_turn: false) { return now }
  }
}
