// The conversations in which the family takes an approval back, or rewords a question.
part of visit

const stays_as_it_was = "Then it stays as it was."

const cannot_do_without = "That is my only case for a saying that I cannot do without. "
  + "Approve another case for that saying first."

fn Visit.show_case(self, at: Size) {
  proved require at < @book.cases.size

  case = @book.cases[at]
  print("Here is case {case.number}, and my advice for it:")
  print(case.dilemma.story, inset)
  print_proverb(@book.rules[case.rule].proverb)
  if @book.parting_for(at) is :saying_goes {
    print("It is my only case for that saying. If it leaves, the saying goes too.")
  }
}

fn Visit.forget(edit self, at: Size) {
  proved require at < @book.cases.size
  claim never (fails Oops(_))

  // Only a yes changes the book. Then it loses that one case, and is saved.
  claim before Book.forget(_, _) { last Listener.ask returned true }
  claim if Listener.ask returned true {
    loses_only(old @book, @book, at)
  } else {
    identical(@book, old @book)
  }

  claim fails or identical(@book, old @book) or is_saved(@book)

  // None of its questions stays behind unannounced.
  claim fails or identical(@book, old @book) or every question: Text {
    if (old @book).cases[at].dilemma.answers.has(question) and is_hidden(@book, question) {
      print(text: question) called
    }
  }

  @show_case(at)
  if @book.parting_for(at) is :refused { return print(cannot_do_without) }
  if not @listener.confirm(@book, :forget, can_turn: false) { return print(stays_as_it_was) }

  questions = @book.cases[at].dilemma.answers.keys()
  @book.forget(at)
  @shelf.save(@book)
  cases = @book.cases.size.with_noun("case", "cases")
  print("It is forgotten. The book now has {@saying_count()} and {cases}.")
  @name_hidden(questions)
}

// Other cases must keep their answers, so the family is told of any that it can no longer see.
fn Visit.name_hidden(self, questions: [Text]) {
  claim every question in questions {
    if is_hidden(@book, question) { print(text: question) called }
  }

  for question in questions {
    at = @book.first_case_with_hidden(question) else continue
    number = @book.cases[at].number
    print("Case {number} still has an answer to this question, which the pages do not show:")
    print(question, inset)
    print("To change its words, say reword {number}.")
  }
}

fn Visit.rethink(edit self, at: Size) {
  proved require at < @book.cases.size
  claim never (fails Oops(_))
  claim keeps_cases_but_one(old @book, @book, at)

  // If the user leaves, the case is just as it was. If not, it's saved.
  claim if fails Leaving(_) {
    only_adds_answers(old @book, @book, (old @book).cases[at].number)
  }

  claim if succeeds { is_saved(@book) }

  // Whatever is saved before the last yes has the case as it was, so a kill leaves it that way too.
  claim before Shelf.save(_, saved) {
    only_adds_answers(old @book, saved, (old @book).cases[at].number)
      or Book.reapprove returned _
      or Book.reteach returned _
      or Book.replace_proverb returned _
  }

  // It starts from the user's corrections, and changes only to what they have said yes to.
  claim before Visit.consult(_, _, start) {
    last Visit.hear_corrections(_, place) returned corrected
      and place == at
      and identical(start, corrected)
  }

  claim before Book.reapprove(_, place, dilemma, rule) {
    last Visit.consult returned verdict
      and verdict.fits
      and place == at
      and identical(dilemma, verdict.case.dilemma)
      and rule == verdict.case.rule
  }

  claim before Visit.hear_lesson(_, case) {
    last Visit.consult returned verdict and not verdict.fits and identical(case, verdict.case)
  }

  claim before Book.reteach(_, place, lesson) {
    last Visit.hear_lesson returned heard and place == at and identical(lesson, heard)
  }

  claim before Book.replace_proverb(_, place, dilemma, proverb) {
    place == at
      and (last Visit.consult returned verdict
        and not verdict.fits
        and identical(dilemma, verdict.case.dilemma))
      and (last Visit.hear_replacement returned heard and proverb == heard)
  }

  @show_case(at)
  corrected = @hear_corrections(at)
  Verdict { case, fits } = @consult(@book.cases[at].number, corrected)
  proof more_answers_change_nothing(@book.rules, corrected.answers, case.dilemma.answers)
  if fits {
    @book.reapprove(at, case.dilemma, case.rule)
  } else if @book.in_mind_without(case.rule, case.number) is not none {
    lesson = @hear_lesson(case)
    @book.reteach(at, lesson)
  } else {
    // The offered saying has a case in mind, and that can only be this one.
    prove @book.rules[case.rule].in_mind == at
    proverb = @hear_replacement()
    @book.replace_proverb(at, case.dilemma, proverb)
  }

  @shelf.save(@book)
  if fits { print(kept_with_advice) } else { @give_thanks() }
}

// Returns a copy of the case's dilemma, with the answers turned that the user says are wrong.
fn Visit.hear_corrections(edit self, at: Size) -> Dilemma {
  proved require at < @book.cases.size
  claim never (fails Oops(_))
  claim if succeeds {
    result.story == @book.cases[at].dilemma.story and follows_wording(@book, result)
  }

  claim if succeeds {
    may_leave(@book, at) or leads_to(@book.rules, result.answers, @book.cases[at].rule)
  }

  // Only the answer whose number was just given is turned.
  claim before Dilemma.turn(_, question) {
    last Book.questions_for returned listed
      and last Listener.choice returned some(place)
      and listed.get(place) == question
  }

  case = copy @book.cases[at]
  must_stay = @book.parting_for(at) is :refused
  questions = @book.questions_for(at)
  print_answers(questions, case.dilemma)

  prompt = "Which answer is wrong? Give its number, or say none."
  var dilemma = case.dilemma
  while @listener.choice(@book, prompt, questions.size) is some(place) {
    var turned = copy dilemma
    _ = turned.turn(questions[place])
    if must_stay and next_step(@book.rules, turned.answers) != :advise(case.rule) {
      print(cannot_do_without)
    } else {
      dilemma = turned
      print("Then it is so:")
      print_listed(place, questions[place], dilemma)
    }
  }

  dilemma
}

fn print_answers(questions: [Text], dilemma: Dilemma) {
  print("These are its answers:")
  for place, question in questions { print_listed(place, question, dilemma) }
}

fn print_listed(place: Size, question: Str, dilemma: Dilemma) {
  answer = dilemma.answers.get(question) else panic("only answered questions are listed")
  print("{place + 1}. {question} {answer_word(answer)}.", inset)
}

// Returns a proverb that the user wants in place of one that no other case has. It may be the same
// saying, with another meaning.
fn Visit.hear_replacement(edit self) -> Proverb {
  claim never (fails Oops(_))
  claim if succeeds { last Visit.hear_proverb returned heard and heard == result }
  claim if succeeds { last Listener.ask returned true }

  loop {
    proverb = @hear_proverb(other_than: none)
    print("Here is what I have heard:")
    print_proverb(proverb)
    print("No other case has the old saying, so this one will take its place.")
    if @listener.confirm(@book, :keep, can_turn: false) { return proverb }
  }
}

// Rewords whichever of the case's questions the user chooses.
fn Visit.reword(edit self, at: Size) {
  proved require at < @book.cases.size
  claim never (fails Oops(_))

  // The question is the one whose number was given, and its wording is the one that had the yes.
  claim before Book.reword(_, was, now) {
    (last Book.questions_for(_, place) returned listed
        and place == at
        and last Listener.choice returned some(chosen)
        and listed.get(chosen) == was)
      and (last Visit.hear_wording(_, asked) returned heard and asked == was and heard == now)
  }

  // Only that yes changes the book. Then it changes everywhere, and is saved.
  claim if last Visit.hear_wording(_, was) returned now {
    rewords_only(old @book, @book, was, now)
  } else {
    identical(@book, old @book)
  }

  claim fails or identical(@book, old @book) or is_saved(@book)

  // Nothing is saved partway, so a kill leaves one wording or the other.
  claim before Shelf.save(_, saved) {
    last Book.reword(_, was, now) returned _ and rewords_only(old @book, saved, was, now)
  }

  case = @book.cases[at]
  print("Here is case {case.number}:")
  print(case.dilemma.story, inset)
  questions = @book.questions_for(at)
  print_answers(questions, case.dilemma)

  prompt = "Which question shall I reword? Give its number, or say none."
  place = @listener.choice(@book, prompt, questions.size) else return print(stays_as_it_was)
  was = questions[place]
  now = @hear_wording(was)
  @book.reword(was, now)
  @shelf.save(@book)
  print("It is reworded, wherever it stands in the book.")
}

// Returns a wording that the user wants in place of `was`.
fn Visit.hear_wording(edit self, was: Str) -> Text {
  claim never (fails Oops(_))
  claim if succeeds { may_reword(@book.cases, was, result) }
  claim if succeeds { last Listener.question returned heard and heard == result }
  claim if succeeds { last Listener.ask returned true }

  loop {
    now = @listener.question(@book, "How should it read?", can_turn: false)
    if @book.clash_with(was, now) is some(other) {
      print("Ah, but I have another question in those words:")
      print(other, inset)
      print("I could not tell the two apart. Look for other words, or say skip.")
      continue
    }

    print("Here is what I have heard:")
    print("")
    print("Was: {was}", inset)
    print("Now: {now}", inset)
    print("")
    print("Every answer to it stays, so it must mean the same.")
    if @listener.confirm(@book, :reword, can_turn: false) { return now }
  }
}
