// The conversations in which the family takes an approval back.
part of visit

const stays_as_it_was = "Then it stays as it was."

const cannot_do_without = "That is my only case for a saying that I cannot do without. "
  + "Approve another case for that saying first."

fn Visit.show_case(self, at: Size) {
  proved require at < @book.cases.size

  case = @book.cases[at]
  print("Here is case {case.number}, and my advice for it:")
  print(case.dilemma.story, inset)
  print_proverb(@book.rules[case.rule].proverb)
  if @book.parting_for(at) is :saying_goes {
    print("It is my only case for that saying. If it leaves, the saying goes too.")
  }
}

fn Visit.forget(edit self, at: Size) {
  proved require at < @book.cases.size
  claim never (fails Oops(_))

  // Only a yes changes the book. Then it loses that one case, and is saved.
  claim before Book.forget(_, _) { last Listener.yes_or_no returned true }
  claim if Listener.yes_or_no returned true {
    loses_only(old @book, @book, at)
  } else {
    identical(@book, old @book)
  }

  claim fails or identical(@book, old @book) or is_saved(@book)

  @show_case(at)
  if @book.parting_for(at) is :refused { return print(cannot_do_without) }
  if not @listener.yes_or_no(@book, "Shall I forget it?", can_turn: false) {
    return print(stays_as_it_was)
  }

  @book.forget(at)
  @shelf.save(@book)
  cases = @book.cases.size.with_noun("case", "cases")
  print("It is forgotten. The book now has {@saying_count()} and {cases}.")
}

fn Visit.rethink(edit self, at: Size) {
  proved require at < @book.cases.size

  @show_case(at)
  corrected = @hear_corrections(at)
  Verdict { case, fits } = @consult(@book.cases[at].number, corrected)
  if fits {
    @book.reapprove(at, case.dilemma, case.rule)
  } else if @book.in_mind_without(case.rule, case.number) is not none {
    lesson = @hear_lesson(case)
    @book.reteach(at, lesson)
  } else {
    proverb = @hear_replacement()
    @book.replace_proverb(at, case.dilemma, proverb)
  }

  @shelf.save(@book)
  if fits { print(kept_with_advice) } else { @give_thanks() }
}

// Returns a copy of the case's dilemma, with the answers turned that the user says are wrong.
fn Visit.hear_corrections(edit self, at: Size) -> Dilemma {
  proved require at < @book.cases.size
  claim never (fails Oops(_))
  claim if succeeds {
    result.story == @book.cases[at].dilemma.story and follows_wording(@book, result)
  }

  claim if succeeds {
    may_leave(@book, at) or leads_to(@book.rules, result.answers, @book.cases[at].rule)
  }

  case = copy @book.cases[at]
  must_stay = @book.parting_for(at) is :refused
  questions = @book.questions_for(at)
  print("These are its answers:")
  for place, question in questions { print_listed(place, question, case.dilemma) }

  prompt = "Which answer is wrong? Give its number, or say none."
  var dilemma = case.dilemma
  while @listener.choice(@book, prompt, questions.size) is some(place) {
    var turned = copy dilemma
    _ = turned.turn(questions[place])
    if must_stay and next_step(@book.rules, turned.answers) != :advise(case.rule) {
      print(cannot_do_without)
    } else {
      dilemma = turned
      print("Then it is so:")
      print_listed(place, questions[place], dilemma)
    }
  }

  dilemma
}

fn print_listed(place: Size, question: Str, dilemma: Dilemma) {
  answer = dilemma.answers.get(question) else panic("only answered questions are listed")
  print("{place + 1}. {question} {pages.yes_or_no(answer)}.", inset)
}

// Returns a proverb that the user wants in place of one that no other case has. It may be the same
// saying, with another meaning.
fn Visit.hear_replacement(edit self) -> Proverb {
  claim never (fails Oops(_))
  claim if succeeds { last Visit.hear_proverb returned heard and heard == result }
  claim if succeeds { last Listener.yes_or_no returned true }

  loop {
    proverb = @hear_proverb(other_than: none)
    print("Here is what I have heard:")
    print_proverb(proverb)
    print("No other case has the old saying, so this one will take its place.")
    if @listener.yes_or_no(@book, "Shall I put it in the pot?", can_turn: false) { return proverb }
  }
}
