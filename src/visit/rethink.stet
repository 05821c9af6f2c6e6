// The conversation in which the family puts a case's answers or its advice right.
part of visit

fn Visit.rethink(edit self, at: Size) {
  proved require at < @book.cases.size
  claim never (fails Oops(_))
  claim keeps_cases_but_one(old @book, @book, at)

  // If the user leaves, the case is just as it was. If not, it's saved.
  claim if fails Leaving(_) {
    only_adds_answers(old @book, @book, (old @book).cases[at].number)
  }

  claim if succeeds { is_saved(@book) }

  // Whatever is saved before the last yes has the case as it was, so a kill leaves it that way too.
  claim before Shelf.save(_, saved) {
    only_adds_answers(old @book, saved, (old @book).cases[at].number)
      or Book.reapprove returned _
      or Book.reteach returned _
      or Book.replace_proverb returned _
  }

  // It starts from the user's corrections, and changes only to what they have said yes to.
  claim before Visit.consult(_, _, start) {
    last Visit.hear_corrections(_, place) returned corrected
      and place == at
      and identical(start, corrected)
  }

  claim before Book.reapprove(_, place, dilemma, rule) {
    last Visit.consult returned verdict
      and verdict.fits
      and place == at
      and identical(dilemma, verdict.case.dilemma)
      and rule == verdict.case.rule
  }

  claim before Visit.hear_lesson(_, case) {
    last Visit.consult returned verdict and not verdict.fits and identical(case, verdict.case)
  }

  claim before Book.reteach(_, place, lesson) {
    last Visit.hear_lesson returned heard and place == at and identical(lesson, heard)
  }

  claim before Book.replace_proverb(_, place, dilemma, proverb) {
    place == at
      and (last Visit.consult returned verdict
        and not verdict.fits
        and identical(dilemma, verdict.case.dilemma))
      and (last Visit.hear_replacement returned heard and proverb == heard)
  }

  @show_case(at)
  corrected = @hear_corrections(at)
  Verdict { case, fits } = @consult(@book.cases[at].number, corrected)
  proof more_answers_change_nothing(@book.rules, corrected.answers, case.dilemma.answers)
  if fits {
    @book.reapprove(at, case.dilemma, case.rule)
  } else if @book.in_mind_without(case.rule, case.number) is not none {
    lesson = @hear_lesson(case)
    @book.reteach(at, lesson)
  } else {
    // The offered saying has a case in mind, and that can only be this one.
    prove @book.rules[case.rule].in_mind == at
    proverb = @hear_replacement()
    @book.replace_proverb(at, case.dilemma, proverb)
  }

  @shelf.save(@book)
  if fits { print(kept_with_advice) } else { @give_thanks() }
}

// Returns a copy of the case's dilemma, with the answers turned that the user says are wrong.
fn Visit.hear_corrections(edit self, at: Size) -> Dilemma {
  proved require at < @book.cases.size
  claim never (fails Oops(_))
  claim if succeeds {
    result.story == @book.cases[at].dilemma.story and follows_wording(@book, result)
  }

  claim if succeeds {
    may_leave(@book, at) or leads_to(@book.rules, result.answers, @book.cases[at].rule)
  }

  // Only the answer whose number was just given is turned.
  claim before Dilemma.turn(_, question) {
    last Book.questions_for returned listed
      and last Listener.choice returned some(place)
      and listed.get(place) == question
  }

  case = copy @book.cases[at]
  must_stay = @book.parting_for(at) is :refused
  questions = @book.questions_for(at)
  print_answers(questions, case.dilemma)

  prompt = "Which answer is wrong? Give its number, or say none."
  var dilemma = case.dilemma
  while @listener.choice(@book, prompt, questions.size) is some(place) {
    var turned = copy dilemma
    _ = turned.turn(questions[place])
    if must_stay and next_step(@book.rules, turned.answers) != :advise(case.rule) {
      print(cannot_do_without)
    } else {
      dilemma = turned
      print("Then it is so:")
      print_listed(place, questions[place], dilemma)
    }
  }

  dilemma
}

// Returns a proverb that the user wants in place of one that no other case has. It may be the same
// saying, with another meaning.
fn Visit.hear_replacement(edit self) -> Proverb {
  claim never (fails Oops(_))
  claim if succeeds { last Visit.hear_proverb returned heard and heard == result }
  claim if succeeds { last Listener.ask returned true }

  loop {
    proverb = @hear_proverb(other_than: none)
    print("Here is what I have heard:")
    print_proverb(proverb)
    print("No other case has the old saying, so this one will take its place.")
    if @listener.confirm(@book, :keep, can_turn: false) { return proverb }
  }
}
