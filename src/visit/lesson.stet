// Learns a better proverb, and the one difference that calls for it.
part of visit

// Which case an answer in a lesson was about.
type Subject = own | approved(case: Size)

// Whether the lesson's dilemma follows the book's wording, except that its question may be new.
spec fn lesson_follows_wording(book: Book, lesson: Lesson) -> Bool {
  fits_wording(book.cases, lesson.question) and every question, _ in lesson.dilemma.answers {
    question == lesson.question or is_known_question(book.cases, question)
  }
}

// Whether the answer was given after the lesson and the book were as `first` and `was`, so that no
// advice rests on it.
spec fn is_fresh(subject: Subject, first: Lesson, was: Book, lesson: Lesson, book: Book) -> Bool {
  match subject {
    :own =>
      lesson.dilemma.answers.has(lesson.question) and not first.dilemma.answers.has(lesson.question)
    :approved(case) => case < was.cases.size
      and case < book.cases.size
      and was.cases[case].number != first.number
      and book.cases[case].dilemma.answers.has(lesson.question)
      and not was.cases[case].dilemma.answers.has(lesson.question)
      and is_spare(book.rules, book.cases[case], lesson.question)
  }
}

// Learns a better proverb for a case whose advice the user has turned down.
fn Visit.learn_from(edit self, case: Case) {
  proved require leads_to(@book.rules, case.dilemma.answers, case.rule)
  proved require case.number == @book.next_number
    and is_new_story(@book.cases, case.dilemma.story)
    and follows_wording(@book, case.dilemma)

  claim never (fails Oops(_))

  // It's only learned as it was heard.
  claim before Book.teach(_, lesson) {
    last Visit.hear_lesson(_, about) returned heard
      and identical(about, case)
      and identical(heard, lesson)
  }

  claim if succeeds {
    is_saved(@book)
      and last Book.teach(_, lesson) returned _
      and @book.cases.last()?.dilemma == lesson.dilemma
  }

  proof every_rule_has_a_case(@book, case.rule)
  lesson = @hear_lesson(case)
  @book.teach(lesson)
  @shelf.save(@book)
  @give_thanks()
}

// Returns a lesson that the user wants kept, for a case whose advice they have turned down.
fn Visit.hear_lesson(edit self, case: Case) -> Lesson {
  proved require leads_to(@book.rules, case.dilemma.answers, case.rule)
  proved require has_other_case(@book.cases, case.rule, case.number)
  proved require follows_wording(@book, case.dilemma)
  claim never (fails Oops(_))

  // Until it's learned, nothing that's said about the case itself goes in the book.
  claim only_adds_answers(old @book, @book, case.number)
  claim before Shelf.save(_, saved) { only_adds_answers(old @book, saved, case.number) }

  // The lesson is about this case, with the proverb and the answers that the user gave.
  claim if succeeds {
    result.parent == case.rule
      and result.number == case.number
      and result.dilemma.story == case.dilemma.story
      and keeps_answers(case.dilemma.answers, result.dilemma.answers)
      and last Visit.hear_proverb returned proverb
      and result.proverb == proverb
  }

  claim if succeeds {
    is_real_difference(@book.cases, result)
      and follows_wording(@book, result.dilemma)
      and leads_to(@book.rules, result.dilemma.answers, result.parent)
  }

  // It's as it was read back, and has the user's yes.
  claim if succeeds {
    last Visit.read_back(_, heard, _) returned true and identical(heard, result)
  }

  offered = copy @book.rules[case.rule].proverb
  in_mind = @book.in_mind_without(case.rule, case.number) else panic("the rule has another case")
  var dilemma = case.dilemma
  loop {
    invariant keeps_cases(old @book, @book) and only_adds_answers(old @book, @book, case.number)

    proverb = @hear_proverb(other_than: offered)
    print("When I gave my advice, this is the case that I had in mind:")
    print(@book.cases[in_mind].dilemma.story, inset)
    print("How is yours different?")

    question = @hear_difference(can_turn: false)
    var lesson = Lesson { number: case.number, dilemma, parent: case.rule, question, proverb }
    if @try_lesson(edit lesson) { return lesson }
    dilemma = lesson.dilemma
  }
}

fn Visit.hear_proverb(edit self, other_than: Proverb?) -> Proverb {
  var saying = @listener.words(@book, "Then teach me. What saying would be better?")
  while other_than is some(offered) and wording.key(saying) == wording.key(offered.saying) {
    saying = @listener.words(@book, "That is the very one that I offered. What other saying fits?")
  }

  explanation = @listener.words(@book, "And what does it mean, in a few words?")
  Proverb { saying: wording.unquoted(saying), explanation }
}

// Returns the question in the book's wording.
fn Visit.hear_difference(edit self, can_turn: Bool) -> Text {
  claim if succeeds { fits_wording(@book.cases, result) }
  claim if fails Oops(_) { can_turn }

  prompt = "Give me a question that is yes for one and no for the other."
  typed = @listener.question(@book, prompt, can_turn)
  @book.wording_of(typed)
}

// Asks the lesson's question about its own case and the approved ones that it could disturb, and
// hears another if it's refused. Once one is good, returns whether the user wants the lesson kept.
fn Visit.try_lesson(edit self, edit lesson: Lesson) -> Bool {
  proved require leads_to(@book.rules, lesson.dilemma.answers, lesson.parent)
  proved require has_other_case(@book.cases, lesson.parent, lesson.number)
  proved require lesson_follows_wording(@book, lesson)
  claim only_adds_answers(old @book, @book, old lesson.number)
  claim before Shelf.save(_, saved) { only_adds_answers(old @book, saved, old lesson.number) }
  claim if succeeds { is_real_difference(@book.cases, lesson) }
  claim if succeeds { follows_wording(@book, lesson.dilemma) }
  claim if succeeds { leads_to(@book.rules, lesson.dilemma.answers, lesson.parent) }
  claim keeps_answers((old lesson).dilemma.answers, lesson.dilemma.answers)
  claim lesson.parent == old lesson.parent
    and lesson.number == old lesson.number
    and lesson.proverb == old lesson.proverb
    and lesson.dilemma.story == old lesson.dilemma.story

  claim if succeeds and result {
    last Visit.read_back(_, heard, _) returned true and identical(heard, lesson)
  }

  // Only the last answer is ever turned.
  claim before Dilemma.turn(turned, question) { is_last_answer(turned, question) }

  spec first_answers = lesson.dilemma.answers

  // Each pass of the loop waits for one reply, so after an `oops` it goes on from the new answer.
  var last_answered: Subject? = none
  loop {
    invariant lesson_follows_wording(@book, lesson)
    invariant keeps_cases(old @book, @book)
    invariant only_adds_answers(old @book, @book, lesson.number)
    invariant keeps_answers(first_answers, lesson.dilemma.answers)
    invariant if last_answered is some(subject) {
      is_fresh(subject, old lesson, old @book, lesson, @book)
    }

    invariant if last_answered is some(:own) { is_last_answer(lesson.dilemma, lesson.question) }
    invariant if last_answered is some(:approved(case)) {
      is_last_answer(@book.cases[case].dilemma, lesson.question)
    }

    can_turn = last_answered is not none
    {
      if not lesson.dilemma.answers.has(lesson.question) {
        print("First, your own case:")
        @ask_about_own(edit lesson.dilemma, lesson.question, can_turn)
        last_answered = :own
        continue
      }

      match @book.obstacle_to(lesson) {
        none => {
          // Another case has answered the lesson's question, so that's now in the book.
          prove is_known_question(@book.cases, lesson.question)
          proof more_answers_change_nothing(@book.rules, first_answers, lesson.dilemma.answers)
          return @read_back(lesson, can_turn)
        }
        some(:unanswered_for(case)) => {
          prove not (old @book).cases[case].dilemma.answers.has(lesson.question)
          prove (old @book).cases[case].number != old lesson.number
          @ask_about_approved(case, lesson.question, @is_in_mind(case, lesson), can_turn)
          prove is_fresh(:approved(case), old lesson, old @book, lesson, @book)
          last_answered = :approved(case)
        }
        some(:shared_with(case)) => {
          @explain_refusal(lesson, case)
          lesson.question = @hear_difference(can_turn)
          last_answered = none
        }
      }
    } catch Oops(_) {
      match last_answered else panic("there's an answer to turn") {
        :own => print_turned(lesson.dilemma.turn(lesson.question))
        :approved(case) => {
          // The answer was given in this lesson, so no advice rests on it.
          prove is_fresh(:approved(case), old lesson, old @book, lesson, @book)
          print_turned(turn_and_save(edit @book, edit @shelf, case, lesson.question))
          prove is_fresh(:approved(case), old lesson, old @book, lesson, @book)
        }
      }
    }
  }
}

// Returns what the answer is now. This isn't a method, since no method of a visit may change an
// answer that the book had when it was called.
fn turn_and_save(edit book: Book, edit shelf: Shelf, case: Size, question: Str) -> Bool {
  proved require case < book.cases.size and book.cases[case].dilemma.answers.has(question)
  proved require is_spare(book.rules, book.cases[case], question)
  claim if succeeds { is_saved(book) }
  claim book.cases[case].dilemma.answers.has(question)
    and is_spare(book.rules, book.cases[case], question)
  claim changes_one_answer(old book, book, case, question)
  claim every other: Text {
    is_known_question(book.cases, other) == is_known_question((old book).cases, other)
  }

  answer = book.turn_answer(case, question)
  shelf.save(book)
  answer
}

// Returns whether the user wants the lesson kept.
fn Visit.read_back(edit self, lesson: Lesson, can_turn: Bool) -> Bool {
  proved require is_real_difference(@book.cases, lesson)
  claim if succeeds { last Listener.ask returned answer and answer == result }

  answer = lesson.dilemma.answers.get(lesson.question) else panic("a difference has its answers")
  print("Here is what I have heard:")
  print_proverb(lesson.proverb)
  print(lesson.question, inset)
  (yours, mine) = (answer_word(answer), answer_word(not answer).lower_ascii())
  print("{yours} for your case, and {mine} for the one that I had in mind.", inset)
  print("")
  @listener.confirm(@book, :keep, can_turn)
}

fn Visit.is_in_mind(self, case: Size, lesson: Lesson) -> Bool {
  proved require lesson.parent < @book.rules.size

  @book.in_mind_without(lesson.parent, lesson.number) == case
}

fn Visit.explain_refusal(self, lesson: Lesson, case: Size) {
  proved require lesson.parent < @book.rules.size

  answer = lesson.dilemma.answers.get(lesson.question) else panic("both cases have an answer")
  word = answer_word(answer).lower_ascii()
  print("Ah, but the answer is {word} both for your case and for this one:")
  print(@book.cases[case].dilemma.story, inset)
  if @is_in_mind(case, lesson) {
    print("So that is no difference at all. Look for another, or say skip.")
  } else {
    print("You approved my advice for it, and I will not take that back.")
    print("Look for a narrower difference, or say skip.")
    print("If that advice was wrong, say skip, and then rethink {@book.cases[case].number}.")
  }
}
