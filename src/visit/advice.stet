// Hears a dilemma, offers a proverb for it, and keeps the case if that fits.
part of visit

// A dilemma with the advice that it got, and whether the user said that it fits.
data Verdict { case: Case, fits: Bool }

fn Visit.hear_dilemma(edit self, story: Str) {
  // The case that the user's answers made is approved only on a yes, and learned from only on a no.
  claim before Book.approve(_, case) {
    last Visit.consult returned verdict and identical(case, verdict.case) and verdict.fits
  }

  claim before Visit.learn_from(_, case) {
    last Visit.consult returned verdict and identical(case, verdict.case) and not verdict.fits
  }

  if @book.recall(story) is some(known) {
    print("I remember that one, and my advice stands:")
    print_proverb(@book.rules[@book.cases[known].rule].proverb)
    print("If this time is different, tell it to me in other words.")
    return print("If my advice was wrong, say rethink {@book.cases[known].number}.")
  }

  Verdict { case, fits } = @consult(@book.next_number, Dilemma { story })
  if fits {
    @approve(case)
    print(kept_with_advice)
  } else {
    @learn_from(case)
  }
}

// Asks about the dilemma until its answers lead to a rule, and offers that rule's advice. It starts
// with answers only if it's being rethought.
fn Visit.consult(edit self, number: Size, start: Dilemma) -> Verdict {
  proved require follows_wording(@book, start)
  claim if succeeds {
    result.case.number == number and keeps_answers(start.answers, result.case.dilemma.answers)
  }

  claim if succeeds {
    leads_to(@book.rules, result.case.dilemma.answers, result.case.rule)
  }

  claim if succeeds {
    result.case.dilemma.story == start.story and follows_wording(@book, result.case.dilemma)
  }

  claim if succeeds {
    last Visit.offer(_, offered, _) returned fits
      and identical(offered, result.case)
      and fits == result.fits
  }

  // No question is put again once it's answered.
  claim before Visit.ask_about(_, _, question, _) {
    every Visit.ask_about(_, _, earlier, _) returned _ { not strictly_same(earlier, question) }
  }

  // Only the last answer is ever turned.
  claim before Dilemma.turn(turned, question) { is_last_answer(turned, question) }

  // Each answer is recorded as it was given, and then turned once for each `oops`.
  claim if succeeds {
    every Visit.ask_about(_, _, question, _) returned answer {
      is_turned = Dilemma.turn(_, question).calls.size % 2 == 1
      result.case.dilemma.answers.get(question) == (answer != is_turned)
    }
  }

  claim if succeeds {
    every question, _ in result.case.dilemma.answers {
      start.answers.has(question) or Listener.ask(question: question) called
    }
  }

  var dilemma = start, last_answered: Text? = none
  loop {
    invariant follows_wording(@book, dilemma) and keeps_answers(start.answers, dilemma.answers)
    invariant if last_answered is some(question) {
      dilemma.answers.has(question)
        and not start.answers.has(question)
        and is_last_answer(dilemma, question)
    }

    invariant every Visit.ask_about(_, _, question, _) returned answer {
      is_turned = Dilemma.turn(_, question).calls.size % 2 == 1
      dilemma.answers.get(question) == (answer != is_turned)
    }

    invariant every question: Text {
      dilemma.answers.has(question) or Dilemma.turn(_, question).calls.size == 0
    }

    can_turn = last_answered is not none
    {
      match next_step(@book.rules, dilemma.answers) {
        :ask(question) => {
          @ask_about_own(edit dilemma, question, can_turn)
          last_answered = question
        }
        :advise(rule) => {
          case = Case { number, dilemma, rule }
          return Verdict { fits: @offer(case, can_turn), case }
        }
      }
    } catch Oops(_) {
      print_turned(dilemma.turn(last_answered else panic("there's an answer to turn")))
    }
  }
}

// Returns whether the user approves.
fn Visit.offer(edit self, case: Case, can_turn: Bool) -> Bool {
  // The proverb that's offered is the one that the user's answers lead to.
  proved require leads_to(@book.rules, case.dilemma.answers, case.rule)
  claim before print_proverb(proverb) { proverb == (old @book).rules[case.rule].proverb }
  claim if succeeds { last Listener.ask returned answer and answer == result }

  print("Then hear what the elders say:")
  print_proverb(@book.rules[case.rule].proverb)
  @listener.confirm(@book, :fits, can_turn)
}

fn Visit.approve(edit self, case: Case) {
  proved require leads_to(@book.rules, case.dilemma.answers, case.rule)
  proved require case.number == @book.next_number and is_new_story(@book.cases, case.dilemma.story)
  proved require follows_wording(@book, case.dilemma)
  claim if succeeds { is_saved(@book) and @book.cases.last() == case }

  @book.approve(case)
  @shelf.save(@book)
}
