// What the claims mean when they say that a case is kept. The forms differ only in what may become
// of its answers, and in which cases they speak of.
part of book

// Whether `case`, in the book as it was, is now `kept`, with the same number, story and proverb.
spec fn is_kept(was: Book, case: Case, now: Book, kept: Case) -> Bool {
  kept.number == case.number
    and kept.dilemma.story == case.dilemma.story
    and now.rules[kept.rule].proverb == was.rules[case.rule].proverb
}

// Whether the case is kept, and no answer of its has been added, turned or moved.
spec fn is_untouched(was: Book, case: Case, now: Book, kept: Case) -> Bool {
  is_kept(was, case, now, kept) and identical(kept.dilemma, case.dilemma)
}

// Whether the case is kept with all the answers that it had. It may have gained more.
spec fn is_kept_with_answers(was: Book, case: Case, now: Book, kept: Case) -> Bool {
  is_kept(was, case, now, kept) and keeps_answers(case.dilemma.answers, kept.dilemma.answers)
}

// Whether every case is kept in its place, with its answers. There may be new cases.
pub spec fn keeps_cases(was: Book, now: Book) -> Bool {
  was.cases.size <= now.cases.size
    and every at, case in was.cases { is_kept_with_answers(was, case, now, now.cases[at]) }
}

// The same of every case but this one, and there are no new cases.
pub spec fn keeps_cases_but_one(was: Book, now: Book, rethought: Size) -> Bool {
  now.cases.size == was.cases.size and every at, case in was.cases {
    at == rethought or is_kept_with_answers(was, case, now, now.cases[at])
  }
}

// The same as `keeps_cases`, except that an answer may be turned if no advice rests on it.
spec fn keeps_cases_but_for_spare_answers(was: Book, now: Book) -> Bool {
  was.cases.size <= now.cases.size and every at, case in was.cases {
    kept = now.cases[at]
    is_kept(was, case, now, kept) and every question, answer in case.dilemma.answers {
      kept.dilemma.answers.get(question) is some(given)
        and (given == answer or is_spare(was.rules, case, question))
    }
  }
}

pub spec fn keeps_answers(was: Answers, now: Answers) -> Bool {
  every question, answer in was { now.get(question) == answer }
}

spec fn keeps_other_answers(was: Answers, now: Answers, question: Str) -> Bool {
  every asked, answer in was { asked == question or now.get(asked) == answer }
}

// Whether the case's other answers are enough to lead to its advice.
pub spec fn is_spare(rules: [Rule], case: Case, question: Str) -> Bool {
  opaque
  every answers: Answers {
    if keeps_other_answers(case.dilemma.answers, answers, question) {
      leads_to(rules, answers, case.rule)
    }
  }
}
