// Mends the words of a question. This is the only change that can touch a question's wording.
part of book

// Whether question `was` can read as `now`, and still be told from the book's other questions. An
// earlier version may have kept it in a second style too, which doesn't stop a change of capitals.
pub spec fn may_reword(cases: [Case], was: Str, now: Str) -> Bool {
  strictly_same(was, now) or every other: Text {
    if is_known_question(cases, other) and same_question(other, now) { other == was }
  }
}

// Whether the answer to `was` is now the answer to `now`, and no other answer has changed.
spec fn moves_answer(before: Answers, after: Answers, was: Str, now: Str) -> Bool {
  after.get(now) == before.get(was) and (was == now or not after.has(was)) and every other: Text {
    other == was or other == now or after.get(other) == before.get(other)
  }
}

// Whether each answer is as old as it was, whichever wording it has.
spec fn keeps_order(before: Answers, after: Answers, was: Str, now: Str) -> Bool {
  after.size == before.size
    and every at, question in before.keys() { reads_as(question, after.keys()[at], was, now) }
}

spec fn reads_as(before: Str, after: Str, was: Str, now: Str) -> Bool {
  if before == was { after == now } else { after == before }
}

// Whether the rules are the same, but that each exception that asked `was` now asks `now`.
spec fn rewords_rules(before: [Rule], after: [Rule], was: Str, now: Str) -> Bool {
  after.size == before.size and every at, rule in before {
    kept = after[at]
    kept.proverb == rule.proverb and kept.in_mind == rule.in_mind and match rule.exception {
      some(exception) => kept.exception is some(mended)
        and mended.parent == exception.parent
        and mended.answer == exception.answer
        and reads_as(exception.question, mended.question, was, now)
      none => kept.exception is none
    }
  }
}

spec fn rewords_cases(before: [Case], after: [Case], was: Str, now: Str) -> Bool {
  after.size == before.size and every at, case in before {
    kept = after[at]
    kept.number == case.number
      and kept.rule == case.rule
      and kept.dilemma.story == case.dilemma.story
      and moves_answer(case.dilemma.answers, kept.dilemma.answers, was, now)
      and keeps_order(case.dilemma.answers, kept.dilemma.answers, was, now)
  }
}

// Whether the books are the same, but that `now` stands wherever `was` did.
pub spec fn rewords_only(before: Book, after: Book, was: Str, now: Str) -> Bool {
  after.next_number == before.next_number
    and rewords_rules(before.rules, after.rules, was, now)
    and rewords_cases(before.cases, after.cases, was, now)
}

// Finds another of the book's questions that `was` would be taken for, if it read as `now`.
pub fn Book.clash_with(self, was: Str, now: Str) -> Text? {
  claim (result is none) == may_reword(@cases, was, now)
  claim if result is some(other) {
    is_known_question(@cases, other) and same_question(other, now) and other != was
  }

  if wording.strict_key(was) == wording.strict_key(now) { return none }
  others = questions_in(@cases).keys().filter(other => other != was)
  find_question(others, now)
}

// Puts the new wording in the old one's place, in every exception and every case.
pub fn Book.reword(edit self, was: Str, now: Str) {
  proved require is_known_question(@cases, was) and may_reword(@cases, was, now)
  claim rewords_only(old self, self, was, now)

  // Nothing is left of the old wording.
  claim was == now or not is_known_question(@cases, was)
  claim was == now or every rule in @rules { rule.exception?.question != was }

  // No case loses an answer to another question, and no question gains a second style.
  claim every at, case in old @cases {
    every question, answer in case.dilemma.answers {
      question == was or @cases[at].dilemma.answers.get(question) == answer
    }
  }

  claim strictly_same(was, now) or is_only_wording(@cases, now)

  prove was == now or not is_known_question(@cases, now)
  for edit rule in @rules {
    if edit rule.exception is some(exception) and exception.question == was {
      exception.question = now
    }
  }

  for edit case in @cases { reword_answer(edit case.dilemma.answers, was, now) }
  proof questions_are_known(@rules, @cases)
}

// The answer keeps its place among the others, since that's how its age is known.
fn reword_answer(edit answers: Answers, was: Str, now: Str) {
  proved require was == now or not answers.has(now)
  claim moves_answer(old answers, answers, was, now) and keeps_order(old answers, answers, was, now)

  if not answers.has(was) { return }
  answers = Map.of(
    answers.entry_list(),
    entry => (if entry.key == was { Text(now) } else { entry.key }, entry.value),
  )
}
