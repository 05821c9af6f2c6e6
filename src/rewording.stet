// Mends the words of a question. This is the only change that can touch a question's wording.
part of book

// Whether question `was` can read as `now`, and still be told from the book's other questions. An
// earlier version may have kept it in a second style too, which doesn't stop a change of capitals.
pub spec fn may_reword(cases: [Case], was: Str, now: Str) -> Bool {
  strictly_same(was, now) or every other: Text {
    if is_known_question(cases, other) and same_question(other, now) { other == was }
  }
}

// Finds another of the book's questions that `was` would be taken for, if it read as `now`.
pub fn Book.clash_with(self, was: Str, now: Str) -> Text? {
  claim (result is none) == may_reword(@cases, was, now)
  claim if result is some(other) {
    is_known_question(@cases, other) and same_question(other, now) and other != was
  }

  if wording.strict_key(was) == wording.strict_key(now) { return none }
  key = wording.question_key(now)
  questions = questions_in(@cases).keys()
  questions.first_where(other => other != was and wording.question_key(other) == key)
}

// Puts the new wording in the old one's place, in every exception and every case.
pub fn Book.reword(edit self, was: Str, now: Str) {
  proved require is_known_question(@cases, was) and may_reword(@cases, was, now)

  for edit rule in @rules {
    if edit rule.exception is some(exception) and exception.question == was {
      exception.question = now
    }
  }

  for edit case in @cases { reword_answer(edit case.dilemma.answers, was, now) }
}

// The answer keeps its place among the others, since that's how its age is known.
fn reword_answer(edit answers: Answers, was: Str, now: Str) {
  if not answers.has(was) { return }
  answers = Map.of(
    answers.entry_list(),
    entry => (if entry.key == was { Text(now) } else { entry.key }, entry.value),
  )
}
