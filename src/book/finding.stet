// Looks up cases and questions. Nothing here changes the book.
part of book

// Finds the case that has this number.
pub fn Book.find(self, number: Int) -> Size? {
  claim match result {
    some(at) => at < @cases.size and @cases[at].number == number
    none => every case in @cases { case.number != number }
  }

  @cases.find_where(case => case.number == number)
}

// Finds the approved case that was told in these words. If an earlier version kept them in two
// styles, each is found by its own.
pub fn Book.recall(self, story: Str) -> Size? {
  claim match result {
    some(at) => at < @cases.size and same_words(@cases[at].dilemma.story, story)
    none => is_new_story(@cases, story)
  }

  claim every at, case in @cases {
    if strictly_same(case.dilemma.story, story) { result == at }
  }

  wording.find(@cases, case => case.dilemma.story, :story, story)
}

// Finds the approved case that was told in these words, and in this very style.
pub fn Book.recall_exactly(self, story: Str) -> Size? {
  wording.find_strictly(@cases, case => case.dilemma.story, story)
}

// The case that Anansi has in mind for the rule, if the one with this number doesn't count.
pub fn Book.in_mind_without(self, rule: Size, number: Size) -> Size? {
  proved require rule < @rules.size
  claim (result is not none) == has_other_case(@cases, rule, number)
  claim if result is some(at) {
    at < @cases.size and @cases[at].rule == rule and @cases[at].number != number
  }

  // It stays the same if it can, and is otherwise the lowest-numbered one left.
  claim if @cases[@rules[rule].in_mind].number != number {
    result == @rules[rule].in_mind
  } else {
    every case in @cases {
      if result is some(at) and case.rule == rule and case.number != number {
        @cases[at].number <= case.number
      }
    }
  }

  in_mind = @rules[rule].in_mind
  if @cases[in_mind].number != number { return in_mind }
  @cases.find_where(case => case.rule == rule and case.number != number)
}

// Returns the book's wording of a question, or the one that's given if the question is new.
pub fn Book.wording_of(self, question: Str) -> Text {
  claim same_question(result, question) and fits_wording(@cases, result)
  claim is_known_question(@cases, result) or result == question

  find_question(questions_in(@cases).keys(), question) else question
}

// Finds the question among these. If it's there in two styles, the nearer one is found.
pub fn find_question(questions: [Text], question: Str) -> Text? {
  claim match result {
    some(found) => questions.has(found) and same_question(found, question)
    none => every known in questions { not same_question(known, question) }
  }

  questions[try wording.find(questions, known => known, :question, question)]
}

// The questions that the case has answered: those that its advice rests on, in the order that
// they're asked, and then the rest, oldest first.
pub fn Book.questions_for(self, at: Size) -> List<Text> {
  proved require at < @cases.size
  claim every question: Text {
    result.has(question) == @cases[at].dilemma.answers.has(question)
  }

  answers = @cases[at].dilemma.answers
  var listed = Map<Text, Bool>()
  while next_step(@rules, listed) is :ask(question) {
    listed[question] = answers.get(question) else panic("a case's answers lead to its advice")
  }

  for question, answer in answers { listed[question] = answer }
  listed.keys()
}

// If the pages don't show the question, finds the lowest-numbered case that has answered it.
pub fn Book.first_case_with_hidden(self, question: Str) -> Size? {
  claim (result is not none) == is_hidden(self, question)
  claim if result is some(at) {
    @cases[at].dilemma.answers.has(question) and every case in @cases {
      if case.dilemma.answers.has(question) { @cases[at].number <= case.number }
    }
  }

  if @rules.any(rule => rule.exception?.question == question) { return none }
  @cases.find_where(case => case.dilemma.answers.has(question))
}
