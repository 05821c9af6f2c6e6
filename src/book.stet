// The book of proverbs: a tree of rules, and the cases that were approved for them.
//
// Rule 0 fits any dilemma. Every other rule is an exception to an earlier one. A rule's exceptions
// are tried from the oldest to the newest, and the first that fits takes over. Since an exception
// always comes after its parent, one pass down the list follows the whole path.
part book/finding, book/keeping, book/retracting, book/rewording

import json { Json }
import ./wording

pub data Proverb { saying: Text, explanation: Text }

// The answer to each question that has been asked about a dilemma, by the question's wording.
pub type Answers = Map<Text, Bool>

pub data Dilemma { story: Text, answers: Answers = Map() }

pub fn Dilemma.record(edit self, question: Str, answer: Bool) { @answers[question] = answer }

// Turns an answer the other way, and returns what it is now.
pub fn Dilemma.turn(edit self, question: Str) -> Bool {
  proved require @answers.has(question)
  claim (old @answers).get(question) == (not result) and @answers.get(question) == result
  claim differs_only_at(old self, self, question)

  edit answer = @answers.get(question) else panic("the question was answered")
  answer = not answer
  answer
}

pub spec fn differs_only_at(was: Dilemma, now: Dilemma, question: Str) -> Bool {
  now.story == was.story and every other: Text {
    other == question or now.answers.get(other) == was.answers.get(other)
  }
}

// A rule takes over from `parent` when a dilemma gives this answer to this question.
pub data Exception { parent: Size, question: Text, answer: Bool }

// `in_mind` is the case that the rule was learned from, or the one that has taken its place.
pub data Rule { exception: Exception?, proverb: Proverb, in_mind: Size }

// A dilemma, and the rule whose proverb was approved for it. The family knows a case by its
// `number`, which never changes. Elsewhere a case or a rule is given by its place in the book's
// list.
pub data Case { number: Size, dilemma: Dilemma, rule: Size }

pub Rule is Json
pub Case is Json

pub type Step = ask(question: Text) | advise(rule: Size)

pub type Book {
  pub readonly rules: List<Rule>,
  pub readonly cases: List<Case>,
  pub readonly next_number: Size,
}
  claim is_tree(@rules)
  claim is_numbered(@cases, @next_number)

  // Every approved case gets the advice that was approved, with no question left to ask.
  claim every case in @cases { leads_to(@rules, case.dilemma.answers, case.rule) }

  // The case that Anansi has in mind for a rule is one that was approved for it.
  claim every at, rule in @rules {
    rule.in_mind < @cases.size and @cases[rule.in_mind].rule == at
  }

  // No dilemma is approved twice, so none can have two sayings.
  claim tells_each_once(@cases)

  // Answers are looked up by exact wording, so a second wording would be asked as a new question.
  claim words_each_once(@cases)

  // A rule's question is in that wording too, since the case in mind has answered it.
  claim every rule in @rules {
    if rule.exception is some(exception) { is_known_question(@cases, exception.question) }
  }

  // Unless an approval is taken back or a question is reworded, no change loses a case or one of
  // its answers, or gives it another proverb. An answer can only be turned if the case's advice
  // doesn't rest on it.
  claim every method except [forget, reapprove, reteach, replace_proverb, reword] {
    keeps_cases_but_for_spare_answers(old self, self)
  }

  // No number is used again: a case either had its number before, or has one that's new.
  claim every method {
    old @next_number <= @next_number and every case in @cases {
      case.number >= old @next_number or any was in old @cases {
        was.number == case.number and was.dilemma.story == case.dilemma.story
      }
    }
  }

  // No change adds a story or a question that the book has in another style. Earlier versions did,
  // so `tells_each_once` and `words_each_once`, which a saved book has to meet, compare strictly.
  claim every method {
    every at in (old @cases).size..@cases.size {
      is_new_story(@cases[..at], @cases[at].dilemma.story)
    }
  }

  // `reword` claims this for itself, since it may mend the capitals of one of those two styles.
  claim every method except [reword] {
    every question: Text {
      if is_known_question(@cases, question) {
        is_known_question(old @cases, question) or is_only_wording(@cases, question)
      }
    }
  }

  // Unless an approval is taken back or a question is reworded, no rule is edited, moved or
  // removed. A new one goes at the end.
  claim every method except [forget, reapprove, reteach, replace_proverb, reword] {
    @rules.starts_with(old @rules)
  }

spec fn is_tree(rules: [Rule]) -> Bool {
  rules.size > 0 and every at, rule in rules {
    if rule.exception is some(exception) { exception.parent < at } else { at == 0 }
  }
}

// Whether the numbers rise from 1 or more, and stay below the next one.
spec fn is_numbered(cases: [Case], next_number: Size) -> Bool {
  next_number > 0 and every at, case in cases {
    0 < case.number < next_number and every earlier in 0..at { cases[earlier].number < case.number }
  }
}

// In each of these two, the last test is the rule. The others imply it, and save the prover from
// looking inside the keys.
spec fn same_words(one: Str, other: Str) -> Bool {
  strictly_same(one, other) or wording.key(one) == wording.key(other)
}

pub spec fn same_question(one: Str, other: Str) -> Bool {
  strictly_same(one, other)
    or wording.question_quotes_key(one) == wording.question_quotes_key(other)
    or wording.question_key(one) == wording.question_key(other)
}

// The question key is made from the key, so it takes in all that `same_words` does.
pub proof fn same_words_are_the_same_question(one: Str, other: Str) {
  claim if same_words(one, other) { same_question(one, other) }
}

pub spec fn strictly_same(one: Str, other: Str) -> Bool {
  wording.strict_key(one) == wording.strict_key(other)
}

pub spec fn is_new_story(cases: [Case], story: Str) -> Bool {
  every case in cases { not same_words(case.dilemma.story, story) }
}

spec fn tells_each_once(cases: [Case]) -> Bool {
  every at, case in cases {
    every earlier in 0..at {
      not strictly_same(cases[earlier].dilemma.story, case.dilemma.story)
    }
  }
}

// Whether an approved case has answered the question, in exactly this wording.
pub spec fn is_known_question(cases: [Case], question: Str) -> Bool {
  any case in cases { case.dilemma.answers.has(question) }
}

// Whether the dilemma has only been asked the book's questions, in the book's wording.
pub spec fn follows_wording(book: Book, dilemma: Dilemma) -> Bool {
  every question, _ in dilemma.answers { is_known_question(book.cases, question) }
}

// Whether the book keeps the question, though no exception uses it and so no page shows it.
pub spec fn is_hidden(book: Book, question: Str) -> Bool {
  is_known_question(book.cases, question)
    and every rule in book.rules { rule.exception?.question != question }
}

// Whether the cases have no other wording of this question.
spec fn is_only_wording(cases: [Case], question: Str) -> Bool {
  every other: Text {
    if is_known_question(cases, other) and same_question(other, question) { other == question }
  }
}

// Whether an answer to the question, in this wording, would bring the cases no second wording.
pub spec fn fits_wording(cases: [Case], question: Str) -> Bool {
  is_known_question(cases, question) or is_only_wording(cases, question)
}

spec fn words_each_once(cases: [Case]) -> Bool {
  every one: Text, other: Text {
    if is_known_question(cases, one)
        and is_known_question(cases, other)
        and strictly_same(one, other) {
      one == other
    }
  }
}

// The rule that these answers lead to, or none if a question on the way has no answer.
pub spec fn rule_for(rules: [Rule], answers: Answers) -> Int? {
  claim if result is some(rule) { 0 <= rule < max(rules.size, 1) }

  newest = rules.last() else return 0
  earlier = try rule_for(rules[..rules.size - 1], answers)
  exception = newest.exception else return earlier
  if exception.parent != earlier { return earlier }
  if (try answers.get(exception.question)) == exception.answer { rules.size - 1 } else { earlier }
}

pub spec fn leads_to(rules: [Rule], answers: Answers, rule: Int) -> Bool {
  rule_for(rules, answers) == rule
}

// Starts a book whose one proverb fits any dilemma, such as the one in `story`.
pub fn Book.new(take proverb: Proverb, take story: Text) -> Book {
  Book {
    rules: [Rule { exception: none, proverb, in_mind: 0 }],
    cases: [Case { number: 1, dilemma: Dilemma { story }, rule: 0 }],
    next_number: 2,
  }
}

spec fn fit_together(rules: [Rule], cases: [Case]) -> Bool {
  is_tree(rules)
    and (every case in cases { leads_to(rules, case.dilemma.answers, case.rule) })
    and (every at, rule in rules { cases.get(rule.in_mind)?.rule == at })
    and tells_each_once(cases)
    and words_each_once(cases)
}

// Why saved parts don't make a book.
pub type Flaw =
  | disagreement
  | misnumbered
  | told_twice(story: Text)
  | worded_twice(one: Text, other: Text)

// Makes a book from saved parts, or fails if they break its rules.
pub fn Book.restore(take rules: List<Rule>, take cases: List<Case>, next_number: Size) -> Book {
  claim if succeeds { result.rules == old rules and result.cases == old cases }
  claim if succeeds { result.next_number == next_number }
  claim succeeds == (fit_together(old rules, old cases) and is_numbered(old cases, next_number))

  is_sound = rules.size > 0
    and every at, rule in rules {
      (if rule.exception is some(exception) { exception.parent < at } else { at == 0 })
        and cases.get(rule.in_mind)?.rule == at
    }
    and cases.all(case => next_step(rules, case.dilemma.answers) == :advise(case.rule))

  if not is_sound { fail Flaw.disagreement }
  if not numbers_rise(cases, next_number) { fail Flaw.misnumbered }
  if repeated_story(cases) is some(story) { fail Flaw.told_twice(story) }
  if two_wordings(questions_in(cases)) is some((one, other)) { fail Flaw.worded_twice(one, other) }
  proof questions_are_known(rules, cases)
  Book { rules, cases, next_number }
}

fn numbers_rise(cases: [Case], next_number: Size) -> Bool {
  claim result == is_numbered(cases, next_number)

  var latest: Size = 0
  for case in cases {
    if case.number <= latest { return false }
    latest = case.number
  }

  latest < next_number
}

// A case can only reach a rule by answering its question.
proof fn answered_on_the_way(rules: [Rule], answers: Answers, at: Size) {
  require is_tree(rules) and leads_to(rules, answers, at)
  claim if rules[at].exception is some(exception) { answers.has(exception.question) }

  if at < rules.size - 1 { answered_on_the_way(rules[..rules.size - 1], answers, at) }
}

proof fn questions_are_known(rules: [Rule], cases: [Case]) {
  require is_tree(rules)
    and every case in cases { leads_to(rules, case.dilemma.answers, case.rule) }
  require every at, rule in rules { cases.get(rule.in_mind)?.rule == at }
  claim every at, rule in rules {
    if rule.exception is some(exception) { is_known_question(cases, exception.question) }
  } by {
    answered_on_the_way(rules, cases[rule.in_mind].dilemma.answers, at)
  }
}

fn questions_in(cases: [Case]) -> Set<Text> {
  claim every question: Text { result.has(question) == is_known_question(cases, question) }

  var questions = Set<Text>()
  for at, case in cases {
    invariant every question: Text {
      questions.has(question) == is_known_question(cases[..at], question)
    }

    questions.extend(case.dilemma.answers.keys())
  }

  questions
}

fn two_wordings(questions: Set<Text>) -> (Text, Text)? {
  claim match result {
    some((one, other)) =>
      questions.has(one) and questions.has(other) and one != other and strictly_same(one, other)
    none => every one in questions, other in questions {
      if strictly_same(one, other) { one == other }
    }
  }

  var by_key = Map<Text, Text>()
  for question in questions {
    invariant every key, seen in by_key {
      questions.has(seen) and not _rest.has(seen) and wording.strict_key(seen) == key
    }

    invariant every seen in questions {
      _rest.has(seen) or by_key.get(wording.strict_key(seen)) == seen
    }

    key = wording.strict_key(question)
    if by_key.get(key) is some(first) { return (first, question) }
    by_key[key] = question
  }

  none
}

fn repeated_story(cases: [Case]) -> Text? {
  claim (result is none) == tells_each_once(cases)

  var told = Map<Text, Size>()
  for at, case in cases {
    invariant every key, earlier in told {
      earlier < at and wording.strict_key(cases[earlier].dilemma.story) == key
    }

    key = wording.strict_key(case.dilemma.story)
    if told.has(key) { return case.dilemma.story }
    told[key] = at
  }

  none
}

// Saving can't lock a family out: every book passes the check that it's given when it's read.
pub proof fn every_book_can_be_restored(book: Book) {
  claim not (Book.restore(book.rules, book.cases, book.next_number) fails _)
}

// Returns the next question to ask, or the advice once there's no need to ask more.
pub fn next_step(rules: [Rule], answers: Answers) -> Step {
  claim match result {
    :ask(question) => not answers.has(question)
      and rule_for(rules, answers) is none
      and any rule in rules { rule.exception?.question == question }
    :advise(rule) => leads_to(rules, answers, rule)
  }

  var current: Size = 0
  for at, rule in rules {
    invariant leads_to(rules[..at], answers, current)

    if rule.exception is some(exception) and exception.parent == current {
      answer = answers.get(exception.question) else return :ask(exception.question)

      if answer == exception.answer { current = at }
    }
  }

  :advise(current)
}

// A new case always has another to be told apart from.
pub proof fn every_rule_has_a_case(book: Book, rule: Size) {
  require rule < book.rules.size
  claim has_other_case(book.cases, rule, book.next_number)

  prove book.cases[book.rules[rule].in_mind].number != book.next_number
}

// Keeps the case with the advice that it was given.
pub fn Book.approve(edit self, case: Case) {
  proved require leads_to(@rules, case.dilemma.answers, case.rule)
  proved require case.number == @next_number and is_new_story(@cases, case.dilemma.story)
  proved require follows_wording(self, case.dilemma)
  claim @cases == old @cases + [case] and @rules == old @rules

  @cases.push(case)
  @next_number += 1
}

// Whoever gives an approved case's answers gets its advice, whatever else they've been asked.
pub proof fn more_answers_change_nothing(rules: [Rule], was: Answers, now: Answers) {
  require keeps_answers(was, now)
  claim if rule_for(rules, was) is some(rule) { leads_to(rules, now, rule) }

  if rules.size > 0 {
    more_answers_change_nothing(rules[..rules.size - 1], was, now)
  }
}

// A better proverb for a dilemma that got the advice of rule `parent`, and the question that's
// offered as the difference. The dilemma is to be kept as case `number`.
pub data Lesson { number: Size, dilemma: Dilemma, parent: Size, question: Text, proverb: Proverb }

// A case that was approved for a lesson's parent, and that stops the lesson from being learned.
pub type Obstacle = shared_with(case: Size) | unanswered_for(case: Size)

// Whether the question has an answer for both dilemmas, and the answers are opposite.
spec fn separates(question: Text, one: Dilemma, other: Dilemma) -> Bool {
  one.answers.get(question) is some(answer) and other.answers.get(question) == (not answer)
}

// Whether the case is approved for the lesson's parent, and isn't the one that's being rethought.
fn Lesson.could_disturb(self, case: Case) -> Bool {
  claim result == (case.rule == @parent and case.number != @number)

  case.rule == @parent and case.number != @number
}

// Whether the lesson's question separates its dilemma from every other case approved for its
// parent.
pub spec fn is_real_difference(cases: [Case], lesson: Lesson) -> Bool {
  every case in cases {
    if case.rule == lesson.parent and case.number != lesson.number {
      separates(lesson.question, lesson.dilemma, case.dilemma)
    }
  }
}

// Finds an approved case that's in the lesson's way. One with no answer to the question is in the
// way too, since the answer might be the same.
pub fn Book.obstacle_to(self, lesson: Lesson) -> Obstacle? {
  proved require lesson.parent < @rules.size
    and has_other_case(@cases, lesson.parent, lesson.number)
  require lesson.dilemma.answers.has(lesson.question)
  claim (result is none) == is_real_difference(@cases, lesson)
  claim match result {
    some(:shared_with(at)) => at < @cases.size
      and lesson.could_disturb(@cases[at])
      and @cases[at].dilemma.answers.get(lesson.question)
        == lesson.dilemma.answers.get(lesson.question)
    some(:unanswered_for(at)) => at < @cases.size
      and lesson.could_disturb(@cases[at])
      and not @cases[at].dilemma.answers.has(lesson.question)
    none => @in_mind_without(lesson.parent, lesson.number) is some(in_mind)
      and separates(lesson.question, lesson.dilemma, @cases[in_mind].dilemma)
  }

  Lesson { number, dilemma, parent, question, .. } = lesson
  answer = dilemma.answers.get(question) else panic("the dilemma has answered the question")
  in_mind = @in_mind_without(parent, number) else panic("the parent has another case")
  in_mind_answer = @cases[in_mind].dilemma.answers.get(question)

  // A known clash comes first, so that nobody answers questions for a lesson that can't be learned.
  // Within each kind, the case in mind comes first, though it may not have the lowest number.
  if in_mind_answer == answer { return :shared_with(in_mind) }
  clash = @cases.find_where(
    case => lesson.could_disturb(case) and case.dilemma.answers.get(question) == answer
  )
  if clash is some(at) { return :shared_with(at) }

  if in_mind_answer is none { return :unanswered_for(in_mind) }
  gap = @cases.find_where(
    case => lesson.could_disturb(case) and not case.dilemma.answers.has(question)
  )
  :unanswered_for(try gap)
}

// Learns the lesson as an exception, and approves its dilemma.
pub fn Book.teach(edit self, lesson: Lesson) {
  proved require leads_to(@rules, lesson.dilemma.answers, lesson.parent)
  proved require lesson.number == @next_number and is_new_story(@cases, lesson.dilemma.story)
  proved require every question, _ in lesson.dilemma.answers {
    question == lesson.question or is_known_question(@cases, question)
  }

  proved require is_real_difference(@cases, lesson)

  // The book gains one case: the lesson's dilemma, approved for the new rule.
  claim @cases.size == (old @cases).size + 1
    and identical(@cases[..(old @cases).size], (old @cases)[..])
    and @cases.last() is some(case)
    and case.number == lesson.number
    and identical(case.dilemma, lesson.dilemma)
    and case.rule == (old @rules).size

  // It gains one rule, which is just what was taught.
  claim @rules.size == (old @rules).size + 1
    and @rules.last() is some(rule)
    and rule.proverb == lesson.proverb
    and rule.in_mind == (old @cases).size
    and rule.exception is some(exception)
    and exception.parent == lesson.parent
    and exception.question == lesson.question
    and lesson.dilemma.answers.get(lesson.question) == exception.answer

  Lesson { number, dilemma, parent, question, proverb } = lesson
  answer = dilemma.answers.get(question) else panic("the dilemma has answered the question")

  // The case in mind has answered the lesson's question, so the new case brings no new wording.
  prove @cases[@rules[parent].in_mind].dilemma.answers.has(question)
  prove follows_wording(self, dilemma)

  rule = @rules.size
  exception = Exception { parent, question, answer }
  @rules.push(Rule { exception, proverb, in_mind: @cases.size })
  @cases.push(Case { number, dilemma, rule })
  @next_number += 1
  prove every asked: Text {
    is_known_question(@cases, asked) == is_known_question(old @cases, asked)
  }
}

// Whether the books are the same, but for this case's answer to this question.
pub spec fn changes_one_answer(was: Book, now: Book, case: Size, question: Str) -> Bool {
  now.rules == was.rules
    and now.next_number == was.next_number
    and case < now.cases.size
    and now.cases.size == was.cases.size
    and (every at, kept in was.cases { at == case or identical(now.cases[at], kept) })
    and now.cases[case].number == was.cases[case].number
    and now.cases[case].rule == was.cases[case].rule
    and differs_only_at(was.cases[case].dilemma, now.cases[case].dilemma, question)
}

// Adds an answer to an approved case. An answer that it has already is never replaced.
pub fn Book.add_answer(edit self, case: Size, question: Str, answer: Bool) {
  proved require case < @cases.size and not @cases[case].dilemma.answers.has(question)
  proved require fits_wording(@cases, question)
  claim @cases[case].dilemma.answers.get(question) == answer
  claim is_spare(@rules, @cases[case], question)
  claim changes_one_answer(old self, self, case, question)
  claim every other: Text {
    is_known_question(@cases, other) == (other == question or is_known_question(old @cases, other))
  }

  spec was = @cases[case].dilemma.answers
  @cases[case].dilemma.record(question, answer)
  proof more_answers_change_nothing(@rules, was, @cases[case].dilemma.answers)
  prove every answers: Answers {
    if keeps_answers(was, answers) { leads_to(@rules, answers, @cases[case].rule) }
  } by {
    more_answers_change_nothing(@rules, was, answers)
  }
}

// Turns an approved case's answer the other way, and returns what it is now.
pub fn Book.turn_answer(edit self, case: Size, question: Str) -> Bool {
  proved require case < @cases.size and @cases[case].dilemma.answers.has(question)
  proved require is_spare(@rules, @cases[case], question)
  claim (old @cases)[case].dilemma.answers.get(question) == (not result)
  claim @cases[case].dilemma.answers.get(question) == result
  claim is_spare(@rules, @cases[case], question)
  claim changes_one_answer(old self, self, case, question)
  claim every other: Text {
    is_known_question(@cases, other) == is_known_question(old @cases, other)
  }

  @cases[case].dilemma.turn(question)
}
