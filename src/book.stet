// The book of proverbs: a tree of rules, and the cases that were approved for them.
//
// Rule 0 fits any dilemma. Every other rule is an exception to an earlier one. A rule's exceptions
// are tried from the oldest to the newest, and the first that fits takes over. Since an exception
// always comes after its parent, one pass down the list follows the whole path.

pub data Proverb { saying: Text, explanation: Text }

// The answer to each question that has been asked about a dilemma, by the question's wording.
pub type Answers = Map<Text, Bool>

pub data Dilemma { story: Text, answers: Answers = Map() }

// A rule takes over from `parent` when a dilemma gives this answer to this question.
pub data Exception { parent: Size, question: Text, answer: Bool }

// `in_mind` is the case that the rule was learned from.
pub data Rule { exception: Exception?, proverb: Proverb, in_mind: Size }

// A dilemma, and the rule whose proverb was approved for it.
pub data Case { dilemma: Dilemma, rule: Size }

pub type Step = ask(question: Text) | advise(rule: Size)

pub type Book { pub readonly rules: List<Rule>, pub readonly cases: List<Case> }
  claim is_tree(@rules)

  // Every approved case gets the advice that was approved, with no question left to ask.
  claim every case in @cases { leads_to(@rules, case.dilemma.answers, case.rule) }

  // The case that Anansi has in mind for a rule is one that was approved for it.
  claim every at, rule in @rules {
    rule.in_mind < @cases.size and @cases[rule.in_mind].rule == at
  }

  // No change loses an approved case or one of its answers, or gives it another proverb.
  claim every method { keeps_approvals(old self, self) }

spec fn is_tree(rules: [Rule]) -> Bool {
  rules.size > 0 and every at, rule in rules {
    if rule.exception is some(exception) { exception.parent < at } else { at == 0 }
  }
}

// The rule that these answers lead to, or none if a question on the way has no answer.
pub spec fn rule_for(rules: [Rule], answers: Answers) -> Int? {
  claim if result is some(rule) { 0 <= rule < max(rules.size, 1) }

  newest = rules.last() else return 0
  earlier = try rule_for(rules[..rules.size - 1], answers)
  exception = newest.exception else return earlier
  if exception.parent != earlier { return earlier }
  if (try answers.get(exception.question)) == exception.answer { rules.size - 1 } else { earlier }
}

pub spec fn leads_to(rules: [Rule], answers: Answers, rule: Int) -> Bool {
  rule_for(rules, answers) == rule
}

pub spec fn keeps_answers(was: Answers, now: Answers) -> Bool {
  every question, answer in was { now.get(question) == answer }
}

spec fn keeps_approvals(was: Book, now: Book) -> Bool {
  was.cases.size <= now.cases.size and every at, case in was.cases {
    kept = now.cases[at]
    kept.dilemma.story == case.dilemma.story
      and keeps_answers(case.dilemma.answers, kept.dilemma.answers)
      and now.rules[kept.rule].proverb == was.rules[case.rule].proverb
  }
}

// Starts a book whose one proverb fits any dilemma, such as the one in `story`.
pub fn Book.new(take proverb: Proverb, take story: Text) -> Book {
  Book {
    rules: [Rule { exception: none, proverb, in_mind: 0 }],
    cases: [Case { dilemma: Dilemma { story }, rule: 0 }],
  }
}

// Returns the next question to ask, or the advice once there's no need to ask more.
pub fn next_step(rules: [Rule], answers: Answers) -> Step {
  claim match result {
    :ask(question) => not answers.has(question) and rule_for(rules, answers) is none
    :advise(rule) => leads_to(rules, answers, rule)
  }

  var current: Size = 0
  for at, rule in rules {
    invariant leads_to(rules[..at], answers, current)

    if rule.exception is some(exception) and exception.parent == current {
      answer = answers.get(exception.question) else {
        proof stays_unanswered(rules, at + 1, answers)
        return :ask(exception.question)
      }

      if answer == exception.answer { current = at }
    }
  }

  :advise(current)
}

proof fn stays_unanswered(rules: [Rule], count: Int, answers: Answers) {
  require 0 <= count <= rules.size, rule_for(rules[..count], answers) is none
  claim rule_for(rules, answers) is none

  if count < rules.size { stays_unanswered(rules[..rules.size - 1], count, answers) }
}

// Keeps the case with the advice that it was given.
pub fn Book.approve(edit self, case: Case) {
  proved require leads_to(@rules, case.dilemma.answers, case.rule)
  claim @cases == old @cases + [case] and @rules == old @rules

  @cases.push(case)
}

// Whoever gives an approved case's answers gets its advice, whatever else they've been asked.
pub proof fn more_answers_change_nothing(rules: [Rule], was: Answers, now: Answers) {
  require keeps_answers(was, now)
  claim if rule_for(rules, was) is some(rule) { leads_to(rules, now, rule) }

  if rules.size > 0 {
    more_answers_change_nothing(rules[..rules.size - 1], was, now)
  }
}
