// Takes an approval back, for `forget` and `rethink`. These are the only changes that can move or
// remove a case or a rule.
part of book

// What becomes of a case's saying if the case leaves it.
pub type Parting = saying_stays | saying_goes | refused

// Whether the rule is approved for a case other than the one with this number.
pub spec fn has_other_case(cases: [Case], rule: Size, number: Size) -> Bool {
  any case in cases { case.rule == rule and case.number != number }
}

spec fn has_exceptions(rules: [Rule], parent: Size) -> Bool {
  any rule in rules { rule.exception?.parent == parent }
}

// Whether the case can leave its saying, and the book still has advice for every dilemma.
pub spec fn may_leave(book: Book, at: Size) -> Bool {
  case = book.cases[at]
  has_other_case(book.cases, case.rule, case.number)
    or (case.rule != 0 and not has_exceptions(book.rules, case.rule))
}

// How many of the book's sayings are left once this case has left its own.
spec fn sayings_left(book: Book, at: Size) -> Int {
  case = book.cases[at]
  book.rules.size - if has_other_case(book.cases, case.rule, case.number) { 0 } else { 1 }
}

// Where an item of a list stands once the one at `gone` has been removed.
spec fn without(gone: Size, at: Size) -> Int {
  if at > gone { at - 1 } else { at }
}

// Whether the book has lost this case, and has every other one as it was.
pub spec fn loses_only(was: Book, now: Book, gone: Size) -> Bool {
  now.cases.size == was.cases.size - 1 and every at, case in was.cases {
    at == gone or is_untouched(was, case, now, now.cases[without(gone, at)])
  }
}

// Whether the book has every case but this one as it was, and no new ones.
pub spec fn changes_only(was: Book, now: Book, changed: Size) -> Bool {
  now.cases.size == was.cases.size
    and every at, case in was.cases { at == changed or is_untouched(was, case, now, now.cases[at]) }
}

// Whether the dilemma is this case's own, with answers that lead to a rule that the case may have.
pub spec fn is_rethought(book: Book, at: Size, dilemma: Dilemma, rule: Size) -> Bool {
  at < book.cases.size
    and dilemma.story == book.cases[at].dilemma.story
    and leads_to(book.rules, dilemma.answers, rule)
    and (rule == book.cases[at].rule or may_leave(book, at))
    and follows_wording(book, dilemma)
}

// Whether the case has kept its number, and now has this dilemma and this proverb.
pub spec fn becomes(was: Book, now: Book, at: Size, dilemma: Dilemma, proverb: Proverb) -> Bool {
  changes_only(was, now, at)
    and now.cases[at].number == was.cases[at].number
    and identical(now.cases[at].dilemma, dilemma)
    and now.rules[now.cases[at].rule].proverb == proverb
}

pub fn Book.parting_for(self, at: Size) -> Parting {
  proved require at < @cases.size
  claim (result is :saying_stays) == has_other_case(@cases, @cases[at].rule, @cases[at].number)
  claim (result is :refused) == not may_leave(self, at)

  Case { number, rule, .. } = @cases[at]
  if @in_mind_without(rule, number) is not none { return :saying_stays }
  is_needed = rule == 0 or @rules.any(inner => inner.exception?.parent == rule)
  if is_needed { :refused } else { :saying_goes }
}

// Takes the case out of the book, with its saying if no other case has that.
pub fn Book.forget(edit self, at: Size) {
  proved require at < @cases.size and may_leave(self, at)
  claim loses_only(old self, self, at)
  claim @rules.size == sayings_left(old self, at)

  Case { number, rule, .. } = copy @cases[at]
  heir = @in_mind_without(rule, number)
  remove_case(edit @rules, edit @cases, at)
  hand_over(edit @rules, edit @cases, rule, heir.map(next => closed_up(next, at)))
  proof questions_are_known(@rules, @cases)
}

// Gives the case new answers, and the advice that they lead to.
pub fn Book.reapprove(edit self, at: Size, dilemma: Dilemma, rule: Size) {
  proved require is_rethought(self, at, dilemma, rule)
  claim becomes(old self, self, at, dilemma, (old @rules)[rule].proverb)
  claim @rules.size
    == if rule == (old @cases)[at].rule { (old @rules).size } else { sayings_left(old self, at) }

  was = copy @cases[at]
  heir = @in_mind_without(was.rule, was.number)
  @cases[at] = Case { number: was.number, dilemma, rule }
  if rule != was.rule { hand_over(edit @rules, edit @cases, was.rule, heir) }
  prove every question: Text {
    if is_known_question(@cases, question) { is_known_question(old @cases, question) }
  }

  proof questions_are_known(@rules, @cases)
}

// Learns the lesson as an exception, and moves the case to it.
pub fn Book.reteach(edit self, at: Size, lesson: Lesson) {
  proved require is_rethought(self, at, lesson.dilemma, lesson.parent)
  proved require lesson.number == @cases[at].number
  proved require has_other_case(@cases, lesson.parent, lesson.number)
  proved require is_real_difference(@cases, lesson)
  claim becomes(old self, self, at, lesson.dilemma, lesson.proverb)
  claim @rules.size == sayings_left(old self, at) + 1

  Lesson { number, dilemma, parent, question, proverb } = lesson
  answer = dilemma.answers.get(question) else panic("the dilemma has answered the question")
  left = @cases[at].rule
  heir = @in_mind_without(left, number)
  @cases[at] = Case { number, dilemma, rule: @rules.size }
  @rules.push(Rule { exception: Exception { parent, question, answer }, proverb, in_mind: at })
  hand_over(edit @rules, edit @cases, left, heir)
  prove every asked: Text {
    if is_known_question(@cases, asked) { is_known_question(old @cases, asked) }
  }

  proof questions_are_known(@rules, @cases)
}

// Gives a saying's only case new answers, and puts another proverb in that saying's place.
pub fn Book.replace_proverb(edit self, at: Size, dilemma: Dilemma, proverb: Proverb) {
  proved require at < @cases.size and is_rethought(self, at, dilemma, @cases[at].rule)
  proved require not has_other_case(@cases, @cases[at].rule, @cases[at].number)
  claim becomes(old self, self, at, dilemma, proverb)
  claim has_same_exceptions(old @rules, @rules)

  @cases[at].dilemma = dilemma
  @rules[@cases[at].rule].proverb = proverb
  proof same_exceptions_same_advice(old @rules, @rules)
  proof questions_are_known(@rules, @cases)
}

// Whether the rules and cases agree, except that rule `left` may have lost its case in mind.
spec fn agree_but_for(rules: [Rule], cases: [Case], left: Size) -> Bool {
  is_tree(rules)
    and left < rules.size
    and (every case in cases { leads_to(rules, case.dilemma.answers, case.rule) })
    and every at, rule in rules { at == left or cases.get(rule.in_mind)?.rule == at }
}

fn closed_up(at: Size, gone: Size) -> Size {
  claim result == without(gone, at)

  if at > gone { at - 1 } else { at }
}

fn remove_case(edit rules: List<Rule>, edit cases: List<Case>, gone: Size) {
  proved require gone < cases.size and agree_but_for(rules, cases, cases[gone].rule)
  claim agree_but_for(rules, cases, (old cases)[gone].rule)
  claim cases.size == (old cases).size - 1
  claim every at, case in cases {
    identical(case, (old cases)[if at < gone { at } else { at + 1 }])
  }

  claim every at, case in old cases { at == gone or identical(cases[without(gone, at)], case) }
  claim has_same_exceptions(old rules, rules)
  claim every at, rule in rules { rule.proverb == (old rules)[at].proverb }

  cases.remove(gone)
  rules = rules.map(rule => Rule { ..rule, in_mind: closed_up(rule.in_mind, gone) })
  proof same_exceptions_same_advice(old rules, rules)
}

// Gives a rule that a case has left its next case in mind, or removes the rule if there's none.
fn hand_over(edit rules: List<Rule>, edit cases: List<Case>, left: Size, heir: Size?) {
  proved require agree_but_for(rules, cases, left)
  proved require if heir is some(at) {
    cases.get(at)?.rule == left
  } else {
    left != 0 and not has_exceptions(rules, left) and every case in cases { case.rule != left }
  }

  claim agree_but_for(rules, cases, 0)
    and every at, rule in rules { cases.get(rule.in_mind)?.rule == at }
  claim rules.size == (old rules).size - if heir is none { 1 } else { 0 }
  claim cases.size == (old cases).size and every at, case in cases {
    was = (old cases)[at]
    case.number == was.number
      and identical(case.dilemma, was.dilemma)
      and rules[case.rule].proverb == (old rules)[was.rule].proverb
  }

  if heir is some(at) {
    rules[left].in_mind = at
    return
  }

  remove_rule(edit rules, left)
  cases = cases.map(case => Case { ..case, rule: closed_up(case.rule, left) })
  prove every case in cases { leads_to(rules, case.dilemma.answers, case.rule) } by {
    removal_changes_no_advice(old rules, rules, left, case.dilemma.answers, (old rules).size)
  }
}

fn remove_rule(edit rules: List<Rule>, gone: Size) {
  proved require is_tree(rules) and 0 < gone < rules.size and not has_exceptions(rules, gone)
  claim is_tree(rules) and lacks_only(old rules, rules, gone)
  claim every at, rule in rules {
    is_moved_up((old rules)[if at < gone { at } else { at + 1 }], rule, gone)
  }

  rules.remove(gone)
  for edit rule in rules {
    if edit rule.exception is some(exception) {
      exception.parent = closed_up(exception.parent, gone)
    }
  }
}

spec fn has_same_exceptions(was: [Rule], now: [Rule]) -> Bool {
  now.size == was.size and every at, rule in was { now[at].exception == rule.exception }
}

proof fn same_exceptions_same_advice(was: [Rule], now: [Rule]) {
  require has_same_exceptions(was, now)
  claim every answers: Answers { rule_for(now, answers) == rule_for(was, answers) }

  if was.size > 0 {
    same_exceptions_same_advice(was[..was.size - 1], now[..now.size - 1])
  }
}

// Whether the rule is the same, and under the same parent, once rule `gone` has been removed.
spec fn is_moved_up(was: Rule, now: Rule, gone: Size) -> Bool {
  now.proverb == was.proverb and now.in_mind == was.in_mind and match was.exception {
    some(exception) => now.exception is some(moved)
      and moved.parent == without(gone, exception.parent)
      and moved.question == exception.question
      and moved.answer == exception.answer
    none => now.exception is none
  }
}

spec fn lacks_only(was: [Rule], now: [Rule], gone: Size) -> Bool {
  now.size == was.size - 1 and every at, rule in was {
    at == gone or is_moved_up(rule, now[without(gone, at)], gone)
  }
}

// Whoever reaches a rule with no exceptions stays there, so the others only passed it by. This
// follows them through the first `count` rules.
proof fn removal_changes_no_advice(
  was: [Rule],
  now: [Rule],
  gone: Size,
  answers: Answers,
  count: Size,
) {
  require 0 < gone < was.size and count <= was.size
  require lacks_only(was, now, gone) and not has_exceptions(was, gone)
  claim if rule_for(was[..count], answers) is some(rule) and rule != gone {
    leads_to(now[..without(gone, count)], answers, without(gone, rule))
  }

  if count > 0 {
    removal_changes_no_advice(was, now, gone, answers, count - 1)
  }
}
