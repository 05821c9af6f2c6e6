// What a family remembers of its book: a plain model, which shares no code with the program.
// It knows the whole truth about each dilemma, so it never has to ask anything.

// Anansi's nine questions, and then three facts that only a family brings up. There are few, so
// that dilemmas often share them.
pub table Question | words: Str {
  quarrel          | "Is there bad feeling between you and someone else"
  at_fault         | "Was it you who did the harm"
  meant_well       | "Were you trying to help when it happened"
  revenge          | "Are you tempted to get even"
  sharing          | "Are you quarreling over something that you share"
  big_task         | "Is there a long or heavy task ahead of you"
  alone            | "Are you trying to do it with no help"
  ashamed          | "Are you ashamed to ask"
  risk             | "Are you thinking of risking something that you can't get back"
  raining          | "Is it raining"
  lost             | "Isn't something lost"
  market           | "Is it market day"
}

pub const his_question_count = 9
pub const fact_count = 3

// The questions whose answer is yes.
pub type Truth = List<Question>

pub data Approval { number: Size, story: Text, truth: Truth, saying: Text }

// Each tale's last yes is the difference that it was learned from.
pub const tales: List<Approval> = [
  tale(
    1,
    "Ama can't decide which of two good schools to go to.",
    [],
    "One head does not hold a council.",
  ),
  tale(
    2,
    "Kofi's best friend snapped at him, and he wonders if they're still friends.",
    [:quarrel],
    "Even the teeth and the tongue fall out.",
  ),
  tale(
    3,
    "Yaw said something cruel to his sister last week, and never took it back.",
    [:quarrel, :at_fault],
    "It is not wrong to go back for what you forgot.",
  ),
  tale(
    4,
    "Abena chipped Grandmother's best bowl while washing up, and was scolded.",
    [:quarrel, :at_fault, :meant_well],
    "The one who fetches the water is the one who breaks the pot.",
  ),
  tale(
    5,
    "A classmate tore Kwame's drawing, and Kwame plans to tear one of hers.",
    [:quarrel, :revenge],
    "Let no one bite another.",
  ),
  tale(
    6,
    "Efua and her brother argue every night over whose turn it is with the radio.",
    [:quarrel, :sharing],
    "Two crocodiles share one stomach, yet they fight over food.",
  ),
  tale(
    7,
    "Akosua and her cousins have a whole field to weed, and it looks endless.",
    [:big_task],
    "Little by little, the chicken drinks water.",
  ),
  tale(
    8,
    "Kojo is cooking the whole feast himself, and hasn't thought of asking anyone.",
    [:big_task, :alone],
    "A tree that faces the wind alone will break.",
  ),
  tale(
    9,
    "Adwoa is a term behind in math, and too embarrassed to tell anyone.",
    [:big_task, :alone, :ashamed],
    "When you climb a good tree, you are given a push.",
  ),
  tale(
    10,
    "Kwesi wants to put all of his savings into a stranger's scheme.",
    [:risk],
    "No one tests the depth of a river with both feet.",
  ),
]

fn tale(number: Size, story: Str, take truth: Truth, saying: Str) -> Approval {
  Approval { number, story, truth, saying }
}

// A saying is known by its words, so no two may be the same.
data Exception { under: Text, question: Question, answer: Bool, saying: Text }

pub type Memory {
  pub readonly approved: List<Approval> = [],
  pub readonly next_number: Size = 1,
  first_saying: Text,
  exceptions: List<Exception> = [],
  in_mind: Map<Text, Size> = Map(),  // The number of each saying's case in mind.
  reworded: Map<Question, Text> = Map(),
}

pub fn Memory.new() -> Memory {
  var memory = Memory { first_saying: tales[0].saying }
  memory.approve(tales[0])
  for told in tales[1..] { memory.learn(told, told.truth[told.truth.size - 1]) }
  memory
}

pub fn Memory.advice(self, truth: Truth) -> Text {
  var saying = copy @first_saying
  while @exceptions.first_where(
    next => next.under == saying and truth.has(next.question) == next.answer
  ) is some(exception) {
    saying = exception.saying
  }

  saying
}

pub fn Memory.words_of(self, question: Question) -> Text {
  @reworded.get(question) else question.words
}

// It's still the same question, so no answer or exception changes.
pub fn Memory.reword(edit self, question: Question, words: Str) { @reworded[question] = words }

pub fn Memory.saying_count(self) -> Size { @exceptions.size + 1 }

pub fn Memory.has_exception_for(self, question: Question) -> Bool {
  @exceptions.any(exception => exception.question == question)
}

// The questions that the dilemma's advice rests on, in the order that they come up.
pub fn Memory.path(self, truth: Truth) -> List<Question> {
  var saying = copy @first_saying, path = List<Question>()
  for exception in @exceptions {
    if exception.under != saying { continue }
    path.push_unique(exception.question)
    if truth.has(exception.question) == exception.answer { saying = exception.saying }
  }

  path
}

// The cases that are approved for the same saying as this one, other than itself.
pub fn Memory.others(self, case: Approval) -> List<Approval> {
  @approved.filter(other => other.saying == case.saying and other.number != case.number)
}

// The case that a lesson about this one is set against, if there is any.
pub fn Memory.in_mind_against(self, case: Approval) -> Approval? {
  others = @others(case)
  others.first_where(other => @in_mind.get(case.saying) == other.number)
    else others.min_by(other => other.number)
}

pub fn Memory.must_stay(self, case: Approval) -> Bool {
  @others(case).is_empty()
    and (case.saying == @first_saying or @exceptions.any(next => next.under == case.saying))
}

// Whether the question separates the case from every other that's approved for the same advice.
pub fn Memory.separates(self, case: Approval, question: Question) -> Bool {
  @others(case).all(other => other.truth.has(question) != case.truth.has(question))
}

// Keeps a new case, or one that has been rethought.
pub fn Memory.approve(edit self, case: Approval) {
  _ = @in_mind.get_or_insert(case.saying, case.number)
  at = @approved.find_where(known => known.number == case.number) else {
    @next_number += 1
    return @approved.push(case)
  }

  was = replace(edit @approved[at], case)
  if was.saying != case.saying { @leave(was) }
}

pub fn Memory.forget(edit self, case: Approval) {
  @approved.retain(known => known.number != case.number)
  @leave(case)
}

fn Memory.leave(edit self, case: Approval) {
  if @in_mind_against(case) is some(next) {
    @in_mind[case.saying] = next.number
  } else {
    @exceptions.retain(exception => exception.saying != case.saying)
  }
}

// The case's saying takes the place of the one that it had.
pub fn Memory.replace_saying(edit self, case: Approval) {
  was = @advice(case.truth)
  if @first_saying == was { @first_saying = case.saying }
  for edit exception in @exceptions {
    if exception.under == was { exception.under = case.saying }
    if exception.saying == was { exception.saying = case.saying }
  }

  @approve(case)
}

pub fn Memory.learn(edit self, case: Approval, question: Question) {
  under = @advice(case.truth)
  @exceptions.push(Exception {
    under,
    question,
    answer: case.truth.has(question),
    saying: case.saying,
  })

  @approve(case)
}
