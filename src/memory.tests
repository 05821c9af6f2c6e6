// What a family remembers of its book: a plain model, which shares no code with the program.
// It knows the whole truth about each dilemma, so it never has to ask anything.

// Anansi's nine questions, and then three facts that only a family brings up. There are few, so
// that dilemmas often share them.
pub table Question | words: Str {
  quarrel          | "Is there bad feeling between you and someone else"
  at_fault         | "Was it you who did the harm"
  meant_well       | "Were you trying to help when it happened"
  revenge          | "Are you tempted to get even"
  sharing          | "Are you quarreling over something that you share"
  big_task         | "Is there a long or heavy task ahead of you"
  alone            | "Are you trying to do it with no help"
  ashamed          | "Are you ashamed to ask"
  risk             | "Are you thinking of risking something that you can't get back"
  raining          | "Is it raining"
  lost             | "Isn't something lost"
  market           | "Is it market day"
}

// The questions whose answer is yes.
pub type Truth = List<Question>

pub data Approval { story: Text, truth: Truth, saying: Text }

// Each tale's last yes is the difference that it was learned from.
pub const tales: List<Approval> = [
  tale(
    "Ama can't decide which of two good schools to go to.",
    [],
    "One head does not hold a council.",
  ),
  tale(
    "Kofi's best friend snapped at him, and he wonders if they're still friends.",
    [:quarrel],
    "Even the teeth and the tongue fall out.",
  ),
  tale(
    "Yaw said something cruel to his sister last week, and never took it back.",
    [:quarrel, :at_fault],
    "It is not wrong to go back for what you forgot.",
  ),
  tale(
    "Abena chipped Grandmother's best bowl while washing up, and was scolded.",
    [:quarrel, :at_fault, :meant_well],
    "The one who fetches the water is the one who breaks the pot.",
  ),
  tale(
    "A classmate tore Kwame's drawing, and Kwame plans to tear one of hers.",
    [:quarrel, :revenge],
    "Let no one bite another.",
  ),
  tale(
    "Efua and her brother argue every night over whose turn it is with the radio.",
    [:quarrel, :sharing],
    "Two crocodiles share one stomach, yet they fight over food.",
  ),
  tale(
    "Akosua and her cousins have a whole field to weed, and it looks endless.",
    [:big_task],
    "Little by little, the chicken drinks water.",
  ),
  tale(
    "Kojo is cooking the whole feast himself, and hasn't thought of asking anyone.",
    [:big_task, :alone],
    "A tree that faces the wind alone will break.",
  ),
  tale(
    "Adwoa is a term behind in math, and too embarrassed to tell anyone.",
    [:big_task, :alone, :ashamed],
    "When you climb a good tree, you are given a push.",
  ),
  tale(
    "Kwesi wants to put all of his savings into a stranger's scheme.",
    [:risk],
    "No one tests the depth of a river with both feet.",
  ),
]

fn tale(story: Str, take truth: Truth, saying: Str) -> Approval {
  Approval { story, truth, saying }
}

// A saying is known by its words, so no two may be the same.
data Exception { under: Text, question: Question, answer: Bool, saying: Text }

pub type Memory { pub readonly approved: List<Approval>, exceptions: List<Exception> = [] }

pub fn Memory.new() -> Memory {
  var memory = Memory { approved: [tales[0]] }
  for told in tales[1..] { memory.learn(told, told.truth[told.truth.size - 1]) }
  memory
}

pub fn Memory.advice(self, truth: Truth) -> Text {
  var saying = copy tales[0].saying
  while @exceptions.first_where(
    next => next.under == saying and truth.has(next.question) == next.answer
  ) is some(exception) {
    saying = exception.saying
  }

  saying
}

// Whether the question separates the dilemma from every case that's approved for the same advice.
pub fn Memory.separates(self, truth: Truth, question: Question) -> Bool {
  saying = @advice(truth)
  @approved.all(case => case.saying != saying or case.truth.has(question) != truth.has(question))
}

pub fn Memory.approve(edit self, case: Approval) { @approved.push(case) }

pub fn Memory.learn(edit self, case: Approval, question: Question) {
  under = @advice(case.truth)
  @exceptions.push(Exception {
    under,
    question,
    answer: case.truth.has(question),
    saying: case.saying,
  })

  @approve(case)
}
