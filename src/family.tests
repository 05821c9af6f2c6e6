// A made-up family talks with the real program. It knows the truth about each of its dilemmas,
// answers whatever it's asked, and holds Anansi to the spec by what he prints.
import random
import server/scenarios {
  HostProcess, becomes_true, power_loss, read_file, run_command, start_command,
}
import ./main
import ./memory { Approval, Memory, Question, Truth, fact_count, his_question_count, tales }

// One turn with Anansi: a few errands, and then a matter that he gives advice on. With no
// `differences` to offer, the family approves that advice.
data Sitting { errands: Errands, matter: Matter, differences: Differences, manner: Manner }

// Here and below, an approved case is picked by counting back from the newest.
type Errand =
  | leave(Departure)
  | retell(how_far_back: Size)
  | forget(how_far_back: Size)
  | reword(Reword)

// Which case, which question on its list, and which one's words are tried first.
data Reword { how_far_back: Size, place: Size, taken: Size }

type Matter = tell(Trouble) | rethink(how_far_back: Size, turns: Turns)

// A new dilemma is like one of the tales, with a few more answers of yes.
data Trouble { like: Tale, also: HisQuestion?, facts: [Bool; fact_count] }

// How the family goes about a sitting.
data Manner {
  misspells: Bool = false,       // Whether it gets its words wrong, and so turns down a read-back.
  slips: Bool = false,           // Whether it gives each answer wrongly, and then says `oops`.
  patience: Patience? = none,    // How many more of a lesson's questions it will answer.
  departure: Departure = :skip,  // How it leaves what it doesn't finish.
}

type Patience = Int where 0 <= it <= 3
type Departure = skip | quit | end_of_input | kill | power_cut

// One of the model's questions. As two cases, the few facts are generated as often as his own.
type Topic = fact(Fact) | his(HisQuestion)

type Tale = Int where 0 <= it < tales.size
type HisQuestion = Int where 0 <= it < his_question_count
type Fact = Int where 0 <= it < fact_count

type Differences = List<Topic> where it.size <= 3  // What the family offers in a lesson, in order.
type Turns = List<Topic> where it.size <= 3        // The answers that it now sees were wrong.
type Errands = List<Errand> where it.size <= 4
type Sittings = List<Sitting> where it.size <= 12

fn Topic.question(self) -> Question {
  match self {
    :his(at) => Question.all[at]
    :fact(at) => Question.all[his_question_count + at]
  }
}

fn Trouble.truth(self) -> Truth {
  var truth = copy tales[@like].truth
  if @also is some(at) { truth.push(Topic.his(at).question()) }
  for at in 0..fact_count {
    if @facts[at] { truth.push(Topic.fact(at).question()) }
  }

  truth
}

// What has come up, so that a test can show that it tried everything.
type Event =
  | said_yes(Question)
  | learned(is_his_question: Bool, answer: Bool)
  | refused(is_his_question: Bool)
  | asked_about_second_case
  | retold(is_tale: Bool)
  | began_again
  | left_at_read_back
  | left_at_own_case
  | left_at_approved_case(Departure)
  | forgot(saying_went: Bool)
  | told_of_hidden_question
  | refused_to_forget
  | refused_to_turn
  | rethought(is_lesson: Bool, saying_went: Bool)
  | replaced_saying
  | left_rethink(Departure)
  | reworded(Question)
  | refused_wording
  | left_rewording(Departure)

type Dropped {}

type Family {
  anansi: HostProcess,
  heard: Text = "",
  lines_typed: Size = 0,
  manner: Manner = Manner {},
  memory: Memory = Memory(),
  asked: Set<(Text, Question)>,  // Each is a story and a question that it answered, oldest first.
  events: List<Event> = [],
}

// Each tale answered its difference first, and then the other questions on its way.
fn asked_of_tales() -> Set<(Text, Question)> {
  memory = Memory()
  var asked = Set<(Text, Question)>()
  for tale in tales {
    for question in tale.truth.last_items(1) { asked.add((tale.story, question)) }
    for question in memory.path(tale.truth) { asked.add((tale.story, question)) }
  }

  asked
}

const prompt_endings = [
  "(yes/no)\n", "one line.\n", "better?\n", "words?\n", "the other.\n", "none.\n", "read?\n",
]

fn start_visit() -> HostProcess {
  anansi = start_command("")
  expect becomes_true(5s, () => anansi.stdout().ends_with("one line.\n"))
  anansi
}

// Types a line, and waits for the next prompt.
fn Family.say(edit self, line: Str) {
  from = @anansi.stdout().size
  @anansi.type_text("{line}\n")
  expect becomes_true(5s, () => prompt_endings.any(end => @anansi.stdout()[from..].ends_with(end)))
  @heard = @anansi.stdout()[from..]
  @lines_typed += 1
}

// Gives the same words in a way that varies from one time to the next.
fn Family.somehow(self, words: Str) -> Text {
  match @lines_typed % 10 {
    0 => "{words}?"
    1 => words.upper_ascii()
    2 => " {words.lower_ascii().replace(" ", "  ")} "
    3 => "“{words.replace("'", "’")}”"
    4 => "« {words.replace("'", "´")}！ »"
    5 => "{words.replace(" ", " \u{200c}")}\u{fe0f}"
    6 => words.replace(",", " ,")
    7 => words.replace("'", "\"")
    8 => words.replace("'", " » ")
    else => "{words}!"
  }
}

// The first line that's set in from the margin, which is a saying or another case's story.
fn Family.quoted(self) -> Text? {
  (try @heard.lines().first_where(line => line.starts_with("    "))).trim()
}

// The approved case that Anansi has just spoken of.
fn Family.named_case(self) -> Approval {
  start = @quoted() else panic("he names a case")
  @memory.approved.first_where(case => case.story.starts_with(start))
    else panic("he only names approved cases")
}

fn Family.question_heard(self) -> Question { @question_in(@heard) }

fn Family.question_in(self, text: Str) -> Question {
  said = text
    .replace("\n", " ")
    .replace("’", "'")
    .replace("´", "'")
    .replace("\"", "'")
    .replace(" » ", "'")
    .replace("\u{200c}", "")
    .lower_ascii()
  Question.all.first_where(known => said.contains(@memory.words_of(known).lower_ascii()))
    else panic("Anansi only asks his own questions and the family's")
}

fn Family.answer_about(edit self, story: Str, truth: Truth) {
  question = @question_heard()
  expect not @asked.has((story, question))
  @asked.add((story, question))

  if truth.has(question) { @events.push(:said_yes(question)) }
  @say(if truth.has(question) != @manner.slips { "yes" } else { "no" })
  if @manner.slips { @say("oops") }
}

// Answers his questions, and returns the saying that's offered.
fn Family.consult(edit self, story: Str, truth: Truth) -> Text {
  while not @heard.contains("Does that fit?") { @answer_about(story, truth) }
  (@quoted() else panic("advice has a saying")).trim_chars("\"")
}

fn Family.is_at_read_back(self) -> Bool {
  @heard.ends_with("Shall I put it in the pot? (yes/no)\n")
}

// Returns whether Anansi accepted the difference.
fn Family.offer(edit self, case: Approval, question: Question) -> Bool {
  @say(@somehow(@memory.words_of(question)) + ["", " (yes/no)", "(YES/No)?"][@lines_typed % 3])
  while @heard.ends_with("(yes/no)\n") {
    if @manner.patience == 0 {
      @events.push(
        if @is_at_read_back() {
          :left_at_read_back
        } else if @quoted() is none {
          :left_at_own_case
        } else {
          :left_at_approved_case(@manner.departure)
        }
      )
      fail Dropped {}
    }

    if @is_at_read_back() { return true }
    @manner.patience = @manner.patience.map(left => left - 1)
    if @quoted() is not none {
      other = @named_case()
      expect @memory.others(case).has(other)
      if @heard.contains("this case too") { @events.push(:asked_about_second_case) }
      @answer_about(other.story, other.truth)
    } else {
      @answer_about(case.story, case.truth)
    }
  }

  false
}

fn Family.turn_down(edit self, saying: Str) {
  @say("no")
  @say(if @lines_typed % 2 == 0 { "“{saying}”" } else { copy saying })
  @say("It means something.")
}

fn Family.begin_lesson(edit self, case: Approval, saying: Str) {
  @turn_down(saying)
  expect @memory.in_mind_against(case) == @named_case()
}

fn Family.check_read_back(self, saying: Str, question: Question, truth: Truth) {
  answers = if truth.has(question) {
    "Yes for your case, and no"
  } else {
    "No for your case, and yes"
  }

  expect @is_at_read_back() and @quoted() == "\"{saying}\"" and @question_heard() == question
  expect @heard.contains("It means something.") and @heard.contains(answers)
}

// Goes on from a dilemma's story, or from "none" in a rethink, until the case is kept.
fn Family.bring(edit self, number: Size, story: Str, truth: Truth, differences: Differences) {
  offered = @consult(story, truth)
  expect offered == @memory.advice(truth)
  case = Approval { number, story, truth, saying: offered }
  if differences.is_empty() {
    @say("yes")
    return @memory.approve(case)
  }

  saying = "Saying at line {@lines_typed}"
  typed = if @manner.misspells { saying.replace("Saying", "Sayign") } else { copy saying }
  if @memory.others(case).is_empty() {
    if @manner.misspells { @turn_down(typed) }
    @turn_down(saying)
    expect @quoted() == "\"{saying}\"" and @heard.contains("this one will take its place")
    if @manner.patience == 0 { fail Dropped {} }

    @say("yes")
    @events.push(:replaced_saying)
    return @memory.replace_saying(Approval { ..case, saying })
  }

  @begin_lesson(case, typed)
  for difference in differences {
    question = difference.question()
    is_accepted = @offer(case, question)
    expect is_accepted == @memory.separates(case, question)

    is_his_question = difference is :his(_)
    if is_accepted {
      @check_read_back(typed, question, truth)
      if @manner.misspells {
        @begin_lesson(case, saying)
        @say(@somehow(@memory.words_of(question)))
        @check_read_back(saying, question, truth)
        @events.push(:began_again)
      }

      @say("yes")
      expect @heard.contains("Into the pot")
      @events.push(:learned(is_his_question, truth.has(question)))
      return @memory.learn(Approval { ..case, saying }, question)
    }

    // A refusal names a case that really is in the way.
    rival = @named_case()
    expect @memory.others(case).has(rival) and rival.truth.has(question) == truth.has(question)
    expect @heard.contains("rethink {rival.number}.") == (@memory.in_mind_against(case) != rival)
    @events.push(:refused(is_his_question))
  }

  fail Dropped {}
}

fn Family.case_back(self, how_far_back: Size) -> Approval {
  @memory.approved[@memory.approved.size - 1 - how_far_back % @memory.approved.size]
}

// Tells an approved dilemma in its own words. Its advice must come straight back.
fn Family.retell(edit self, case: Approval) {
  @say(@somehow(case.story))
  expect @quoted() == "\"{case.saying}\"" and @heard.ends_with("one line.\n")
  expect @heard.contains("say rethink {case.number}.")
  @events.push(:retold(case.number <= tales.size))
}

// Gives `rethink` or `forget`. Returns whether the case's saying would go if the case left.
fn Family.call_up(edit self, command: Str, case: Approval) -> Bool {
  @say(@somehow("{command} {case.number}"))
  expect @named_case() == case and @heard.contains("\"{case.saying}\"")

  would_go = @memory.others(case).is_empty() and not @memory.must_stay(case)
  expect @heard.contains("the saying goes too") == would_go
  would_go
}

fn Family.forget(edit self, case: Approval) {
  saying_goes = @call_up("forget", case)
  expect @heard.contains("cannot do without") == @memory.must_stay(case)
  if @memory.must_stay(case) { return @events.push(:refused_to_forget) }

  @say("yes")
  @memory.forget(case)
  @events.push(:forgot(saying_goes))
  expect read_file("wisdom-pot/book.json")?.contains(case.story) == false
  @check_hidden_questions(case)

  @asked.retain(((about, _)) => about != case.story)
  @say(case.story)
  expect @consult(case.story, case.truth) == @memory.advice(case.truth)
  @say("skip")
}

// He must name just those of a forgotten case's questions that are kept, but aren't in the pages.
fn Family.check_hidden_questions(edit self, forgotten: Approval) {
  var hidden = List<(Size, Question)>()
  for (about, question) in @asked {
    if about != forgotten.story or @memory.has_exception_for(question) { continue }
    keepers = @memory.approved.filter(case => @asked.has((case.story, question)))
    if keepers.map(case => case.number).min() is some(number) { hidden.push((number, question)) }
  }

  notices = @heard.split_text("\nCase ").list()
  expect notices.size == 1 + hidden.size
  for at, (number, question) in hidden {
    notice = notices[1 + at]
    expect notice.starts_with("{number} still has") and notice.contains("say reword {number}.")
    expect @question_in(notice) == question
  }

  if not hidden.is_empty() { @events.push(:told_of_hidden_question) }
}

// Returns the questions in the list of a case's answers. It must have all that the family has
// given.
fn Family.read_list(edit self, case: Approval) -> List<Question> {
  (_, some(list)) = @heard.cut_text("answers:\n") else panic("he lists the answers")
  var listed = List<Question>()
  for line in list.lines().filter(line => line.starts_with("    ")) {
    question = @question_in(line)
    expect line.ends_with(if case.truth.has(question) { " Yes." } else { " No." })
    expect @asked.has((case.story, question))
    listed.push(question)
  }

  expect listed.starts_with(@memory.path(case.truth))
  expect @asked.count(((about, _)) => about == case.story) == listed.size
  listed
}

fn Family.rethink(edit self, case: Approval, turns: Turns, differences: Differences) {
  _ = @call_up("rethink", case)
  listed = @read_list(case)
  var truth = copy case.truth
  for turn in turns {
    question = turn.question()
    if listed.find(question) is some(at) {
      @say("{at + 1}")
      is_refused = @memory.must_stay(case) and @memory.path(case.truth).has(question)
      expect @heard.contains("cannot do without") == is_refused
      if is_refused {
        @events.push(:refused_to_turn)
        continue
      }
    }

    if truth.find(question) is some(at) { truth.remove(at) } else { truth.push(question) }
  }

  @say("none")
  was_only = @memory.others(case).is_empty()
  moves = @memory.advice(truth) != case.saying
  @bring(case.number, case.story, truth, differences) catch Dropped(_) {
    @leave(@manner.departure)
    @asked.retain(((about, question)) => about != case.story or listed.has(question))
    return @events.push(:left_rethink(@manner.departure))
  }

  @events.push(:rethought(not differences.is_empty(), was_only and moves))
}

fn Family.reword(edit self, plan: Reword) {
  case = @case_back(plan.how_far_back)
  @say(@somehow("reword {case.number}"))
  expect @named_case() == case
  listed = @read_list(case)
  if listed.is_empty() { return @say("none") }

  (question, taken) = (listed[plan.place % listed.size], listed[plan.taken % listed.size])
  @say("{plan.place % listed.size + 1}")
  if taken != question {
    @say(@somehow(@memory.words_of(taken)))
    expect @heard.contains("I have another question") and @question_heard() == taken
    @events.push(:refused_wording)
  }

  (was, now) = (@memory.words_of(question), "Is riddle {@lines_typed} so")
  if @manner.misspells {
    @say("Is ridlde so")
    @say("no")
  }

  @say(now)
  expect @question_heard() == question and @heard.contains("Now: {now}?\n")
  if @manner.patience == 0 {
    @leave(@manner.departure)
    @events.push(:left_rewording(@manner.departure))
  } else {
    @say("yes")
    @memory.reword(question, now)
    @events.push(:reworded(question))
    expect read_file("wisdom-pot/book.json")?.contains(was) == false
  }

  @say("reword {case.number}")
  expect @read_list(case) == listed
  @say("none")
}

fn Family.leave(edit self, how: Departure) {
  match how {
    :skip => return @say("skip")
    :quit => @anansi.type_text("quit\n")
    :end_of_input => @anansi.close_input()
    :kill => @anansi.signal(:kill)
    :power_cut => power_loss()
  }

  exit_code = @anansi.wait_for_exit(5s)
  if how is :quit | :end_of_input { expect exit_code == 0 }
  @anansi = start_visit()
}

fn Family.tell(edit self, trouble: Trouble, differences: Differences) {
  // A story that's dropped is told again next time, and may then have other answers.
  number = @memory.next_number
  story = "Case {number}, as it happened."
  @say(story)
  @bring(number, story, trouble.truth(), differences) catch Dropped(_) {
    @leave(@manner.departure)
    @asked.retain(((about, _)) => about != story)
  }
}

fn Family.sit(edit self, sitting: Sitting) {
  @manner = sitting.manner
  for errand in sitting.errands {
    match errand {
      :leave(how) => @leave(how)
      :retell(how_far_back) => @retell(@case_back(how_far_back))
      :forget(how_far_back) => @forget(@case_back(how_far_back))
      :reword(plan) => @reword(plan)
    }
  }

  match sitting.matter {
    :tell(trouble) => @tell(trouble, sitting.differences)
    :rethink(how_far_back, turns) => @rethink(@case_back(how_far_back), turns, sitting.differences)
  }
}

// The book must have just the cases that were approved, each with its advice and its answers.
fn Family.check_book(edit self) {
  sayings = @memory.saying_count().with_noun("saying", "sayings")
  cases = @memory.approved.size.with_noun("case", "cases")
  expect run_command("--book").stdout.contains(": {sayings}, {cases}\n")

  // Each is told in new words, so that Anansi has to work out the advice and can't recall it.
  for case in copy @memory.approved {
    @say("Again: {case.story}")
    expect @consult("Again: {case.story}", case.truth) == case.saying
    @say("skip")

    _ = @call_up("rethink", case)
    _ = @read_list(case)
    @say("skip")
  }
}

// Returns what came up in the sittings.
fn live_through(sittings: [Sitting]) -> List<Event> {
  var family = Family { anansi: start_visit(), asked: asked_of_tales() }
  for sitting in sittings { family.sit(sitting) }

  events = copy family.events
  family.check_book()
  events
}

test "Anansi keeps his three promises to any family" (sittings: Sittings) with scenarios {
  set_time_limit(120s)
  scenarios.run(main.main, autostart: false, () => { _ = live_through(sittings) })
}

fn some_topic(edit rng: random.Rng, is_his: Bool) -> Topic {
  if is_his { :his(rng.below(his_question_count)) } else { :fact(rng.below(fact_count)) }
}

fn some_departure(edit rng: random.Rng) -> Departure {
  rng.choice(Departure.all) else panic("there are departures")
}

// A sitting with a new dilemma, which may begin with leaving or with retelling an old one.
fn some_sitting(edit rng: random.Rng) -> Sitting {
  // The extra yes is often offered, since it's the likeliest of his questions to be accepted.
  extra: HisQuestion = rng.below(his_question_count)
  var differences = List<Topic>()
  for _ in 0..rng.below(4) {
    differences.push(match rng.below(4) {
      0 => :his(extra)
      1 => some_topic(edit rng, is_his: true)
      else => some_topic(edit rng, is_his: false)
    })
  }

  trouble = Trouble {
    like: rng.below(tales.size),
    also: if rng.chance(0.7) { extra } else { none },
    facts: [rng.chance(0.5), rng.chance(0.5), rng.chance(0.5)],
  }

  manner = Manner {
    misspells: rng.chance(0.3),
    slips: rng.chance(0.3),
    patience: if rng.chance(0.4) { rng.below(4) } else { none },
    departure: some_departure(edit rng),
  }

  var errands = List<Errand>()
  if rng.chance(0.2) { errands.push(:leave(some_departure(edit rng))) }
  if rng.chance(0.3) { errands.push(:retell(rng.below(100))) }
  Sitting { errands, matter: :tell(trouble), differences, manner }
}

fn lesson_with_slips(trouble: Trouble, difference: Topic) -> Sitting {
  manner = Manner { slips: true }
  Sitting { errands: [], matter: :tell(trouble), differences: [difference], manner }
}

// A generated family is short-lived, and may miss some turns of the conversation. This one doesn't.
test "he keeps them to a long-lived family, which meets every turn of events" with scenarios {
  set_time_limit(120s)

  // Chance seldom makes a difference of a no, to one of his questions or theirs, so these do.
  first = Trouble { like: 0, also: 1, facts: [true, true, false] }
  var sittings: List<Sitting> = [
    lesson_with_slips(first, :fact(0)),
    lesson_with_slips(Trouble { ..first, also: none }, :his(1)),
    lesson_with_slips(Trouble { ..first, facts: [true, false, false] }, :fact(1)),
  ]
  var rng = random.new(1)
  for _ in 0..200 { sittings.push(some_sitting(edit rng)) }

  scenarios.run(main.main, autostart: false, () => {
    events = live_through(sittings)
    for question in Question.all { expect events.has(:said_yes(question)) }
    for is_his in [true, false] {
      expect events.has(:learned(is_his, true)) and events.has(:learned(is_his, false))
      expect events.has(:refused(is_his))
    }

    expect events.has(:asked_about_second_case) and events.has(:left_at_own_case)
    expect events.has(:began_again) and events.has(:left_at_read_back)
    expect events.has(:retold(true)) and events.has(:retold(false))
    for how in Departure.all { expect events.has(:left_at_approved_case(how)) }
  })
}

// A sitting that may also forget a case, and often rethinks one in place of the new dilemma.
fn some_second_thought(edit rng: random.Rng) -> Sitting {
  var sitting = some_sitting(edit rng), turns = List<Topic>()
  for _ in 0..rng.below(4) {
    is_his = rng.chance(0.6)
    turns.push(some_topic(edit rng, is_his))
  }

  if rng.chance(0.15) { sitting.errands.push(:forget(rng.below(100))) }
  if rng.chance(0.6) { sitting.matter = :rethink(rng.below(100), turns) }
  sitting
}

test "he keeps them to a long-lived family that often changes its mind" with scenarios {
  set_time_limit(120s)
  var rng = random.new(1), sittings = List<Sitting>()
  for _ in 0..300 { sittings.push(some_second_thought(edit rng)) }

  scenarios.run(main.main, autostart: false, () => {
    events = live_through(sittings)
    for saying_went in [true, false] {
      expect events.has(:forgot(saying_went))
      for is_lesson in [true, false] { expect events.has(:rethought(is_lesson, saying_went)) }
    }

    expect events.has(:refused_to_forget) and events.has(:refused_to_turn)
    expect events.has(:replaced_saying) and events.has(:told_of_hidden_question)
    for how in Departure.all { expect events.has(:left_rethink(how)) }
  })
}

test "he keeps them to a long-lived family that often rewords its questions" with scenarios {
  set_time_limit(120s)
  var rng = random.new(1), sittings = List<Sitting>()
  for _ in 0..200 {
    plan = Reword { how_far_back: rng.below(100), place: rng.below(100), taken: rng.below(100) }
    var sitting = some_second_thought(edit rng)
    sitting.errands.push(:reword(plan))
    sittings.push(sitting)
  }

  scenarios.run(main.main, autostart: false, () => {
    events = live_through(sittings)
    expect events.has(:refused_wording)
    for question in Question.all { expect events.has(:reworded(question)) }
    for how in Departure.all { expect events.has(:left_rewording(how)) }
  })
}
