// A made-up family talks with the real program. It knows the truth about each of its dilemmas,
// answers whatever it's asked, and holds Anansi to the spec by what he prints.
import random
import server/scenarios { HostProcess, becomes_true, power_loss, run_command, start_command }
import ./main
import ./memory { Approval, Memory, Question, Truth, tales }

// A dilemma is like one of the tales, with a few more answers of yes. With no `differences` to
// offer, the family approves the advice.
data Trouble {
  like: Tale,
  also: HisQuestion?,
  facts: [Bool; 3],
  differences: Differences,
  misspells: Bool,          // Whether it gets the saying wrong, and so turns down a read-back.
  slips: Bool,              // Whether it gives each answer wrongly, and then says `oops`.
  patience: Patience?,      // How many of a lesson's questions the family will answer.
  departure: Departure,     // How it leaves a lesson that isn't learned.
  left_before: Departure?,  // How it leaves beforehand, if it does.
  retells: Size?,           // Which approved dilemma it tells again first, counting back.
}

type Patience = Int where 0 <= it <= 3
type Departure = skip | quit | end_of_input | kill | power_cut

type Tale = Int where 0 <= it < 10
type HisQuestion = Int where 0 <= it < 9
type Fact = Int where 0 <= it < 3
type Difference = fact(Fact) | his(HisQuestion)
type Differences = List<Difference> where it.size <= 3
type Troubles = List<Trouble> where it.size <= 12

fn Difference.question(self) -> Question {
  match self {
    :his(at) => Question.all[at]
    :fact(at) => Question.all[9 + at]
  }
}

fn Trouble.truth(self) -> Truth {
  var truth = copy tales[@like].truth
  if @also is some(at) { truth.push(Difference.his(at).question()) }
  for at in 0..3 {
    if @facts[at] { truth.push(Difference.fact(at).question()) }
  }

  truth
}

// What has come up, so that a test can show that it tried everything.
type Event =
  | said_yes(Question)
  | learned(is_his_question: Bool, answer: Bool)
  | refused(is_his_question: Bool)
  | asked_about_second_case
  | retold(is_tale: Bool)
  | began_again
  | left_at_read_back
  | left_at_own_case
  | left_at_approved_case(Departure)

type Dropped {}

type Family {
  anansi: HostProcess,
  heard: Text = "",
  lines_typed: Size = 0,
  patience: Int? = none,
  slips: Bool = false,
  memory: Memory = Memory(),
  asked: Set<(Text, Question)> = Set(),  // Each is a story, and a question that it has answered.
  events: List<Event> = [],
}

const prompt_endings = ["(yes/no)\n", "one line.\n", "better?\n", "words?\n", "the other.\n"]

fn start_visit() -> HostProcess {
  anansi = start_command("")
  expect becomes_true(5s, () => anansi.stdout().ends_with("one line.\n"))
  anansi
}

// Types a line, and waits for the next prompt.
fn Family.say(edit self, line: Str) {
  from = @anansi.stdout().size
  @anansi.type_text("{line}\n")
  expect becomes_true(5s, () => prompt_endings.any(end => @anansi.stdout()[from..].ends_with(end)))
  @heard = @anansi.stdout()[from..]
  @lines_typed += 1
}

// Gives the same words in a way that varies from one time to the next.
fn Family.somehow(self, words: Str) -> Text {
  match @lines_typed % 8 {
    0 => "{words}?"
    1 => words.upper_ascii()
    2 => " {words.lower_ascii().replace(" ", "  ")} "
    3 => "“{words.replace("'", "’")}”"
    4 => "« {words.replace("'", "´")}！ »"
    5 => "{words.replace(" ", " \u{200c}")}\u{fe0f}"
    6 => words.replace(",", " ,")
    else => "{words}!"
  }
}

// The first line that's set in from the margin, which is a saying or another case's story.
fn Family.quoted(self) -> Text? {
  (try @heard.lines().first_where(line => line.starts_with("    "))).trim()
}

// The approved case that Anansi has just spoken of.
fn Family.named_case(self) -> Approval {
  start = @quoted() else panic("he names a case")
  @memory.approved.first_where(case => case.story.starts_with(start))
    else panic("he only names approved cases")
}

fn Family.question_heard(self) -> Question {
  said = @heard
    .replace("\n", " ")
    .replace("’", "'")
    .replace("´", "'")
    .replace("\u{200c}", "")
    .lower_ascii()
  Question.all.first_where(known => said.contains(known.words.lower_ascii()))
    else panic("Anansi only asks his own questions and the family's")
}

fn Family.answer_about(edit self, story: Str, truth: Truth) {
  question = @question_heard()
  expect not @asked.has((story, question))
  @asked.add((story, question))

  if truth.has(question) { @events.push(:said_yes(question)) }
  @say(if truth.has(question) != @slips { "yes" } else { "no" })
  if @slips { @say("oops") }
}

// Returns the saying that's offered.
fn Family.consult(edit self, story: Str, truth: Truth) -> Text {
  @say(story)
  while not @heard.contains("Does that fit?") { @answer_about(story, truth) }
  (@quoted() else panic("advice has a saying")).trim_chars("\"")
}

fn Family.is_at_read_back(self) -> Bool {
  @heard.ends_with("Shall I put it in the pot? (yes/no)\n")
}

// Returns whether Anansi accepted the difference.
fn Family.offer(edit self, story: Str, trouble: Trouble, question: Question) -> Bool {
  truth = trouble.truth()
  @say(@somehow(question.words) + ["", " (yes/no)", "(YES/No)?"][@lines_typed % 3])
  while @heard.ends_with("(yes/no)\n") {
    if @patience == 0 {
      @events.push(
        if @is_at_read_back() {
          :left_at_read_back
        } else if @quoted() is none {
          :left_at_own_case
        } else {
          :left_at_approved_case(trouble.departure)
        }
      )
      fail Dropped {}
    }

    if @is_at_read_back() { return true }
    @patience = @patience.map(left => left - 1)
    if @quoted() is not none {
      other = @named_case()
      expect other.saying == @memory.advice(truth)
      if @heard.contains("this case too") { @events.push(:asked_about_second_case) }
      @answer_about(other.story, other.truth)
    } else {
      @answer_about(story, truth)
    }
  }

  false
}

fn Family.begin_lesson(edit self, offered: Str, saying: Str) {
  @say("no")
  @say(if @lines_typed % 2 == 0 { "“{saying}”" } else { copy saying })
  @say("It means something.")

  // The case that he had in mind is the one that the saying was learned from.
  expect @memory.approved.first_where(case => case.saying == offered) == @named_case()
}

fn Family.check_read_back(self, saying: Str, question: Question, truth: Truth) {
  answers = if truth.has(question) {
    "Yes for your case, and no"
  } else {
    "No for your case, and yes"
  }

  expect @is_at_read_back() and @quoted() == "\"{saying}\"" and @question_heard() == question
  expect @heard.contains("It means something.") and @heard.contains(answers)
}

fn Family.bring(edit self, story: Str, trouble: Trouble) {
  truth = trouble.truth()
  offered = @consult(story, truth)
  expect offered == @memory.advice(truth)
  if trouble.differences.is_empty() {
    @say("yes")
    return @memory.approve(Approval { story, truth, saying: offered })
  }

  saying = "Saying for {story}"
  typed = if trouble.misspells { "Sayign for {story}" } else { copy saying }
  @begin_lesson(offered, typed)
  for difference in trouble.differences {
    question = difference.question()
    is_accepted = @offer(story, trouble, question)
    expect is_accepted == @memory.separates(truth, question)

    is_his_question = difference is :his(_)
    if is_accepted {
      @check_read_back(typed, question, truth)
      if trouble.misspells {
        @begin_lesson(offered, saying)
        @say(@somehow(question.words))
        @check_read_back(saying, question, truth)
        @events.push(:began_again)
      }

      @say("yes")
      expect @heard.contains("Into the pot")
      @events.push(:learned(is_his_question, truth.has(question)))
      return @memory.learn(Approval { story, truth, saying }, question)
    }

    // A refusal names a case that really is in the way.
    rival = @named_case()
    expect rival.saying == offered and rival.truth.has(question) == truth.has(question)
    @events.push(:refused(is_his_question))
  }

  fail Dropped {}
}

// Tells an approved dilemma in its own words. Its advice must come straight back.
fn Family.retell(edit self, how_far_back: Size) {
  at = @memory.approved.size - 1 - how_far_back % @memory.approved.size
  case = copy @memory.approved[at]
  @say(@somehow(case.story))
  expect @quoted() == "\"{case.saying}\"" and @heard.ends_with("one line.\n")
  @events.push(:retold(at < tales.size))
}

fn Family.leave(edit self, how: Departure) {
  match how {
    :skip => return @say("skip")
    :quit => @anansi.type_text("quit\n")
    :end_of_input => @anansi.close_input()
    :kill => @anansi.signal(:kill)
    :power_cut => power_loss()
  }

  exit_code = @anansi.wait_for_exit(5s)
  if how is :quit | :end_of_input { expect exit_code == 0 }
  @anansi = start_visit()
}

fn live_through(troubles: [Trouble]) -> List<Event> {
  var family = Family { anansi: start_visit() }
  for trouble in troubles {
    if trouble.left_before is some(how) { family.leave(how) }
    if trouble.retells is some(how_far_back) { family.retell(how_far_back) }

    // A story that's dropped is told again next time, and may then have other answers.
    story = "Case {family.memory.approved.size}, as it happened."
    family.patience = trouble.patience
    family.slips = trouble.slips
    family.bring(story, trouble) catch Dropped(_) {
      family.leave(trouble.departure)
      family.asked.retain(((about, _)) => about != story)
    }
  }

  // The book has just the cases that were approved.
  count = family.memory.approved.size
  expect run_command("--book").stdout.contains(" sayings, {count} cases\n")

  // Each is told in new words, so that Anansi has to work out the advice and can't recall it.
  events = copy family.events
  for case in copy family.memory.approved {
    expect family.consult("Again: {case.story}", case.truth) == case.saying
    family.say("skip")
  }

  events
}

test "Anansi keeps his three promises to any family" (troubles: Troubles) with scenarios {
  set_time_limit(120s)
  scenarios.run(main.main, autostart: false, () => { _ = live_through(troubles) })
}

fn some_trouble(edit rng: random.Rng) -> Trouble {
  // The extra yes is often offered, since it's the likeliest of his questions to be accepted.
  extra: HisQuestion = rng.below(9)
  var differences = List<Difference>()
  for _ in 0..rng.below(4) {
    differences.push(match rng.below(4) {
      0 => :his(extra)
      1 => :his(rng.below(9))
      else => :fact(rng.below(3))
    })
  }

  Trouble {
    like: rng.below(10),
    also: if rng.chance(0.7) { extra } else { none },
    facts: [rng.chance(0.5), rng.chance(0.5), rng.chance(0.5)],
    differences,
    misspells: rng.chance(0.3),
    slips: rng.chance(0.3),
    patience: if rng.chance(0.4) { rng.below(4) } else { none },
    departure: rng.choice(Departure.all) else panic("there are departures"),
    left_before: if rng.chance(0.2) { rng.choice(Departure.all) } else { none },
    retells: if rng.chance(0.3) { rng.below(100) } else { none },
  }
}

// A generated family is short-lived, and may miss some turns of the conversation. This one doesn't.
test "he keeps them to a long-lived family, which meets every turn of events" with scenarios {
  set_time_limit(120s)

  // Chance seldom makes a difference of a no, to one of his questions or theirs, so these do.
  first = Trouble {
    like: 0,
    also: 1,
    facts: [true, true, false],
    differences: [:fact(0)],
    misspells: false,
    slips: true,
    patience: none,
    departure: :skip,
    left_before: none,
    retells: none,
  }

  var troubles: List<Trouble> = [
    copy first,
    Trouble { ..first, also: none, differences: [:his(1)] },
    Trouble { ..first, facts: [true, false, false], differences: [:fact(1)] },
  ]
  var rng = random.new(1)
  for _ in 0..200 { troubles.push(some_trouble(edit rng)) }

  scenarios.run(main.main, autostart: false, () => {
    events = live_through(troubles)
    for question in Question.all { expect events.has(:said_yes(question)) }
    for is_his in [true, false] {
      expect events.has(:learned(is_his, true)) and events.has(:learned(is_his, false))
      expect events.has(:refused(is_his))
    }

    expect events.has(:asked_about_second_case) and events.has(:left_at_own_case)
    expect events.has(:began_again) and events.has(:left_at_read_back)
    expect events.has(:retold(true)) and events.has(:retold(false))
    for how in Departure.all { expect events.has(:left_at_approved_case(how)) }
  })
}
