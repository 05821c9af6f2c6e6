// A made-up family talks with the real program. It knows the truth about each of its dilemmas,
// answers whatever it's asked, and holds Anansi to the spec by what he prints.
import server/scenarios { HostProcess, becomes_true, start_command }
import ./main

// There are few facts, so that dilemmas often share them.
type Fact = Int where 0 <= it < 3

// Of Anansi's own questions, only the one about bad feeling ever gets a yes.
data Truth { is_quarrel: Bool, facts: [Bool; 3] }

// With no `differences` to offer, the family approves the advice.
data Trouble { truth: Truth, differences: Differences, is_new_visit: Bool }
type Differences = List<Fact> where it.size <= 3
type Troubles = List<Trouble> where it.size <= 12

type Family {
  anansi: HostProcess,
  heard: Text = "",
  truths: Map<Text, Truth> = Map(),
  asked: Set<(Text, Text)> = Set(),
  approved: List<(Text, Text)> = [],  // Each is a story and its saying.
}

const prompt_endings = ["(yes/no)\n", "one line.\n", "better?\n", "words?\n", "the other.\n"]
const tale_truth = Truth { is_quarrel: false, facts: [false, false, false] }

fn start_visit() -> HostProcess {
  anansi = start_command("")
  expect becomes_true(5s, () => anansi.stdout().ends_with("one line.\n"))
  anansi
}

// Types a line, and waits for the next prompt.
fn Family.say(edit self, line: Str) {
  from = @anansi.stdout().size
  @anansi.type_text("{line}\n")
  expect becomes_true(5s, () => prompt_endings.any(end => @anansi.stdout()[from..].ends_with(end)))
  @heard = @anansi.stdout()[from..]
}

fn Family.last_line(self) -> Text { @heard.lines().last() else panic("there's always a prompt") }

// The first line that's set in from the margin, which is a saying or another case's story.
fn Family.quoted(self) -> Text? {
  (try @heard.lines().first_where(line => line.starts_with("    "))).trim()
}

fn Family.answer_about(edit self, story: Str) {
  question = @last_line()
  expect not @asked.has((story, question))
  @asked.add((story, question))

  truth = @truths.get(story) else tale_truth
  is_yes = match question.strip_prefix("Fact ") {
    some(rest) => truth.facts[rest[..1].to_int() else panic("a fact has a number")]
    none => truth.is_quarrel and question.contains("bad feeling")
  }

  @say(if is_yes { "yes" } else { "no" })
}

// Returns the saying that's offered.
fn Family.consult(edit self, story: Str, truth: Truth) -> Text {
  @truths[story] = truth
  @say(story)
  while not @heard.contains("Does that fit?") { @answer_about(story) }
  @quoted() else panic("advice has a saying")
}

// Returns whether Anansi accepted the difference.
fn Family.offer(edit self, story: Str, fact: Fact) -> Bool {
  @say(if @asked.size % 2 == 0 { "Fact {fact}?" } else { "Fact  {fact}" })
  while @heard.ends_with("(yes/no)\n") { @answer_about(@quoted() else story) }
  @heard.contains("Into the pot")
}

fn Family.bring(edit self, story: Str, trouble: Trouble) {
  offered = @consult(story, trouble.truth)
  if trouble.differences.is_empty() {
    @say("yes")
    return @approved.push((story, offered))
  }

  var rivals = @approved
    .filter(((_, saying)) => saying == offered)
    .map(((other, _)) => { @truths.get(other) else panic("every story has its truth") })
  if not offered.contains("Saying for") { rivals.push(tale_truth) }

  for line in ["no", "Saying for {story}", "It means something."] { @say(line) }
  for fact in trouble.differences {
    is_accepted = @offer(story, fact)
    expect is_accepted == rivals.all(rival => rival.facts[fact] != trouble.truth.facts[fact])
    if is_accepted { return @approved.push((story, "\"Saying for {story}\"")) }
  }

  @say("skip")
}

test "Anansi keeps his three promises to any family" (troubles: Troubles) with scenarios {
  set_time_limit(120s)
  scenarios.run(main.main, autostart: false, () => {
    var family = Family { anansi: start_visit() }
    for number, trouble in troubles {
      if trouble.is_new_visit {
        family.anansi.signal(:kill)
        _ = family.anansi.wait_for_exit(5s)
        family.anansi = start_visit()
      }

      family.bring("Case {number}", trouble)
    }

    // Each is told in new words, so that Anansi has to work out the advice and can't recall it.
    for (story, saying) in copy family.approved {
      truth = copy (family.truths.get(story) else panic("every story has its truth"))
      expect family.consult("{story} again", truth) == saying
      family.say("skip")
    }
  })
}
