// `oops`, which turns the last answer.
import random
import server/scenarios { HostProcess, becomes_true, read_file, start_command }
import ./helpers { as_input, disagree, talk, with_tool }

const nothing_to_turn = "There is no answer that I can turn just now.\nGo on, I am listening.\n"

test "oops turns the last answer about a dilemma, and a second turns it back" with scenarios {
  with_tool(() => {
    expect talk("I shouted at Esi;y;y;oops;oops").contains("""
      Were you trying to help when it happened? (yes/no)
      Then the answer is no.
      Are you tempted to get even? (yes/no)
      Then the answer is yes.
      Were you trying to help when it happened? (yes/no)
      """)
  })
}

test "oops still works once he has offered advice, past lines that aren't replies" with scenarios {
  with_tool(() => {
    between = each("", "book", "help", "maybe", "y\u{1b}[D")
    said = talk("Two jobs;n;n;n;{between};{each("oops", "Oops!")};y")
    expect said.contains("Then the answer is yes.\nThen hear what the elders say:\n\n    \"No one")
    expect talk("Two jobs").contains("stands:\n\n    \"No one tests the depth")
  })
}

test "oops turns a slip that blocked a true difference, and that's saved at once" with scenarios {
  with_tool(() => {
    anansi = start_command("")
    anansi.type_text(as_input("{disagree};Is it far;y;y;yes;oops;"))
    expect becomes_true(1s, () => anansi.stdout().contains("Then the answer is no.\nHere is what"))
    scenarios.power_loss()

    said = talk("{disagree};Is it far;y")
    expect said.contains("Is it far? (yes/no)\nHere is what I have heard:")
    expect said.count("Is it far? (yes/no)") == 1
  })
}

test "oops turns the answer about my own case, when that was the last" with scenarios {
  with_tool(() => {
    // The case in mind answered this in an earlier lesson, so the read-back comes at once.
    _ = talk("{disagree};Is it far;n;n")
    said = talk("{disagree};Is it far;y;oops;oops;y;book")
    expect said.contains("in the pot? (yes/no)\nThen the answer is no.\nAh, but the answer is no")
    expect said.contains("the other.\nThen the answer is yes.\nHere is what I have heard:")
    expect said.contains("Except: Is it far? Yes.")
  })
}

test "oops turns one approved case's answer, while another's question waits" with scenarios {
  with_tool(() => {
    said = talk("Two jobs;n;n;n;y;{disagree};Is it far;y;n;oops;oops;y;oops;y;book")
    expect said.contains("""
          Two jobs
      Is it far? (yes/no)
      Then the answer is yes.
      Ah, but the answer is yes both for your case and for this one:
          Ama can't decide which of two good schools to go to.
      So that is no difference at all. Look for another, or say skip.
      Give me a question that is yes for one and no for the other.
      Then the answer is no.
      You approved my old saying for this case too, so I must be sure of it:
          Two jobs
      Is it far? (yes/no)
      Ah, but the answer is yes both for your case and for this one:
          Two jobs
      """)
    expect said.contains("to go to.\nCase 11: Two jobs\n")
      and said.contains("Except: Is it far? Yes.")
  })
}

test "oops turns nothing unless the last reply answered a question about a case" with scenarios {
  with_tool(() => {
    before = each(
      "",
      "Two jobs",
      "Two jobs;n;skip",
      "Two jobs;n;n;n;y",
      "Two jobs;n;n;n;n",
      "Two jobs;n;n;n;n;Ask the way.",
      "{disagree}",
      "{disagree};Is it far",
      "{disagree};Is it far;y;y;is it far",
      "{disagree};Is it far;y;y;Is it near",
      "{disagree};Is it far;y;y;Are you ashamed to ask;y;n;n",
      "{disagree};Is it far;y;n;n;Ask again.;Go on.;Is it far",
      "{disagree};Is it far;y;n;y",
      "forget 10",
      "forget 10;n",
      "rethink 10",
      "rethink 10;3",
      "rethink 10;1;none",
      "rethink 10;none;n;Look first.;Go slowly.",
      "reword 10",
      "reword 10;3",
      "reword 10;3;Is it a gamble",
      "reword 10;3;Is it a gamble;n",
      "reword 10;3;Is it a gamble;y",
    )
    expect talk("{before};oops").ends_with("{nothing_to_turn}Nante yie. Walk well.\n")
  })
}

// Below, two people have the same talk with Anansi, each with a book of their own. One is careful,
// and the other keeps saying `oops`. They must hear the same things, and end up with the same book.

// What to reply at whichever prompt comes next, and how often the careless one then says `oops`.
data Move {
  answer: Bool,
  difference: Difference,
  oopses: Oopses,
  aside: Aside?,
  skips: [Bool; 4],  // It's `skip` only if all are true, so that most talks get somewhere.
}

type Oopses = Int where 0 <= it <= 3
type Moves = List<Move> where it.size <= 60

table Difference | words: Str {
  far            | "Is it far"
  wet            | "Is it wet"
  cold           | "Is it cold"
  his_own        | "Are you ashamed to ask"
}

// Lines that aren't replies at any prompt.
table Aside | line: Str {
  help      | "help"
  blank     | ""
  not_text  | "y\u{1b}[D"
}

// Types a line, and returns all that Anansi says to it.
fn say(anansi: HostProcess, line: Str) -> Text {
  from = anansi.stdout().size
  anansi.type_text("{line}\n")
  expect becomes_true(5s, () => anansi.stdout().size > from)
  anansi.stdout()[from..]
}

fn word(answer: Bool) -> Str {
  if answer { "yes" } else { "no" }
}

// Returns all that the careless one heard.
fn compare(moves: [Move]) -> Text {
  (careful, careless) = (start_command("careful"), start_command("careless"))
  expect becomes_true(5s, () => careful.stdout() != "" and careless.stdout() != "")
  var heard = careful.stdout()
  for at, move in moves {
    is_skip = move.skips.all(vote => vote)
    is_yes_or_no = heard.ends_with("(yes/no)\n")
    is_verdict = heard.contains("Does that fit?") or heard.contains("in the pot?")
    line: Text = if is_skip {
      "skip"
    } else if is_yes_or_no {
      word(move.answer)
    } else if heard.ends_with("the other.\n") {
      move.difference.words
    } else {
      "Some words, number {at}"
    }

    heard = say(careful, line)
    if is_yes_or_no and not is_verdict and not is_skip {
      var answer = move.answer != (move.oopses % 2 == 1)
      var said = say(careless, word(answer))
      for _ in 0..move.oopses {
        if move.aside is some(aside) { _ = say(careless, aside.line) }
        answer = not answer
        said = say(careless, "oops").strip_prefix("Then the answer is {word(answer)}.\n")
          else panic("he says what the answer is now")
      }

      expect said == heard
    } else {
      expect say(careless, line) == heard
      for _ in 0..move.oopses {
        expect say(careless, "oops")
          == "There is no answer that I can turn just now.\nGo on, I am listening.\n"
      }
    }

    expect read_file("careless/book.json") == read_file("careful/book.json")
  }

  careless.stdout()
}

test "after oops, all goes just as if the other answer had been typed" (moves: Moves)
    with scenarios {
  set_time_limit(120s)
  with_tool(() => { _ = compare(moves) })
}

// A generated talk is short, and seldom gets far into a lesson.
test "that holds through a long talk, with an oops at every kind of prompt" with scenarios {
  set_time_limit(120s)
  var rng = random.new(1), moves = List<Move>()
  for _ in 0..600 {
    moves.push(Move {
      answer: rng.chance(0.4),
      difference: rng.choice(Difference.all) else panic("there are differences"),
      oopses: rng.below(4),
      aside: if rng.chance(0.2) { rng.choice(Aside.all) } else { none },
      skips: [rng.chance(0.03); 4],
    })
  }

  with_tool(() => {
    heard = compare(moves)
    expect heard.contains("Does that fit? (yes/no)\nThen the answer is")
    for prompt in ["in the pot? (yes/no)", "the other.", "far? (yes/no)"] {
      expect heard.contains("{prompt}\nThen the answer") and heard.contains("{prompt}\nThere is no")
    }

    expect heard.contains(".\nYou approved my old saying") and heard.contains("Into the pot")
  })
}

// The rest are whole conversations, in the exact words that the owner gave for them.

test "oops while a dilemma is being described" with scenarios {
  with_tool(() => {
    said = talk(
      "oops;Should I sell the farm?;oops;yes;maybe;oops;no;no;oops;yes;oops;"
        + "Should I sell the farm?;",
      sayings: 10,
    )
    expect said == """
      What is troubling you? Tell me in one line.
      There is no answer that I can turn just now.
      Go on, I am listening.
      Is there bad feeling between you and someone else? (yes/no)
      There is no answer that I can turn just now.
      Go on, I am listening.
      Was it you who did the harm? (yes/no)
      Please say yes or no, whichever is nearer the truth.
      Then the answer is no.
      Is there a long or heavy task ahead of you? (yes/no)
      Are you thinking of risking something that you can't get back? (yes/no)
      Then hear what the elders say:

          "One head does not hold a council."
          You see only one side from where you stand. Talk it over with someone you
          trust.

      Does that fit? (yes/no)
      Then the answer is yes.
      Then hear what the elders say:

          "No one tests the depth of a river with both feet."
          Try a small step first, one that you can take back.

      Does that fit? (yes/no)
      Good. I have kept your case, and nothing that I learn will change its advice.

      What is troubling you? Tell me in one line.
      There is no answer that I can turn just now.
      Go on, I am listening.
      I remember that one, and my advice stands:

          "No one tests the depth of a river with both feet."
          Try a small step first, one that you can take back.

      If this time is different, tell it to me in other words.
      If my advice was wrong, say rethink 11.

      What is troubling you? Tell me in one line.
      Nante yie. Walk well.

      """
  })
}

test "a turned answer outlasts the visit, and a misspelled saying is put right" with scenarios {
  with_tool(() => {
    said = talk(
      "My goat is lost;no;no;no;no;The one who asks does not lose the way.;"
        + "Go and ask.;Is something lost?;yes;yes;oops;quit;",
      sayings: 10,
    )
    expect said == """
      What is troubling you? Tell me in one line.
      Is there bad feeling between you and someone else? (yes/no)
      Is there a long or heavy task ahead of you? (yes/no)
      Are you thinking of risking something that you can't get back? (yes/no)
      Then hear what the elders say:

          "One head does not hold a council."
          You see only one side from where you stand. Talk it over with someone you
          trust.

      Does that fit? (yes/no)
      Then teach me. What saying would be better?
      And what does it mean, in a few words?
      When I gave my advice, this is the case that I had in mind:
          Ama can't decide which of two good schools to go to.
      How is yours different?
      Give me a question that is yes for one and no for the other.
      First, your own case:
      Is something lost? (yes/no)
      Now, the case that I had in mind:
          Ama can't decide which of two good schools to go to.
      Is something lost? (yes/no)
      Ah, but the answer is yes both for your case and for this one:
          Ama can't decide which of two good schools to go to.
      So that is no difference at all. Look for another, or say skip.
      Give me a question that is yes for one and no for the other.
      Then the answer is no.
      Here is what I have heard:

          "The one who asks does not lose the way."
          Go and ask.

          Is something lost?
          Yes for your case, and no for the one that I had in mind.

      Shall I put it in the pot? (yes/no)
      Nante yie. Walk well.

      """

    said_next = talk(
      "My goat is lost;no;no;no;no;The one who asks does not loose the way.;"
        + "Go and ask.;Is something lost?;yes;no;The one who asks does not lose the way.;"
        + "Go and ask.;is something lost;yes;oops;My goat is lost;",
      sayings: 10,
    )
    expect said_next == """
      What is troubling you? Tell me in one line.
      Is there bad feeling between you and someone else? (yes/no)
      Is there a long or heavy task ahead of you? (yes/no)
      Are you thinking of risking something that you can't get back? (yes/no)
      Then hear what the elders say:

          "One head does not hold a council."
          You see only one side from where you stand. Talk it over with someone you
          trust.

      Does that fit? (yes/no)
      Then teach me. What saying would be better?
      And what does it mean, in a few words?
      When I gave my advice, this is the case that I had in mind:
          Ama can't decide which of two good schools to go to.
      How is yours different?
      Give me a question that is yes for one and no for the other.
      First, your own case:
      Is something lost? (yes/no)
      Here is what I have heard:

          "The one who asks does not loose the way."
          Go and ask.

          Is something lost?
          Yes for your case, and no for the one that I had in mind.

      Shall I put it in the pot? (yes/no)
      Then teach me. What saying would be better?
      And what does it mean, in a few words?
      When I gave my advice, this is the case that I had in mind:
          Ama can't decide which of two good schools to go to.
      How is yours different?
      Give me a question that is yes for one and no for the other.
      Here is what I have heard:

          "The one who asks does not lose the way."
          Go and ask.

          Is something lost?
          Yes for your case, and no for the one that I had in mind.

      Shall I put it in the pot? (yes/no)
      Medaase, I thank you. Into the pot it goes.
      I have kept your case, and the book now has 11 sayings.

      What is troubling you? Tell me in one line.
      There is no answer that I can turn just now.
      Go on, I am listening.
      I remember that one, and my advice stands:

          "The one who asks does not lose the way."
          Go and ask.

      If this time is different, tell it to me in other words.
      If my advice was wrong, say rethink 11.

      What is troubling you? Tell me in one line.
      Nante yie. Walk well.

      """
  })
}

test "oops at each prompt of a lesson" with scenarios {
  with_tool(() => {
    said = talk(
      "The roof leaks;no;no;no;no;Rain does not fall on one roof alone.;"
        + "Others have this trouble too.;Is it about school?;yes;oops;yes;oops;oops;oops;"
        + "skip;oops;",
      sayings: 10,
    )
    expect said == """
      What is troubling you? Tell me in one line.
      Is there bad feeling between you and someone else? (yes/no)
      Is there a long or heavy task ahead of you? (yes/no)
      Are you thinking of risking something that you can't get back? (yes/no)
      Then hear what the elders say:

          "One head does not hold a council."
          You see only one side from where you stand. Talk it over with someone you
          trust.

      Does that fit? (yes/no)
      Then teach me. What saying would be better?
      And what does it mean, in a few words?
      When I gave my advice, this is the case that I had in mind:
          Ama can't decide which of two good schools to go to.
      How is yours different?
      Give me a question that is yes for one and no for the other.
      First, your own case:
      Is it about school? (yes/no)
      Now, the case that I had in mind:
          Ama can't decide which of two good schools to go to.
      Is it about school? (yes/no)
      Then the answer is no.
      Now, the case that I had in mind:
          Ama can't decide which of two good schools to go to.
      Is it about school? (yes/no)
      Here is what I have heard:

          "Rain does not fall on one roof alone."
          Others have this trouble too.

          Is it about school?
          No for your case, and yes for the one that I had in mind.

      Shall I put it in the pot? (yes/no)
      Then the answer is no.
      Ah, but the answer is no both for your case and for this one:
          Ama can't decide which of two good schools to go to.
      So that is no difference at all. Look for another, or say skip.
      Give me a question that is yes for one and no for the other.
      Then the answer is yes.
      Here is what I have heard:

          "Rain does not fall on one roof alone."
          Others have this trouble too.

          Is it about school?
          No for your case, and yes for the one that I had in mind.

      Shall I put it in the pot? (yes/no)
      Then the answer is no.
      Ah, but the answer is no both for your case and for this one:
          Ama can't decide which of two good schools to go to.
      So that is no difference at all. Look for another, or say skip.
      Give me a question that is yes for one and no for the other.
      We'll let that one go.

      What is troubling you? Tell me in one line.
      There is no answer that I can turn just now.
      Go on, I am listening.
      Nante yie. Walk well.

      """
  })
}
