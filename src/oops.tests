// Two people have the same talk with Anansi, each with a book of their own. One is careful, and the
// other keeps saying `oops`. They must hear the same things, and end up with the same book.
import random
import server/scenarios { HostProcess, becomes_true, read_file, start_command }
import ./main

// What to reply at whichever prompt comes next, and how often the careless one then says `oops`.
data Move {
  answer: Bool,
  difference: Difference,
  oopses: Oopses,
  aside: Aside?,
  skips: [Bool; 4],  // It's `skip` only if all are true, so that most talks get somewhere.
}

type Oopses = Int where 0 <= it <= 3
type Moves = List<Move> where it.size <= 60

table Difference | words: Str {
  far            | "Is it far"
  wet            | "Is it wet"
  cold           | "Is it cold"
  his_own        | "Are you ashamed to ask"
}

// Lines that aren't replies at any prompt.
table Aside | line: Str {
  help      | "help"
  blank     | ""
  not_text  | "y\u{1b}[D"
}

// Types a line, and returns all that Anansi says to it.
fn say(anansi: HostProcess, line: Str) -> Text {
  from = anansi.stdout().size
  anansi.type_text("{line}\n")
  expect becomes_true(5s, () => anansi.stdout().size > from)
  anansi.stdout()[from..]
}

fn word(answer: Bool) -> Str {
  if answer { "yes" } else { "no" }
}

// Returns all that the careless one heard.
fn compare(moves: [Move]) -> Text {
  (careful, careless) = (start_command("careful"), start_command("careless"))
  expect becomes_true(5s, () => careful.stdout() != "" and careless.stdout() != "")
  var heard = careful.stdout()
  for at, move in moves {
    is_skip = move.skips.all(vote => vote)
    is_yes_or_no = heard.ends_with("(yes/no)\n")
    is_verdict = heard.contains("Does that fit?") or heard.contains("in the pot?")
    line: Text = if is_skip {
      "skip"
    } else if is_yes_or_no {
      word(move.answer)
    } else if heard.ends_with("the other.\n") {
      move.difference.words
    } else {
      "Some words, number {at}"
    }

    heard = say(careful, line)
    if is_yes_or_no and not is_verdict and not is_skip {
      var answer = move.answer != (move.oopses % 2 == 1)
      var said = say(careless, word(answer))
      for _ in 0..move.oopses {
        if move.aside is some(aside) { _ = say(careless, aside.line) }
        answer = not answer
        said = say(careless, "oops").strip_prefix("Then the answer is {word(answer)}.\n")
          else panic("he says what the answer is now")
      }

      expect said == heard
    } else {
      expect say(careless, line) == heard
      for _ in 0..move.oopses {
        expect say(careless, "oops")
          == "There is no answer that I can turn just now.\nGo on, I am listening.\n"
      }
    }

    expect read_file("careless/book.json") == read_file("careful/book.json")
  }

  careless.stdout()
}

test "after oops, all goes just as if the other answer had been typed" (moves: Moves)
    with scenarios {
  set_time_limit(120s)
  scenarios.run(main.main, autostart: false, () => { _ = compare(moves) })
}

// A generated talk is short, and seldom gets far into a lesson.
test "that holds through a long talk, with an oops at every kind of prompt" with scenarios {
  set_time_limit(120s)
  var rng = random.new(1), moves = List<Move>()
  for _ in 0..600 {
    moves.push(Move {
      answer: rng.chance(0.4),
      difference: rng.choice(Difference.all) else panic("there are differences"),
      oopses: rng.below(4),
      aside: if rng.chance(0.2) { rng.choice(Aside.all) } else { none },
      skips: [rng.chance(0.03); 4],
    })
  }

  scenarios.run(main.main, autostart: false, () => {
    heard = compare(moves)
    expect heard.contains("Does that fit? (yes/no)\nThen the answer is")
    for prompt in ["in the pot? (yes/no)", "the other.", "far? (yes/no)"] {
      expect heard.contains("{prompt}\nThen the answer") and heard.contains("{prompt}\nThere is no")
    }

    expect heard.contains(".\nYou approved my old saying") and heard.contains("Into the pot")
  })
}
