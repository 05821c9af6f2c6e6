// Runs the real main on a simulated machine, for the tests of each subject.
import server/scenarios {
  CommandResult, check_all_or_nothing, check_concurrent, read_file, run_command,
}
import ../main

pub const book_file = "wisdom-pot/book.json"

// Turns down the first proverb for a dilemma, and offers another. The difference comes next.
pub const disagree = "My goat is lost;n;n;n;n;Ask the way.;Someone has seen it."

// The last of the three questions that lead to the first proverb.
pub const risk = "Are you thinking of risking something that you can't get back?"

// The first version of the program wrote this. If a change makes it unreadable, families' books are
// too, so don't write it again.
const first_version_file: [u8] = embed "samples/first-release.json"

pub fn first_version_book() -> Text { first_version_file.utf8_lossy() }

pub fn with_tool(scene: fn()) { scenarios.run(main.main, autostart: false, scene) }

// The tests write a semicolon wherever a line ends.
pub fn as_input(lines: Str) -> Text { lines.replace(";", "\n") }

// Types the lines in one visit, which may fail.
pub fn try_to_talk(lines: Str) -> CommandResult { run_command("", input: as_input(lines)) }

// Types the lines in one visit, and returns what follows the greeting. If the number of sayings is
// given, the greeting is checked word for word.
pub fn talk(lines: Str, sayings: Int? = none) -> Text {
  result = try_to_talk(lines)
  expect result.exit_code == 0 and result.stderr == ""
  (_, some(conversation)) =
    result.stdout.cut_text("one of its questions\n\n") else panic("there's always a greeting")

  if sayings is some(count) { expect result.stdout == greeting(count) + conversation }
  conversation
}

pub fn greeting(sayings: Int) -> Text {
  so_far = sayings.with_noun("saying", "sayings")
  """
    Akwaaba! I am Anansi. Once I had all the world's wisdom in one pot, and I
    dropped it. Now I am gathering it again, and so far I have {so_far}.

    At any time, you may type:
      book   to read the book of proverbs
      oops   to turn your last yes or no the other way
      skip   to drop the dilemma that we're on
      help   to see this list
      quit   to go
    Between dilemmas, with a case's number from the book:
      rethink 12   to put its answers or its advice right
      forget 12    to take it out of the book
      reword 12    to mend the words of one of its questions


    """
}

pub fn saved_book() -> Text { read_file(book_file) else panic("the book has been saved") }

// Tries a kill, a power cut and a failing disk at each step of a visit that types the lines.
pub fn check_saved_whole(lines: Str) {
  check_all_or_nothing("", input: as_input(lines), reads: ["--book"])
}

// Starts a visit that types the lines, together with one that approves a case.
pub fn check_beside_another_visit(lines: Str) {
  check_concurrent(
    "",
    "",
    reads: ["--book"],
    busy: ["someone else is using this book"],
    first_input: as_input(lines),
    second_input: as_input("Two houses;n;n;n;y;"),
  )
}
