// The file: what is kept between visits, damaged books, other programs, two visits, and faults.
import server/scenarios {
  CommandResult, becomes_true, read_file, remove_file, run_command, set_disk_fault, start_command,
  write_file,
}
import ./helpers {
  as_input, book_file, check_beside_another_visit, check_saved_whole, disagree, first_version_book,
  saved_book, talk, try_to_talk, with_tool,
}

test "lessons and approvals are there at the next visit, in their own folder" with scenarios {
  with_tool(() => {
    _ = talk("{disagree};Is something lost?;y;n;y")
    expect talk("My hat is gone;n;n;n;y;y").contains("Ask the way.")
    expect run_command("--book").stdout
      .contains("Case 11: My goat is lost\n|   Case 12: My hat is gone\n")
    expect run_command("--book neighbors").stdout.contains("10 sayings, 10 cases")
  })
}

test "an answer from a refused lesson isn't asked for at the next visit" with scenarios {
  with_tool(() => {
    _ = talk("{disagree};Is it hard?;y;y")
    said = talk("My roof leaks;n;n;n;n;Mend it dry.;Act early.;is it hard;n;y")
    expect said.count("Is it hard? (yes/no)") == 1 and said.contains("Into the pot it goes")
  })
}

test "whatever is typed, what's kept can be read and recalled next time" (text: Text)
    with scenarios {
  with_tool(() => {
    words = text.chars
      .filter(c => c is not '\0'..='\u{1f}' | '\u{7f}'..='\u{9f}')
      .map(c => "{c}")
      .join("")
    lines = [
      "A {words} tale",
      "n",
      "n",
      "n",
      "n",
      "A {words} saw",
      "It {words} is",
      "Is {words} so",
      "y",
      "n",
      "y",
      "book",
    ]
    first = run_command("", input: lines.join("\n"))
    book = run_command("--book")
    expect book.exit_code == 0 and book.stdout.contains("11 sayings, 11 cases")
    expect first.stdout.contains(book.stdout)
    expect run_command("", input: lines[0]).stdout.contains("I remember that one")
  })
}

test "whatever a question is reworded as, the book still opens" (text: Text) with scenarios {
  with_tool(() => {
    expect run_command("", input: "reword 10\n3\n{text}\ny\n").exit_code == 0
    expect run_command("--book").exit_code == 0
  })
}

// Expects that both a visit and `--book` refuse the file, and leave it alone. Returns the reason.
fn refusal_of(damaged: Str) -> Text {
  write_file(book_file, damaged)
  result = run_command(each("", "--book"), input: "Three jobs\nn\nn\nn\ny\n")
  expect result.exit_code == 1 and result.stdout == ""
  expect read_file(book_file) == damaged
  reason = result.stderr.strip_prefix("anansi: book.json is damaged, and I have left it alone: ")
  reason else panic("the message says that the book is damaged")
}

test "a damaged book is reported and left alone" with scenarios {
  with_tool(() => {
    _ = talk("Two jobs;n;n;n;y")
    good = saved_book()
    damaged = each(
      "",
      good.first_bytes(200),
      `{"rules":[],"cases":[]}`,
      good.replace(`"rule": 9`, `"rule": 99`),
      good.replace(`"parent": 0`, `"parent": 9`),
      good.replace(`"in_mind": 9`, `"in_mind": 99`),
      good.replace(`"answer": true`, `"answer": false`),
      good.replace(`"rules"`, `"from_a_later_version": 1, "rules"`),
    )
    expect not refusal_of(damaged).is_blank()
  })
}

test "a book whose numbers could be used twice is refused" with scenarios {
  with_tool(() => {
    _ = talk("Two jobs;n;n;n;y")
    good = saved_book()
    damaged = each(
      good.replace(`"number": 1,`, `"number": 0,`),
      good.replace(`"number": 9,`, `"number": 8,`),
      good.replace(`"number": 9,`, `"number": 11,`),
      good.replace(`"next_number": 12`, `"next_number": 11`),
    )
    expect refusal_of(damaged) == "its cases' numbers are out of order\n"
  })
}

test "a book that has a dilemma twice is refused, with two sayings or with one" with scenarios {
  with_tool(() => {
    _ = talk("Two jobs;n;n;n;y;Two houses;{each("y;y;n", "n;n;n")};y")
    good = saved_book()
    again = each("Two jobs", "TWO  JOBS!")
    expect refusal_of(good.replace("Two houses", again)) == "it has this case twice: {again}\n"
  })
}

test "a book from before cases had numbers is refused too, if it has a dilemma twice"
    with scenarios {
  with_tool(() => {
    damaged = """
      \{
        "rules": [
          \{"proverb": \{"saying": "One head does not hold a council.",
            "explanation": "Talk it over."}, "in_mind": 0}
        ],
        "cases": [
          \{"dilemma": \{"story": "Two jobs", "answers": \{}}, "rule": 0},
          \{"dilemma": \{"story": "TWO JOBS!", "answers": \{}}, "rule": 0}
        ]
      }
      """
    expect refusal_of(damaged) == "it has this case twice: TWO JOBS!\n"
  })
}

test "a book that has a question in two wordings is refused" with scenarios {
  with_tool(() => {
    _ = talk("{disagree};Is something lost?;y;n;y;My roof leaks;n;n;n;n;n;Mend it.;Now.;Wet?;y;y")
    good = saved_book()

    // The first is a rule's question. The second was refused, so it's only in a case's answers.
    question = each("Is something lost?", "Wet?")
    first = "Is there a long or heavy task ahead of you?"
    second = each(first.upper_ascii(), first.replace("?", ""), first.replace(" or ", "  or "))
    expect refusal_of(good.replace(question, second))
      == "it has one question in two wordings: {first} / {second}\n"
  })
}

test "a question from the file can't send codes to the terminal" with scenarios {
  with_tool(() => {
    write_file(book_file, first_version_book().replace("bad feeling", `\u001b[2J\n`))
    expect talk("Two houses").contains("\nIs there \u{fffd}[2J\u{fffd} between you")
  })
}

test "a second visit is turned away until the first ends, but may read the book" with scenarios {
  with_tool(() => {
    first = start_command("")
    first.type_text("Two jobs\nn\nn\nn\n")
    expect becomes_true(1s, () => first.stdout().contains("Does that fit?"))
    expect run_command("", input: "Two houses\nn\nn\nn\ny\n")
      == CommandResult { exit_code: 1, stderr: "anansi: someone else is using this book\n" }
    expect run_command("--book").exit_code == 0

    first.type_text("y\nquit\n")
    expect first.wait_for_exit(1s) == 0
    expect talk("Two houses;n;n;n;y;book").contains("Case 11: Two jobs\nCase 12: Two houses\n")
  })
}

test "two visits that start together don't lose each other's cases" with scenarios {
  with_tool(() => { check_beside_another_visit("Two jobs;n;n;n;y;") })
}

test "a visit that forgets and one that approves don't undo each other" with scenarios {
  with_tool(() => {
    _ = talk("Two jobs;n;n;n;y")
    check_beside_another_visit("forget 11;y;")
  })
}

test "a visit that rewords and one that approves don't undo each other" with scenarios {
  with_tool(() => { check_beside_another_visit("reword 10;3;Is it a gamble;y;") })
}

const replaced_message = "anansi: book.json has changed since I read it, and I have left it alone. "
  + "Your last answer is not kept. Start again, and I will read the book afresh.\n"

test "a book that's restored from a backup during a visit isn't written over" with scenarios {
  with_tool(() => {
    expect run_command("backup", input: "Nana is ill\nn\nn\nn\ny\n").exit_code == 0
    backup = read_file("backup/book.json") else panic("the case was saved")

    anansi = start_command("")
    expect becomes_true(1s, () => anansi.stdout().ends_with("one line.\n"))
    write_file(book_file, backup)
    anansi.type_text("Two jobs\nn\nn\nn\ny\nquit\n")
    exit_code = anansi.wait_for_exit(1s)

    expect talk("Nana is ill").contains("I remember that one")
    expect exit_code == 1 and anansi.stderr() == replaced_message
    expect not anansi.stdout().contains("I have kept")
  })
}

// What another program, which knows nothing of the lock, may do to book.json.
type Meddling = another_book | one_letter_changed | cut_short | emptied | same_again | removed

// Returns what's in the file afterward.
fn meddle(how: Meddling) -> Text? {
  was = read_file(book_file)
  now: Text? = match how {
    :another_book => first_version_book()
    :one_letter_changed => was?.replace("Kofi", "Kobi")
    :cut_short => was?.first_bytes(200)
    :emptied => ""
    :same_again => copy was
    :removed => none
  }

  if now is some(text) { write_file(book_file, text) } else { remove_file(book_file) }
  now
}

test "whenever another program writes the book, a visit leaves that alone" with scenarios {
  set_time_limit(120s)
  with_tool(() => {
    first = each(11, 12)
    if first == 12 { _ = talk("Two houses;n;n;n;y") }

    // He saves an approval, then an answer in a refused lesson, and then a lesson.
    parts = ["Two jobs;y;y;n;y", "{disagree};Is it hard?;y;y", "Is it near?;n;y;y;y"]
    parts_before = each(0..3)
    anansi = start_command("")
    for part in parts[..parts_before] { anansi.type_text(as_input("{part};")) }
    scenarios.wait(1s)

    (was, heard) = (read_file(book_file), anansi.stdout().size)
    now = meddle(each(Meddling.all))
    for part in parts[parts_before..] { anansi.type_text(as_input("{part};")) }
    anansi.close_input()
    exit_code = anansi.wait_for_exit(5s)

    if now is none or now == was {
      // Nobody's work is in the way, so he saves all that he knows.
      book = run_command("--book").stdout
      expect exit_code == 0 and book.contains("Case {first}: Two jobs")
      expect book.contains("Case {first + 1}: My goat")
    } else {
      expect read_file(book_file) == now
      expect exit_code == 1 and anansi.stderr() == replaced_message
      expect not anansi.stdout()[heard..].contains("I have kept")
    }
  })
}

test "Anansi doesn't say that he kept what he couldn't save" with scenarios {
  with_tool(() => {
    _ = talk("{disagree};Is something lost?;y;n;y;My roof leaks;n;n;n;n;n;Mend it.;Now.;Wet?;n;n")
    before = read_file(book_file)
    set_disk_fault(:full)
    lines = each("Two jobs;n;n;n;n;y", "My bed is wet;n;n;n;n;n;Dry it.;Now.;Wet?;y;y")
    result = try_to_talk(lines)
    expect result.exit_code == 1 and result.stderr.contains("book.json")
    expect not result.stdout.contains("I have kept") and read_file(book_file) == before
  })
}

test "Anansi doesn't say that he turned an answer that he couldn't save" with scenarios {
  with_tool(() => {
    anansi = start_command("")
    anansi.type_text(as_input("{disagree};Is it far;y;y;"))
    expect becomes_true(1s, () => anansi.stdout().contains("no difference at all"))

    if each(true, false) { set_disk_fault(:full) } else { _ = meddle(:another_book) }
    before = read_file(book_file)
    anansi.type_text("oops\n")
    expect anansi.wait_for_exit(1s) == 1 and anansi.stderr().contains("book.json")
    expect not anansi.stdout().contains("Then the answer") and read_file(book_file) == before
  })
}

test "Anansi doesn't say that he forgot or rethought what he couldn't save" with scenarios {
  with_tool(() => {
    _ = talk("Two jobs;n;n;n;y")
    before = read_file(book_file)
    set_disk_fault(:full)
    lines = each("forget 11;y", "rethink 11;3;none;y", "rethink 10;none;n;Look.;First.;y")
    result = try_to_talk(lines)
    expect result.exit_code == 1 and read_file(book_file) == before
    expect result.stdout.ends_with("? (yes/no)\n")
  })
}

test "Anansi doesn't say that he reworded what he couldn't save" with scenarios {
  with_tool(() => {
    anansi = start_command("")
    anansi.type_text("reword 10\n3\nIs it a gamble\n")
    expect becomes_true(1s, () => anansi.stdout().contains("Shall I reword it?"))

    if each(true, false) { set_disk_fault(:full) } else { _ = meddle(:another_book) }
    before = read_file(book_file)
    anansi.type_text("y\n")
    expect anansi.wait_for_exit(1s) == 1 and anansi.stderr().contains("book.json")
    expect not anansi.stdout().contains("It is reworded") and read_file(book_file) == before
  })
}

test "whatever fails, an approval is saved whole or not at all" with scenarios {
  with_tool(() => {
    _ = talk("{disagree};Is something lost?;y;n;y")
    check_saved_whole("Two jobs;n;n;n;n;y;")
  })
}

test "whatever fails, a lesson is saved whole or not at all" with scenarios {
  with_tool(() => {
    if each(true, false) { _ = talk("Two jobs;n;n;n;y") }

    // A second run isn't asked for answers that were saved, and any yes that's left over is
    // harmless.
    check_saved_whole("{disagree};Is it near?;n;y;y;y")
  })
}

test "whatever fails, a case is forgotten whole or not at all" with scenarios {
  with_tool(() => {
    _ = talk("Two jobs;n;n;n;y")
    check_saved_whole("forget {each(1, 4)};y;")
  })
}

test "whatever fails, a case is rethought whole or not at all" with scenarios {
  with_tool(() => {
    _ = talk("Two jobs;n;n;n;y")

    // The case's saying goes too, so a second run turns an answer that no advice rests on.
    check_saved_whole("rethink 10;3;none;y;")
  })
}

test "whatever fails, a rethink's lesson is saved whole or not at all" with scenarios {
  with_tool(() => {
    _ = talk("Two jobs;n;n;n;y")

    // A second run isn't asked for answers that were saved, and any yes that's left over is
    // harmless.
    check_saved_whole("rethink 10;3;none;n;Count first.;Know your sum.;Is it near;n;y;y;y")
  })
}

test "whatever fails, a question is reworded everywhere or not at all" with scenarios {
  with_tool(() => {
    if each(true, false) { write_file(book_file, first_version_book()) }
    check_saved_whole("reword 4;1;Is there a quarrel;y;")
  })
}
