// These tests run the real main on a simulated machine.
import server/scenarios { run_command }

fn with_tool(scene: fn()) { scenarios.run(main, autostart: false, scene) }

test "the book nests exceptions inside exceptions" with scenarios {
  with_tool(() => {
    book = run_command("--book").stdout
    expect book.starts_with("THE BOOK OF PROVERBS: 10 sayings, 10 cases\n")
    expect book.contains("""
      |   Except: Was it you who did the harm? Yes.
      |   |   "It is not wrong to go back for what you forgot."
      |   |   It isn't too late to return and put things right.
      |   |   For: Yaw said something cruel to his sister last week, and never took
      |   |   it back.
      |   |
      |   |   Except: Were you trying to help when it happened? Yes.
      |   |   |   "The one who fetches the water is the one who breaks the pot."
      """)
  })
}

// Types the lines, which are separated by semicolons, and returns what follows the greeting.
fn talk(lines: Str) -> Text {
  result = run_command("", input: lines.replace(";", "\n"))
  expect result.exit_code == 0 and result.stderr == ""
  (_, conversation) = result.stdout.cut_text("to go\n\n")
  conversation else panic("there's always a greeting")
}

test "a few answers bring a saying and its explanation" with scenarios {
  with_tool(() => {
    expect talk("I shouted at Esi;yes;y;no;yes;quit") == """
      What is troubling you? Tell me in one line.
      Is there bad feeling between you and someone else? (yes/no)
      Was it you who did the harm? (yes/no)
      Were you trying to help when it happened? (yes/no)
      Then hear what the elders say:

          "It is not wrong to go back for what you forgot."
          It isn't too late to return and put things right.

      Does that fit? (yes/no)
      Good. I have kept your case, and nothing that I learn will change its advice.

      What is troubling you? Tell me in one line.
      Nante yie. Walk well.

      """
  })
}

test "an approved dilemma gets its advice again with no questions" with scenarios {
  with_tool(() => {
    said = talk("I shouted at Esi;y;y;n;y;i shouted at  esi.")
    expect said.count("Is there bad feeling") == 1
    expect said.contains("my advice stands:\n\n    \"It is not wrong to go back")
  })
}

test "a reply that isn't an answer doesn't bring the question again" with scenarios {
  with_tool(() => {
    reply = each("maybe", "", "help", "book", "y\u{1b}[D")
    said = talk("Two jobs;{reply};n;n;n;y")
    expect said.count("someone else? (yes/no)") == 1
    expect said.contains("I have kept your case")
  })
}

test "a skipped dilemma is forgotten, and a stray yes isn't a dilemma" with scenarios {
  with_tool(() => {
    said = talk("Two jobs;y;skip;yes;Two jobs;n;n;n;y;book")
    expect said.contains("We'll let that one go.") and said.contains("more than a yes or a no")
    expect said.contains("10 sayings, 11 cases") and said.contains("\nFor: Two jobs\n")
  })
}
