// Books that earlier versions saved. Those with the same words twice are in old_doubles.tests.
import server/scenarios { run_command, write_file }
import ./helpers { book_file, first_version_book, risk, talk, with_tool }

test "a book from the first version is still read, with its cases and answers" with scenarios {
  with_tool(() => {
    write_file(book_file, first_version_book())
    expect talk(`ɔdɔ: my "goat" \ is lost`).contains("stands:\n\n    \"Ask the way.\"")

    said = talk("My roof leaks;n;n;n;n;n;Mend it.;Now.;isn't it hard;y")
    expect said.count("Isn’t it hard? (yes/no)") == 1 and said.contains("no difference at all")
  })
}

test "an earlier version's cases are numbered in the order that they were kept" with scenarios {
  with_tool(() => {
    write_file(book_file, first_version_book())
    before = run_command("--book").stdout
    expect before.contains("Case 1: Ama") and before.contains("Case 10: Kwesi")
    expect before.contains("Case 11: Ɔdɔ") and before.contains("Case 12: Two jobs")

    _ = talk("Two houses;n;n;n;n;y")
    expect run_command("--book").stdout
      == before.replace("12 cases", "13 cases").replace("jobs\n", "jobs\nCase 13: Two houses\n")
  })
}

test "words that the first version kept with an invisible mark are still known" with scenarios {
  with_tool(() => {
    marked = first_version_book().replace("goat", "go\u{ad}at").replace("hard?", "\u{200b}hard?")
    write_file(book_file, marked)
    expect talk("ɔdɔ: my \"go\u{ad}at\" \\ is lost").contains("stands:\n\n    \"Ask the way.\"")

    said = talk("My roof leaks;n;n;n;n;n;Mend it.;Now.;isn't it \u{200b}hard;y")
    expect said.contains("no difference at all")
  })
}

test "an old dilemma that's now like a bare no or a blank line still gets its advice"
    with scenarios {
  with_tool(() => {
    story = each("no\u{200b}", "«no»", "\u{200b}", "！")
    write_file(book_file, first_version_book().replace("Two jobs", story))
    expect talk(story).contains("say rethink 12.")
    expect talk("no;;").contains("in your own words.\nGo on, I am listening.\nNante yie.")
  })
}

// The first version took each of these for a letter, wherever it stood.
const old_letters =
  "\u{ad}\u{200b}\u{200c}\u{200e}\u{200f}\u{61c}\u{202b}\u{2060}\u{2067}\u{feff}«´！"

// Which of those are put in a story, and where.
type Marking = List<(u8, u8)> where 1 <= it.size <= 2
type Markings = List<Marking> where it.size <= 5

test "each dilemma that the first version could keep finds its own case" (markings: Markings)
    with scenarios {
  with_tool(() => {
    (words, letters) = (each("My goat is lost", "no", ""), old_letters.char_list())
    var stories: List<Text> = ["My goat is lost"]
    for marking in markings {
      var story = words.char_list()
      for (letter, place) in marking {
        story.insert(Int(place) % (story.size + 1), letters[Int(letter) % letters.size])
      }

      stories.push_unique(story.map(c => "{c}").join(""))
    }

    rule = `{"proverb": {"saying": "Ask.", "explanation": "Go."}, "in_mind": 0}`
    cases = stories.map(story => `{"rule": 0, "dilemma": {"story": "` + story + `"}}`).join(",")
    write_file(book_file, `{"rules": [` + rule + `], "cases": [` + cases + "]}")

    for at, story in stories {
      expect talk("{story};{story}\r").count("say rethink {at + 1}.") == 2
    }
  })
}

test "a byte-order mark at the start of the input counts only if it was kept" with scenarios {
  with_tool(() => {
    story = "Ama can't decide which of two good schools to go to."
    write_file(book_file, first_version_book().replace("Two jobs", "\u{feff}{story}"))
    expect talk("\u{feff}{story}").contains("say rethink 12.")
    expect talk("\u{feff}Two houses;n;n;n;n;y;book").contains("Case 13: Two houses\n")
    expect talk("\u{feff}book").contains("THE BOOK")
  })
}

test "an old dilemma with a mark is still a command, if those are its words" with scenarios {
  with_tool(() => {
    story = each("forget\u{200b} 12", "he\u{ad}lp")
    write_file(book_file, first_version_book().replace("Two jobs", story))
    expect talk(story) == talk(if story.ends_with("12") { "forget 12" } else { "help" })
  })
}

test "an old dilemma in a command's words is reached by its number" with scenarios {
  with_tool(() => {
    write_file(book_file, first_version_book().replace("Two jobs", "Forget 12"))
    said = talk("Forget 12;y")
    expect said.contains("for it:\n    Forget 12\n") and said.contains("It is forgotten.")
  })
}

test "an old book may have a dilemma and a question in the words of `reword`" with scenarios {
  with_tool(() => {
    write_file(
      book_file,
      first_version_book().replace("Two jobs", "Reword 12").replace(risk, "Reword?"),
    )
    said = talk("Reword 12;3;Is it a gamble;y;book")
    expect said.contains("Here is case 12:\n    Reword 12\n") and said.contains("Was: Reword?\n")
    expect said.contains("Except: Is it a gamble? Yes.") and said.contains("Case 12: Reword 12\n")
  })
}

test "a question that an earlier version kept with its (yes/no) is still known" with scenarios {
  with_tool(() => {
    write_file(book_file, first_version_book().replace("hard?", "hard? (yes/no)?"))
    typed = "isn't it hard{each("", "? (yes/no)", "? (yes/no)? (yes/no)")}"
    expect talk("My roof leaks;n;n;n;n;n;Mend it.;Now.;{typed};y").contains("no difference at all")
  })
}

test "an old question can lose the (yes/no) that it was kept with" with scenarios {
  with_tool(() => {
    write_file(book_file, first_version_book().replace(risk, "{risk} (yes/no)?"))
    _ = talk("reword 10;3;{risk};y")
    expect run_command("--book").stdout.contains("Except: {risk} Yes.")
  })
}

// The rest are whole conversations, in the exact words that the owner gave for them.

// The last version before cases had numbers wrote this. It has a bad lesson, about a Tuesday.
const unnumbered_book: [u8] = embed "samples/unnumbered.json"

test "an old book's bad lesson is undone, and then its first case is rethought" with scenarios {
  with_tool(() => {
    write_file(book_file, unnumbered_book)
    said = talk(
      "rethink 11;4;none;no;Look before dark for a black goat.;Search while you can.;"
        + "Is something lost?;yes;no;yes;quit;",
      sayings: 11,
    )
    expect said == """
      What is troubling you? Tell me in one line.
      Here is case 11, and my advice for it:
          My goat is lost

          "The one who asks does not lose the way."
          Go and ask.

      It is my only case for that saying. If it leaves, the saying goes too.
      These are its answers:
          1. Is there bad feeling between you and someone else? No.
          2. Is there a long or heavy task ahead of you? No.
          3. Are you thinking of risking something that you can't get back? No.
          4. Is it a Tuesday? Yes.
      Which answer is wrong? Give its number, or say none.
      Then it is so:
          4. Is it a Tuesday? No.
      Which answer is wrong? Give its number, or say none.
      Then hear what the elders say:

          "One head does not hold a council."
          You see only one side from where you stand. Talk it over with someone you
          trust.

      Does that fit? (yes/no)
      Then teach me. What saying would be better?
      And what does it mean, in a few words?
      When I gave my advice, this is the case that I had in mind:
          Ama can't decide which of two good schools to go to.
      How is yours different?
      Give me a question that is yes for one and no for the other.
      First, your own case:
      Is something lost? (yes/no)
      Now, the case that I had in mind:
          Ama can't decide which of two good schools to go to.
      Is something lost? (yes/no)
      You approved my old saying for this case too, so I must be sure of it:
          My hen is lost
      Is something lost? (yes/no)
      Ah, but the answer is yes both for your case and for this one:
          My hen is lost
      You approved my advice for it, and I will not take that back.
      Look for a narrower difference, or say skip.
      If that advice was wrong, say skip, and then rethink 12.
      Give me a question that is yes for one and no for the other.
      Nante yie. Walk well.

      """

    next = talk(
      "My goat is lost;rethink 11;4;none;yes;rethink 1;none;no;"
        + "When the drum changes, the dance changes.;Choose for the years ahead.;"
        + "Is something lost?;yes;yes;Which trade should I learn?;no;no;no;no;yes;",
      sayings: 11,
    )
    expect next == """
      What is troubling you? Tell me in one line.
      I remember that one, and my advice stands:

          "The one who asks does not lose the way."
          Go and ask.

      If this time is different, tell it to me in other words.
      If my advice was wrong, say rethink 11.

      What is troubling you? Tell me in one line.
      Here is case 11, and my advice for it:
          My goat is lost

          "The one who asks does not lose the way."
          Go and ask.

      It is my only case for that saying. If it leaves, the saying goes too.
      These are its answers:
          1. Is there bad feeling between you and someone else? No.
          2. Is there a long or heavy task ahead of you? No.
          3. Are you thinking of risking something that you can't get back? No.
          4. Is it a Tuesday? Yes.
      Which answer is wrong? Give its number, or say none.
      Then it is so:
          4. Is it a Tuesday? No.
      Which answer is wrong? Give its number, or say none.
      Then hear what the elders say:

          "One head does not hold a council."
          You see only one side from where you stand. Talk it over with someone you
          trust.

      Does that fit? (yes/no)
      Good. I have kept your case, and nothing that I learn will change its advice.

      What is troubling you? Tell me in one line.
      Here is case 1, and my advice for it:
          Ama can't decide which of two good schools to go to.

          "One head does not hold a council."
          You see only one side from where you stand. Talk it over with someone you
          trust.

      These are its answers:
          1. Is there bad feeling between you and someone else? No.
          2. Is there a long or heavy task ahead of you? No.
          3. Are you thinking of risking something that you can't get back? No.
          4. Is it a Tuesday? No.
          5. Is something lost? No.
      Which answer is wrong? Give its number, or say none.
      Then hear what the elders say:

          "One head does not hold a council."
          You see only one side from where you stand. Talk it over with someone you
          trust.

      Does that fit? (yes/no)
      Then teach me. What saying would be better?
      And what does it mean, in a few words?
      When I gave my advice, this is the case that I had in mind:
          My goat is lost
      How is yours different?
      Give me a question that is yes for one and no for the other.
      Now, the case that I had in mind:
          My goat is lost
      Is something lost? (yes/no)
      Here is what I have heard:

          "When the drum changes, the dance changes."
          Choose for the years ahead.

          Is something lost?
          No for your case, and yes for the one that I had in mind.

      Shall I put it in the pot? (yes/no)
      Medaase, I thank you. Into the pot it goes.
      I have kept your case, and the book now has 11 sayings.

      What is troubling you? Tell me in one line.
      Is there bad feeling between you and someone else? (yes/no)
      Is there a long or heavy task ahead of you? (yes/no)
      Are you thinking of risking something that you can't get back? (yes/no)
      Is something lost? (yes/no)
      Then hear what the elders say:

          "When the drum changes, the dance changes."
          Choose for the years ahead.

      Does that fit? (yes/no)
      Good. I have kept your case, and nothing that I learn will change its advice.

      What is troubling you? Tell me in one line.
      Nante yie. Walk well.

      """
  })
}

// An earlier version wrote this. It has "Does that fit?" as a difference.
const own_prompt_book: [u8] = embed "samples/own-prompt.json"

test "a book that has one of his prompts as a question asks it, until it's reworded"
    with scenarios {
  with_tool(() => {
    write_file(book_file, own_prompt_book)
    said = talk(
      "My new hat is tight;no;no;no;no;yes;reword 11;4;Does that fit?;Is it the right size?;"
        + "yes;My new coat is loose;no;no;no;no;yes;",
      sayings: 11,
    )
    expect said == """
      What is troubling you? Tell me in one line.
      Is there bad feeling between you and someone else? (yes/no)
      Is there a long or heavy task ahead of you? (yes/no)
      Are you thinking of risking something that you can't get back? (yes/no)
      Does that fit? (yes/no)
      Then hear what the elders say:

          "Only the wearer knows where the shoe pinches."
          Trust what you feel.

      Does that fit? (yes/no)
      Good. I have kept your case, and nothing that I learn will change its advice.

      What is troubling you? Tell me in one line.
      Here is case 11:
          My new shoes pinch
      These are its answers:
          1. Is there bad feeling between you and someone else? No.
          2. Is there a long or heavy task ahead of you? No.
          3. Are you thinking of risking something that you can't get back? No.
          4. Does that fit? No.
      Which question shall I reword? Give its number, or say none.
      How should it read?
      I need those words for myself. Put it another way.
      Here is what I have heard:

          Was: Does that fit?
          Now: Is it the right size?

      Every answer to it stays, so it must mean the same.
      Shall I reword it? (yes/no)
      It is reworded, wherever it stands in the book.

      What is troubling you? Tell me in one line.
      Is there bad feeling between you and someone else? (yes/no)
      Is there a long or heavy task ahead of you? (yes/no)
      Are you thinking of risking something that you can't get back? (yes/no)
      Is it the right size? (yes/no)
      Then hear what the elders say:

          "Only the wearer knows where the shoe pinches."
          Trust what you feel.

      Does that fit? (yes/no)
      Good. I have kept your case, and nothing that I learn will change its advice.

      What is troubling you? Tell me in one line.
      Nante yie. Walk well.

      """
  })
}
