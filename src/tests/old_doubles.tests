// Books in which an earlier version kept the same words twice, in two styles.
import server/scenarios { run_command, write_file }
import ./helpers { book_file, disagree, saved_book, talk, with_tool }

// An earlier version wrote this. It has a dilemma twice, with and without a space before its comma,
// and a question twice, with and without a "(yes/no)".
const doubled_book: [u8] = embed "samples/doubled.json"

// An earlier version wrote this. It has a dilemma and a question twice, in single and double
// quotes.
const both_quotes_book: [u8] = embed "samples/both-quotes.json"

// The first version wrote this. It has a dilemma twice, with and without a zero-width space.
const marked_book: [u8] = embed "samples/marked.json"

// The owner wrote these two. One has a dilemma in three styles, and the other a question in two.
const three_styles_book: [u8] = embed "samples/three-styles.json"
const quoted_questions_book: [u8] = embed "samples/quoted-questions.json"

// Writes a book whose cases 11 and 12 have these stories, and were taught "Ask the way." and
// "Mend it." with these differences. They're put in the file by hand, so they may be the same
// words.
fn write_two_lessons(
  stories: (Str, Str) = ("My goat is lost", "Two jobs"),
  questions: (Str, Str) = ("Is it far?", "Wet?"),
) {
  _ = talk("{disagree};Is it far;y;n;y;Two jobs;n;n;n;n;n;Mend it.;Now.;Wet?;y;n;y")
  book = saved_book()
    .replace("My goat is lost", stories.0)
    .replace("Two jobs", stories.1)
    .replace("Is it far?", questions.0)
    .replace("Wet?", questions.1)
  write_file(book_file, book)
}

// Earlier versions took these for other words, so a family's book may have both.
test "a book that already has the same words in two styles is still read" with scenarios {
  with_tool(() => {
    write_two_lessons(
      stories: ("My goat is lost", "«My goat is lost»"),
      questions: ("Isn't it far?", "Isn´t it far?"),
    )

    // Each keeps its own advice and its own answers.
    expect talk("my goat is lost").contains("stands:\n\n    \"Ask the way.\"")
    expect talk("«my goat is lost»").contains("stands:\n\n    \"Mend it.\"")
    said = talk("My roof leaks;n;n;n;n;y;n;Dry it.;Soon.;{each("isn't", "isn´t")} it far")
    expect said.count("t it far? (yes/no)") == 2 and not said.contains("First, your own case")
  })
}

test "dilemmas that a book has with and without a space before a stop keep their advice"
    with scenarios {
  with_tool(() => {
    write_two_lessons(stories: ("It's lost, again", "It's lost , again"))

    // However else it's retyped, each is found as it was before.
    start = each("It's", "IT´S", "« It\u{200c}'s")
    expect talk("{start} lost, again").contains("stands:\n\n    \"Ask the way.\"")
    expect talk("{start} lost , again").contains("stands:\n\n    \"Mend it.\"")
  })
}

// Each is a style that earlier versions told from the rest, and another way to type that style.
const quotings: List<(Text, Text)> = [
  (`"no"`, "«NO»"),
  ("'no'", "‘no’"),
  ("« no »", "“ no ”"),
  ("‹ no ›", "´ No ´"),
]

test "words that a book has in two styles of quote are each found as they were before"
    with scenarios {
  with_tool(() => {
    (first, second) = (each(0..quotings.size), each(0..quotings.size))
    if first == second { return }

    (one, other) = (quotings[first].0.replace(`"`, `\"`), quotings[second].0.replace(`"`, `\"`))
    write_two_lessons(
      stories: ("I said {one} twice, sadly", "I said {other} twice, sadly"),
      questions: ("Was it {one} twice, then?", "Was it {other} twice, then?"),
    )

    for comma in [",", " ,"] {
      (again, other_again) =
        ("{quotings[first].1} twice{comma}", "{quotings[second].1} twice{comma}")
      expect talk("I said {again} sadly").contains("say rethink 11.")
      expect talk("I said {other_again} sadly").contains("say rethink 12.")

      // Case 11 has answered only the first style, and this dilemma has too.
      lesson = "My roof leaks;n;n;n;y;n;Dry it.;Soon."
      expect talk("{lesson};Was it {again} then").contains("no difference at all")
      expect talk("{lesson};Was it {other_again} then")
        .contains("own case:\nWas it {quotings[second].0} twice, then? (yes/no)\n")
    }
  })
}

test "a hidden question is named, though the pages show it in another style" with scenarios {
  with_tool(() => {
    write_two_lessons(questions: ("Isn't it far?", "Isn´t it far?"))
    said = talk("forget 12;y")
    expect said.count("still has") == 1 and said.contains("do not show:\n    Isn´t it far?\n")
  })
}

test "each of a book's doubled dilemmas is rethought or forgotten by itself" with scenarios {
  with_tool(() => {
    write_file(book_file, doubled_book)
    said = talk("rethink 12;none;no;Ask again.;Go on.;yes;My goat is lost, again;", sayings: 11)
    expect said.contains("Into the pot") and said.contains("stands:\n\n    \"One head")

    next = talk("forget 11;yes;My goat is lost, again;", sayings: 11)
    expect next.contains("stands:\n\n    \"Ask again.") and next.contains("say rethink 12.")
  })
}

test "each style of a book's doubled question is reworded by itself, and they aren't merged"
    with scenarios {
  with_tool(() => {
    write_file(book_file, doubled_book)
    before = run_command("--book").stdout

    // Case 12 answered no to the first style, and yes to the second.
    first = "Is there bad feeling between you and someone else?"
    said = talk("reword 12;4;{first};skip;", sayings: 11)
    expect said.contains("I have another question in those words:\n    {first}\n")

    capitals = first.replace("bad", "BAD")
    _ = talk("reword 12;1;{capitals};yes;reword 12;4;Is it lost again;yes;", sayings: 11)
    expect run_command("--book").stdout
      == before.replace("{first} (yes/no)?", "Is it lost again?").replace(first, capitals)
    listed = talk("reword 12;", sayings: 11)
    expect listed.contains("1. {capitals} No.\n") and listed.contains("4. Is it lost again? Yes.\n")
  })
}

test "a doubled question's capitals can't be mended if a typed line would lose part of it"
    with scenarios {
  with_tool(() => {
    kept = each("Is it far? (yes/no)?", "Is it \u{200b}far?")
    write_two_lessons(questions: ("Is it far?", kept))
    expect talk("reword 1;5;{kept.upper_ascii()}").contains("in those words:\n    Is it far?\n")
    expect talk("reword 1;4;IS IT FAR?;y").contains("It is reworded")
  })
}

// The rest are whole conversations, in the exact words that the owner gave for them.

test "each of a book's doubled dilemmas keeps its advice" with scenarios {
  with_tool(() => {
    write_file(book_file, doubled_book)
    said = talk("My goat is lost, again;My goat is lost , again;", sayings: 11)
    expect said == """
      What is troubling you? Tell me in one line.
      I remember that one, and my advice stands:

          "One head does not hold a council."
          You see only one side from where you stand. Talk it over with someone you
          trust.

      If this time is different, tell it to me in other words.
      If my advice was wrong, say rethink 11.

      What is troubling you? Tell me in one line.
      I remember that one, and my advice stands:

          "The one who asks does not lose the way."
          Go and ask.

      If this time is different, tell it to me in other words.
      If my advice was wrong, say rethink 12.

      What is troubling you? Tell me in one line.
      Nante yie. Walk well.

      """
  })
}

test "a book that has the same words in single and double quotes keeps both" with scenarios {
  with_tool(() => {
    write_file(book_file, both_quotes_book)
    said = talk(
      "He said 'no' to me;He said \"no\" to me;HE SAID 'NO' TO ME;My uncle has not answered;"
        + "no;no;no;no;no;yes;",
      sayings: 12,
    )
    expect said == """
      What is troubling you? Tell me in one line.
      I remember that one, and my advice stands:

          "Ask him why."
          His reason may help you.

      If this time is different, tell it to me in other words.
      If my advice was wrong, say rethink 12.

      What is troubling you? Tell me in one line.
      I remember that one, and my advice stands:

          "Knock again tomorrow."
          A no may only be for today.

      If this time is different, tell it to me in other words.
      If my advice was wrong, say rethink 11.

      What is troubling you? Tell me in one line.
      I remember that one, and my advice stands:

          "Ask him why."
          His reason may help you.

      If this time is different, tell it to me in other words.
      If my advice was wrong, say rethink 12.

      What is troubling you? Tell me in one line.
      Is there bad feeling between you and someone else? (yes/no)
      Is there a long or heavy task ahead of you? (yes/no)
      Are you thinking of risking something that you can't get back? (yes/no)
      Did he say "no" to you? (yes/no)
      Did he say 'no' to you? (yes/no)
      Then hear what the elders say:

          "One head does not hold a council."
          You see only one side from where you stand. Talk it over with someone you
          trust.

      Does that fit? (yes/no)
      Good. I have kept your case, and nothing that I learn will change its advice.

      What is troubling you? Tell me in one line.
      Nante yie. Walk well.

      """
  })
}

test "an old dilemma with an invisible mark finds its own case, and a new one loses it"
    with scenarios {
  with_tool(() => {
    write_file(book_file, marked_book)
    said = talk(
      "My\u{200b} goat is lost;My goat is lost;My\u{200b} hen is lost;no;no;no;yes;"
        + "My hen is lost;",
      sayings: 10,
    )
    expect said == """
      What is troubling you? Tell me in one line.
      I remember that one, and my advice stands:

          "Little by little, the chicken drinks water."
          Never mind the whole of it. Do one small part today, and another tomorrow.

      If this time is different, tell it to me in other words.
      If my advice was wrong, say rethink 12.

      What is troubling you? Tell me in one line.
      I remember that one, and my advice stands:

          "One head does not hold a council."
          You see only one side from where you stand. Talk it over with someone you
          trust.

      If this time is different, tell it to me in other words.
      If my advice was wrong, say rethink 11.

      What is troubling you? Tell me in one line.
      Is there bad feeling between you and someone else? (yes/no)
      Is there a long or heavy task ahead of you? (yes/no)
      Are you thinking of risking something that you can't get back? (yes/no)
      Then hear what the elders say:

          "One head does not hold a council."
          You see only one side from where you stand. Talk it over with someone you
          trust.

      Does that fit? (yes/no)
      Good. I have kept your case, and nothing that I learn will change its advice.

      What is troubling you? Tell me in one line.
      I remember that one, and my advice stands:

          "One head does not hold a council."
          You see only one side from where you stand. Talk it over with someone you
          trust.

      If this time is different, tell it to me in other words.
      If my advice was wrong, say rethink 13.

      What is troubling you? Tell me in one line.
      Nante yie. Walk well.

      """
  })
}

test "a dilemma in another style finds the nearest of its doubles, or else the oldest"
    with scenarios {
  with_tool(() => {
    write_file(book_file, three_styles_book)
    said = talk(
      "He said “no” , twice;He said ‘no’ , twice;He said « no », twice;«no»;no;forget 2;"
        + "yes;He said \"no\", twice;",
      sayings: 1,
    )
    expect said == """
      What is troubling you? Tell me in one line.
      I remember that one, and my advice stands:

          "One head does not hold a council."
          Talk it over.

      If this time is different, tell it to me in other words.
      If my advice was wrong, say rethink 3.

      What is troubling you? Tell me in one line.
      I remember that one, and my advice stands:

          "One head does not hold a council."
          Talk it over.

      If this time is different, tell it to me in other words.
      If my advice was wrong, say rethink 4.

      What is troubling you? Tell me in one line.
      I remember that one, and my advice stands:

          "One head does not hold a council."
          Talk it over.

      If this time is different, tell it to me in other words.
      If my advice was wrong, say rethink 2.

      What is troubling you? Tell me in one line.
      I remember that one, and my advice stands:

          "One head does not hold a council."
          Talk it over.

      If this time is different, tell it to me in other words.
      If my advice was wrong, say rethink 5.

      What is troubling you? Tell me in one line.
      I need more than a yes or a no here. Tell me in your own words.
      Here is case 2, and my advice for it:
          He said "no", twice

          "One head does not hold a council."
          Talk it over.

      Shall I forget it? (yes/no)
      It is forgotten. The book now has 1 saying and 4 cases.

      What is troubling you? Tell me in one line.
      I remember that one, and my advice stands:

          "One head does not hold a council."
          Talk it over.

      If this time is different, tell it to me in other words.
      If my advice was wrong, say rethink 3.

      What is troubling you? Tell me in one line.
      Nante yie. Walk well.

      """
  })
}

test "a difference in another style finds the nearest of its doubles, or else the oldest"
    with scenarios {
  with_tool(() => {
    write_file(book_file, quoted_questions_book)
    said = talk(
      "My aunt refused;yes;no;Try another door.;Someone else may say yes.;"
        + "Did he say “no” to you;Did he say « no » to you;Did he say ‘no’ to you;no;yes;yes;",
      sayings: 3,
    )
    expect said == """
      What is troubling you? Tell me in one line.
      Did he say "no" to you? (yes/no)
      Then hear what the elders say:

          "Knock again tomorrow."
          A no may only be for today.

      Does that fit? (yes/no)
      Then teach me. What saying would be better?
      And what does it mean, in a few words?
      When I gave my advice, this is the case that I had in mind:
          My uncle refused
      How is yours different?
      Give me a question that is yes for one and no for the other.
      Ah, but the answer is yes both for your case and for this one:
          My uncle refused
      So that is no difference at all. Look for another, or say skip.
      Give me a question that is yes for one and no for the other.
      Ah, but the answer is yes both for your case and for this one:
          My uncle refused
      So that is no difference at all. Look for another, or say skip.
      Give me a question that is yes for one and no for the other.
      First, your own case:
      Did he say 'no' to you? (yes/no)
      Now, the case that I had in mind:
          My uncle refused
      Did he say 'no' to you? (yes/no)
      Here is what I have heard:

          "Try another door."
          Someone else may say yes.

          Did he say 'no' to you?
          No for your case, and yes for the one that I had in mind.

      Shall I put it in the pot? (yes/no)
      Medaase, I thank you. Into the pot it goes.
      I have kept your case, and the book now has 4 sayings.

      What is troubling you? Tell me in one line.
      Nante yie. Walk well.

      """
  })
}
