// A dilemma or a question is known again, however it is typed or pasted.
import server/scenarios
import ./helpers { disagree, talk, with_tool }

test "an invisible character doesn't make another question or dilemma" with scenarios {
  with_tool(() => {
    unseen = each("\u{200b}", "\u{200e}", "\u{ad}", "\u{feff}")
    said = talk("Two jobs;n;n;n;y;Two jobs{unseen};{disagree};Is it far;y;y;Is it {unseen}far")
    expect said.contains("I remember that one") and said.count("no difference at all") == 2
  })
}

// Each pair is the same words, as two keyboards or a paste might bring them.
const retypings: List<(Text, Text)> = [
  ("Isn't it far", "Isn´t it far"),
  ("Isn't it far", "Isn‘t it far"),
  (`Did "Nana" say so`, "Did “Nana” say so"),
  (`Did "Nana" say so`, "Did 'Nana' say so"),
  ("Did « Nana » say so", "Did ‘Nana’ say so"),
  ("Is it far", "« Is it far ? »"),
  ("Is it far", "Is it far！"),
  ("Is it for ❤", "Is it for ❤\u{fe0f}"),
  ("Is it far", "Is it \u{200c}far"),
  ("My goat is lost, again", "My goat is lost , again"),
  ("Tell me : is it far", "Tell me: is it far"),
]

test "a question that's typed in another style isn't asked again" with scenarios {
  with_tool(() => {
    (first, again) = retypings[each(0..retypings.size)]
    said = talk("{disagree};{first};y;y;{again};y;n;y")
    expect said.count("no difference at all") == 2 and not said.contains("Into the pot")
  })
}

test "an approved dilemma that's typed in another style keeps its advice" with scenarios {
  with_tool(() => {
    (first, again) = retypings[each(0..retypings.size)]
    expect talk("{first};n;n;n;y;{again}").contains("I remember that one")
  })
}

test "his own line, pasted with its (yes/no), is the question that he asked" with scenarios {
  with_tool(() => {
    line = "Is there bad feeling between you and someone else? (yes/no)"
    said = talk("{disagree};{line};y;n;y;book")
    expect said.contains("no difference at all") and said.contains("10 sayings, 10 cases")
    expect not said.contains("First, your own case")
  })
}

type Repeats = Int where 0 <= it <= 60

test "a question of any length is asked on one line, and is known when that's pasted" (
  repeats: Repeats,
) with scenarios {
  with_tool(() => {
    question = "Is it {each("a ", "far, ", "遠い ").repeat(repeats)}off?"
    said = talk("{disagree};{question};y;n;y;rethink 10;3;none")

    // He asks it about a new case, the case in mind, and one that's being rethought.
    asked = said.lines().filter(line => line.ends_with("(yes/no)") and line.contains("Is it"))
    expect asked == List.filled(3, "{question} (yes/no)")
    expect said.lines().all(line => asked.has(line) or line.char_count() <= 78)
    expect talk("Two jobs;n;n;n;n;n;Go on.;Now.;{asked[0]}").contains("no difference at all")
  })
}

test "a (yes/no) at the end of a new difference isn't part of it" with scenarios {
  with_tool(() => {
    expect talk("{disagree};Is something lost (Yes/No)")
      .contains("First, your own case:\nIs something lost? (yes/no)\n")
  })
}

test "a (yes/no) is still part of a dilemma" with scenarios {
  with_tool(() => {
    expect not talk("Shall I go;n;n;n;y;Shall I go (yes/no)").contains("I remember that one")
  })
}

// The rest are whole conversations, in the exact words that the owner gave for them.

test "a pasted question is known, and a new one is read back" with scenarios {
  with_tool(() => {
    said = talk(
      "My goat is lost;no;no;no;no;The one who asks does not lose the way.;"
        + "Go and ask.;Is there bad feeling between you and someone else? (yes/no);"
        + "Is something lost (Yes/No);yes;no;yes;My hen is lost;no;no;no;yes;",
      sayings: 10,
    )
    expect said == """
      What is troubling you? Tell me in one line.
      Is there bad feeling between you and someone else? (yes/no)
      Is there a long or heavy task ahead of you? (yes/no)
      Are you thinking of risking something that you can't get back? (yes/no)
      Then hear what the elders say:

          "One head does not hold a council."
          You see only one side from where you stand. Talk it over with someone you
          trust.

      Does that fit? (yes/no)
      Then teach me. What saying would be better?
      And what does it mean, in a few words?
      When I gave my advice, this is the case that I had in mind:
          Ama can't decide which of two good schools to go to.
      How is yours different?
      Give me a question that is yes for one and no for the other.
      Ah, but the answer is no both for your case and for this one:
          Ama can't decide which of two good schools to go to.
      So that is no difference at all. Look for another, or say skip.
      Give me a question that is yes for one and no for the other.
      First, your own case:
      Is something lost? (yes/no)
      Now, the case that I had in mind:
          Ama can't decide which of two good schools to go to.
      Is something lost? (yes/no)
      Here is what I have heard:

          "The one who asks does not lose the way."
          Go and ask.

          Is something lost?
          Yes for your case, and no for the one that I had in mind.

      Shall I put it in the pot? (yes/no)
      Medaase, I thank you. Into the pot it goes.
      I have kept your case, and the book now has 11 sayings.

      What is troubling you? Tell me in one line.
      Is there bad feeling between you and someone else? (yes/no)
      Is there a long or heavy task ahead of you? (yes/no)
      Are you thinking of risking something that you can't get back? (yes/no)
      Is something lost? (yes/no)
      Then hear what the elders say:

          "The one who asks does not lose the way."
          Go and ask.

      Does that fit? (yes/no)
      Nante yie. Walk well.

      """
  })
}

test "a dilemma is remembered despite a space before its comma" with scenarios {
  with_tool(() => {
    said = talk("My goat is lost, again;no;no;no;yes;My goat is lost , again;", sayings: 10)
    expect said == """
      What is troubling you? Tell me in one line.
      Is there bad feeling between you and someone else? (yes/no)
      Is there a long or heavy task ahead of you? (yes/no)
      Are you thinking of risking something that you can't get back? (yes/no)
      Then hear what the elders say:

          "One head does not hold a council."
          You see only one side from where you stand. Talk it over with someone you
          trust.

      Does that fit? (yes/no)
      Good. I have kept your case, and nothing that I learn will change its advice.

      What is troubling you? Tell me in one line.
      I remember that one, and my advice stands:

          "One head does not hold a council."
          You see only one side from where you stand. Talk it over with someone you
          trust.

      If this time is different, tell it to me in other words.
      If my advice was wrong, say rethink 11.

      What is troubling you? Tell me in one line.
      Nante yie. Walk well.

      """
  })
}

test "single and double quotes make one dilemma, and one question" with scenarios {
  with_tool(() => {
    said = talk(
      "He said \"no\" to me;no;no;no;no;Knock again tomorrow.;A no may only be for today.;"
        + "Did he say \"no\" to you?;yes;no;yes;He said 'no' to me;He said « no » to me;"
        + "My uncle has not answered;no;no;no;no;no;Ask him why.;His reason may help you.;"
        + "Did he say 'no' to you?;Did he say « no » to you?;skip;reword 1;3;"
        + "Did he say ‘no’ to you?;skip;",
      sayings: 10,
    )
    expect said == """
      What is troubling you? Tell me in one line.
      Is there bad feeling between you and someone else? (yes/no)
      Is there a long or heavy task ahead of you? (yes/no)
      Are you thinking of risking something that you can't get back? (yes/no)
      Then hear what the elders say:

          "One head does not hold a council."
          You see only one side from where you stand. Talk it over with someone you
          trust.

      Does that fit? (yes/no)
      Then teach me. What saying would be better?
      And what does it mean, in a few words?
      When I gave my advice, this is the case that I had in mind:
          Ama can't decide which of two good schools to go to.
      How is yours different?
      Give me a question that is yes for one and no for the other.
      First, your own case:
      Did he say "no" to you? (yes/no)
      Now, the case that I had in mind:
          Ama can't decide which of two good schools to go to.
      Did he say "no" to you? (yes/no)
      Here is what I have heard:

          "Knock again tomorrow."
          A no may only be for today.

          Did he say "no" to you?
          Yes for your case, and no for the one that I had in mind.

      Shall I put it in the pot? (yes/no)
      Medaase, I thank you. Into the pot it goes.
      I have kept your case, and the book now has 11 sayings.

      What is troubling you? Tell me in one line.
      I remember that one, and my advice stands:

          "Knock again tomorrow."
          A no may only be for today.

      If this time is different, tell it to me in other words.
      If my advice was wrong, say rethink 11.

      What is troubling you? Tell me in one line.
      I remember that one, and my advice stands:

          "Knock again tomorrow."
          A no may only be for today.

      If this time is different, tell it to me in other words.
      If my advice was wrong, say rethink 11.

      What is troubling you? Tell me in one line.
      Is there bad feeling between you and someone else? (yes/no)
      Is there a long or heavy task ahead of you? (yes/no)
      Are you thinking of risking something that you can't get back? (yes/no)
      Did he say "no" to you? (yes/no)
      Then hear what the elders say:

          "One head does not hold a council."
          You see only one side from where you stand. Talk it over with someone you
          trust.

      Does that fit? (yes/no)
      Then teach me. What saying would be better?
      And what does it mean, in a few words?
      When I gave my advice, this is the case that I had in mind:
          Ama can't decide which of two good schools to go to.
      How is yours different?
      Give me a question that is yes for one and no for the other.
      Ah, but the answer is no both for your case and for this one:
          Ama can't decide which of two good schools to go to.
      So that is no difference at all. Look for another, or say skip.
      Give me a question that is yes for one and no for the other.
      Ah, but the answer is no both for your case and for this one:
          Ama can't decide which of two good schools to go to.
      So that is no difference at all. Look for another, or say skip.
      Give me a question that is yes for one and no for the other.
      We'll let that one go.

      What is troubling you? Tell me in one line.
      Here is case 1:
          Ama can't decide which of two good schools to go to.
      These are its answers:
          1. Is there bad feeling between you and someone else? No.
          2. Is there a long or heavy task ahead of you? No.
          3. Are you thinking of risking something that you can't get back? No.
          4. Did he say "no" to you? No.
      Which question shall I reword? Give its number, or say none.
      How should it read?
      Ah, but I have another question in those words:
          Did he say "no" to you?
      I could not tell the two apart. Look for other words, or say skip.
      How should it read?
      Then it stays as it was.

      What is troubling you? Tell me in one line.
      Nante yie. Walk well.

      """
  })
}

test "a long question is asked on one line, and is known when it's pasted" with scenarios {
  with_tool(() => {
    said = talk(
      "I have lost my aunt's comb;no;no;no;no;What is borrowed is not your own.;"
        + "Tell the owner today.;"
        + "Is the thing that you have lost something that belongs to someone else in the family?;"
        + "yes;no;yes;My goat is lost;no;no;no;no;no;The one who asks does not lose the way.;"
        + "Someone has seen it. Go and ask.;"
        + "Is the thing that you have lost something that belongs to someone else in the family? (yes/no);"
        + "skip;",
      sayings: 10,
    )
    expect said == """
      What is troubling you? Tell me in one line.
      Is there bad feeling between you and someone else? (yes/no)
      Is there a long or heavy task ahead of you? (yes/no)
      Are you thinking of risking something that you can't get back? (yes/no)
      Then hear what the elders say:

          "One head does not hold a council."
          You see only one side from where you stand. Talk it over with someone you
          trust.

      Does that fit? (yes/no)
      Then teach me. What saying would be better?
      And what does it mean, in a few words?
      When I gave my advice, this is the case that I had in mind:
          Ama can't decide which of two good schools to go to.
      How is yours different?
      Give me a question that is yes for one and no for the other.
      First, your own case:
      Is the thing that you have lost something that belongs to someone else in the family? (yes/no)
      Now, the case that I had in mind:
          Ama can't decide which of two good schools to go to.
      Is the thing that you have lost something that belongs to someone else in the family? (yes/no)
      Here is what I have heard:

          "What is borrowed is not your own."
          Tell the owner today.

          Is the thing that you have lost something that belongs to someone else in
          the family?
          Yes for your case, and no for the one that I had in mind.

      Shall I put it in the pot? (yes/no)
      Medaase, I thank you. Into the pot it goes.
      I have kept your case, and the book now has 11 sayings.

      What is troubling you? Tell me in one line.
      Is there bad feeling between you and someone else? (yes/no)
      Is there a long or heavy task ahead of you? (yes/no)
      Are you thinking of risking something that you can't get back? (yes/no)
      Is the thing that you have lost something that belongs to someone else in the family? (yes/no)
      Then hear what the elders say:

          "One head does not hold a council."
          You see only one side from where you stand. Talk it over with someone you
          trust.

      Does that fit? (yes/no)
      Then teach me. What saying would be better?
      And what does it mean, in a few words?
      When I gave my advice, this is the case that I had in mind:
          Ama can't decide which of two good schools to go to.
      How is yours different?
      Give me a question that is yes for one and no for the other.
      Ah, but the answer is no both for your case and for this one:
          Ama can't decide which of two good schools to go to.
      So that is no difference at all. Look for another, or say skip.
      Give me a question that is yes for one and no for the other.
      We'll let that one go.

      What is troubling you? Tell me in one line.
      Nante yie. Walk well.

      """
  })
}
