// Teaching Anansi a better saying, and the difference that calls for it.
import server/scenarios { run_command }
import ./helpers { disagree, talk, with_tool }

test "a lesson is learned, and then used for the next dilemma" with scenarios {
  with_tool(() => {
    said = talk("{disagree};Is something lost;y;n;y;My hat is gone;n;n;n;y")
    expect said.contains("""
      Does that fit? (yes/no)
      Then teach me. What saying would be better?
      And what does it mean, in a few words?
      When I gave my advice, this is the case that I had in mind:
          Ama can't decide which of two good schools to go to.
      How is yours different?
      Give me a question that is yes for one and no for the other.
      First, your own case:
      Is something lost? (yes/no)
      Now, the case that I had in mind:
          Ama can't decide which of two good schools to go to.
      Is something lost? (yes/no)
      Here is what I have heard:

          "Ask the way."
          Someone has seen it.

          Is something lost?
          Yes for your case, and no for the one that I had in mind.

      Shall I put it in the pot? (yes/no)
      Medaase, I thank you. Into the pot it goes.
      I have kept your case, and the book now has 11 sayings.
      """)
    expect said.contains("lost? (yes/no)\nThen hear what the elders say:\n\n    \"Ask the way.\"")
  })
}

test "a difference that isn't one is refused, and isn't asked about again" with scenarios {
  with_tool(() => {
    said = talk("{disagree};Is it hard?;y;y;is it  HARD;Is it about school?;n;y;y;book")
    expect said.count("So that is no difference at all.") == 2 and not said.contains("rethink")
    expect said.count("Is it hard? (yes/no)") == 2 and not said.contains("HARD")
    expect said.contains("Except: Is it about school? No.\n|   \"Ask the way.\"")
  })
}

test "one of Anansi's own questions on the path is refused without being asked" with scenarios {
  with_tool(() => {
    said = talk("{disagree};is there a long or heavy task ahead of you")
    expect said.count("ahead of you? (yes/no)") == 1
    expect said.contains("the answer is no both for your case and for this one:\n    Ama")
  })
}

test "a lesson that would take an approved case's advice is refused" with scenarios {
  with_tool(() => {
    said = talk("I lost my way;n;n;n;y;{disagree};Is something lost?;y;n;y;An animal?;y;n;n;y;book")
    expect said.contains("this one:\n    I lost my way\nYou approved my advice for it")
    expect said.contains("If that advice was wrong, say skip, and then rethink 11.\n")
    expect said.contains("to go to.\nCase 11: I lost my way\n")
    expect said.contains("Except: An animal? Yes.") and not said.contains("Except: Is something")
  })
}

test "the saying that was offered can't be the better one" with scenarios {
  with_tool(() => {
    expect talk("Two jobs;n;n;n;n;one head does not hold a council").contains("the very one")
  })
}

test "a lesson that's dropped adds no saying and no case" with scenarios {
  with_tool(() => {
    so_far = each("", ";Is something lost?", ";Is something lost?;y", ";Is something lost?;y;n")
    expect talk("{disagree}{so_far};skip;book").contains("10 sayings, 10 cases")
  })
}

test "after a no to the read-back, the lesson begins again and needs no questions" with scenarios {
  with_tool(() => {
    said = talk("{disagree};Is it near;n;y;n;Ask the road.;It knows.;is it near;y;book")
    expect said.contains("""
      Shall I put it in the pot? (yes/no)
      Then teach me. What saying would be better?
      And what does it mean, in a few words?
      When I gave my advice, this is the case that I had in mind:
          Ama can't decide which of two good schools to go to.
      How is yours different?
      Give me a question that is yes for one and no for the other.
      Here is what I have heard:

          "Ask the road."
          It knows.

          Is it near?
          No for your case, and yes for the one that I had in mind.
      """)
    expect said.contains("11 sayings, 11 cases") and said.count("Ask the way.") == 1
  })
}

test "only a yes keeps a lesson that's read back" with scenarios {
  with_tool(() => {
    _ = talk("{disagree};Is it near;n;y{each("", ";quit", ";skip;y", ";n", ";n;y", ";maybe")}")
    expect run_command("--book").stdout.contains("10 sayings, 10 cases")
  })
}
