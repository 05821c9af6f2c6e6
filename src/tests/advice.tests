// Asking for advice, and approving it.
import server/scenarios
import ./helpers { talk, with_tool }

test "a few answers bring a saying and its explanation" with scenarios {
  with_tool(() => {
    expect talk("I shouted at Esi;yes;y;no;yes;quit") == """
      What is troubling you? Tell me in one line.
      Is there bad feeling between you and someone else? (yes/no)
      Was it you who did the harm? (yes/no)
      Were you trying to help when it happened? (yes/no)
      Then hear what the elders say:

          "It is not wrong to go back for what you forgot."
          It isn't too late to return and put things right.

      Does that fit? (yes/no)
      Good. I have kept your case, and nothing that I learn will change its advice.

      What is troubling you? Tell me in one line.
      Nante yie. Walk well.

      """
  })
}

test "an approved dilemma gets its advice again with no questions" with scenarios {
  with_tool(() => {
    said = talk("I shouted at Esi;y;y;n;y;i shouted at  esi.")
    expect said.count("Is there bad feeling") == 1
    expect said.contains("my advice stands:\n\n    \"It is not wrong to go back")
  })
}
