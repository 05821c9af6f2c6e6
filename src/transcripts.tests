// Whole conversations, in the exact words that the owner gave for them.
import server/scenarios
import ./tests/helpers { talk, with_tool }

test "his own prompts are turned away, as a difference or a new wording" with scenarios {
  with_tool(() => {
    said = talk(
      "My new shoes pinch;no;no;no;no;Only the wearer knows where the shoe pinches.;"
        + "Trust what you feel.;Does that fit?;shall I put it in the pot;"
        + "Shall I forget it? (yes/no);Does that fit your foot?;no;yes;yes;reword 11;4;"
        + "Shall I reword it?;DOES THAT FIT;skip;",
      sayings: 10,
    )
    expect said == """
      What is troubling you? Tell me in one line.
      Is there bad feeling between you and someone else? (yes/no)
      Is there a long or heavy task ahead of you? (yes/no)
      Are you thinking of risking something that you can't get back? (yes/no)
      Then hear what the elders say:

          "One head does not hold a council."
          You see only one side from where you stand. Talk it over with someone you
          trust.

      Does that fit? (yes/no)
      Then teach me. What saying would be better?
      And what does it mean, in a few words?
      When I gave my advice, this is the case that I had in mind:
          Ama can't decide which of two good schools to go to.
      How is yours different?
      Give me a question that is yes for one and no for the other.
      I need those words for myself. Put it another way.
      I need those words for myself. Put it another way.
      I need those words for myself. Put it another way.
      First, your own case:
      Does that fit your foot? (yes/no)
      Now, the case that I had in mind:
          Ama can't decide which of two good schools to go to.
      Does that fit your foot? (yes/no)
      Here is what I have heard:

          "Only the wearer knows where the shoe pinches."
          Trust what you feel.

          Does that fit your foot?
          No for your case, and yes for the one that I had in mind.

      Shall I put it in the pot? (yes/no)
      Medaase, I thank you. Into the pot it goes.
      I have kept your case, and the book now has 11 sayings.

      What is troubling you? Tell me in one line.
      Here is case 11:
          My new shoes pinch
      These are its answers:
          1. Is there bad feeling between you and someone else? No.
          2. Is there a long or heavy task ahead of you? No.
          3. Are you thinking of risking something that you can't get back? No.
          4. Does that fit your foot? No.
      Which question shall I reword? Give its number, or say none.
      How should it read?
      I need those words for myself. Put it another way.
      I need those words for myself. Put it another way.
      Then it stays as it was.

      What is troubling you? Tell me in one line.
      Nante yie. Walk well.

      """
  })
}
