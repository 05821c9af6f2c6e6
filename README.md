# Refilling the Wisdom Pot

Anansi offers a proverb for your predicament. Tell him what's troubling you, answer a few yes-or-no
questions, and he gives you a saying and what it means. If it doesn't fit, teach him a better one,
and the one difference that calls for it. He starts with ten Akan proverbs, and over time your
family makes its own book, with exceptions nested inside exceptions.

## Running it

    stet build                # writes tmp/main
    tmp/main                  # talk with Anansi, and keep the book in wisdom-pot/
    tmp/main mensah-family    # keep it in another folder
    tmp/main --book           # print the book, and stop

At any prompt, `book` shows the book, `skip` drops the dilemma, `help` lists these, and `quit` ends
the visit. Here is a lesson, after three answers of no about "My goat is lost". The lines that
you'd type are marked with `>`.

        "One head does not hold a council."
        You see only one side from where you stand. Talk it over with someone you
        trust.

    Does that fit? (yes/no)
    > no
    Then teach me. What saying would be better?
    > The one who asks does not lose the way.
    And what does it mean, in a few words?
    > Someone has seen it. Go and ask.
    When I gave my advice, this is the case that I had in mind:
        Ama can't decide which of two good schools to go to.
    How is yours different?
    Give me a question that is yes for one and no for the other.
    > Is something lost?
    First, your own case:
    Is something lost? (yes/no)
    > yes
    Now, the case that I had in mind:
        Ama can't decide which of two good schools to go to.
    Is something lost? (yes/no)
    > no
    Medaase, I thank you. Into the pot it goes:

If you've approved the old saying for other cases, he asks your question about each of them too.

## What's proved

These hold for the book, whatever is in it (src/book.stet):
- No lesson loses an approved case or changes its proverb. Any dilemma that has all of that case's
  answers gets the same advice.
- A difference is accepted exactly when your case answers it one way, and every case approved for
  the old rule answers it the other way. The case that Anansi had in mind is always one of those.
  A refused lesson changes nothing in the book.
- Once a lesson is learned, its case is approved with the new proverb.
- The next question is never one that the dilemma has an answer to. The conversation's one function
  for asking about a dilemma is never given such a question either.

## What's only tested, or checked at run time

- The conversation: that your answers are recorded as you gave them, that the chosen proverb is the
  one printed, and that a question or a dilemma is recognized when it's typed again. So "never the
  same question twice" rests partly on tests. Generated families talk with the program, across
  several visits, and check the three promises of SPEC.md by what it prints.
- Saving: across visits, with a second visit at the same time, on a full disk, and through a kill or
  a power cut during an approval.
- A saved book is checked each time that it's read, and refused if its rules and cases disagree.
