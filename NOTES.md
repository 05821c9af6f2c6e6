# Notes

## Open questions
None.

## Rules that must always hold
1. A case keeps the saying that we approved or taught for it, until we rethink or forget that very
   case. No lesson or `oops` changes its advice. Rethinking or forgetting another case changes
   neither its advice nor the answers that it had.
2. Anansi accepts a difference only if it really separates our case from the one that he had in
   mind, and he always accepts one that separates it from every other case approved for that saying.
3. He never asks about a case a question that it has an answer to. One that was still waiting when
   we said `oops` may be put again.
4. `oops` changes no answer but our last.
5. A lesson, a rethink, a `forget` or a rewording changes the book all at once, on our last yes, or
   not at all, however the visit ends. For a lesson, that's our yes to what he has read back.
6. What he says he has kept is still there next time, and a book that he hasn't read, or can't, is
   never written over.
7. No dilemma is added to a book that has it already in the same words, so none gains a second
   saying. Nor does a question gain a second wording while any case has an answer to it: it keeps
   the first that the book kept an answer to, until we reword it.
8. A case keeps its number, and no number is used again.
9. A forgotten case is gone from the saved book. Each of its questions is gone too, or shown in the
   pages, or named to us.
10. Once a question is reworded, the saved book has only its new wording. Each case keeps its
    advice, and each of its answers at the same place in its list.
11. Every book that an earlier version saved still opens, and each of its cases keeps its advice,
    even if two of them are now the same words. Each dilemma, told just as it was kept, gets its own
    case's advice, unless those words are now a command.

## Other rules

### Cases and sayings
- The tales that come with the first ten proverbs count as approved cases, and so does the case that
  a lesson was learned from.
- Cases are numbered from 1, in the order that they were kept, in an earlier version's book too. The
  book's pages list a saying's cases by number.
- A saying's exceptions are tried from the oldest to the newest, and the first that fits wins.
- A saying that stands in two places in the book counts as two sayings.
- An approved dilemma that's told again in the same words gets its advice with no questions, and
  he says which number to rethink. One that was forgotten, or left before any advice was approved,
  is asked afresh.

### Lessons
- The better saying can't be the one that he just offered, unless it's to take that one's place.
- The difference may be a yes or a no for our case.
- In a lesson, the case in mind comes before the saying's other cases, whatever their numbers.
- A difference that another approved case shares is refused. Anansi names that case, and asks for a
  narrower difference. He says which number to rethink, unless it's the case in mind.
- An answer about an approved case is kept even if the lesson is refused or dropped. Once it's too
  late for `oops`, a mistaken one is put right by rethinking that case. A question that's left with
  no answer may be put again, in a later lesson.

### What we type
- `y`, `n`, and the Twi `aane` and `daabi` are answers too. The end of the input is `quit`.
- A bare yes or no, a command, or a line with control characters is never kept as a dilemma, a
  saying, an explanation or a question.
- "Oops" by itself is always the command, and so is "rethink", "forget" or "reword", by itself or
  with just digits after it. Those three need the number of a case that's in the book.
- `book`, `help`, and lines that he turns away or ignores aren't replies, so `oops` works past them.
  There's nothing to turn at the start of a visit, or after `skip`, words of our own, a reply to
  "Which answer is wrong?", or an answer to "Does that fit?", "Shall I put it in the pot?" or
  "Shall I forget it?", or anywhere in a rewording.
- Invisible marks that come with pasted text, such as a zero-width space, are dropped from a line.
  Joiners and the marks of an emoji are kept, but a line with nothing else in it counts as blank.
- A "(yes/no)" at the end of a difference or a new wording is no part of the question, and one with
  nothing else in it is turned away. In a dilemma or a saying, it counts as words.
- A difference or a new wording is also turned away if it's the same words as "Does that fit?",
  "Shall I put it in the pot?", "Shall I forget it?" or "Shall I reword it?", even if the book has
  that question.

### The same words
- He ignores case, how many spaces are between words, spaces before a comma or another stop,
  invisible marks, and any script's quotes and stops at either end.
- Single and double quotes of any style are one mark, and spaces beside one don't count. That takes
  in apostrophes, and the marks that people type for a quote, such as ´, ′, ″ and ❝.

### Rethinking, forgetting and rewording
- A rethink or a rewording lists the answers that the case's advice rests on, in the order that he
  asks them, and then the rest, oldest first. Turning an answer doesn't make it newer, or reorder
  the list.
- After `none`, a rethink goes on as a new dilemma with those answers would. A saying that takes
  another's place needs no difference, and keeps that one's exceptions.
- If we leave a rethink before our last yes, what we said about that case is dropped, and may be
  asked again.
- When the case in mind leaves its saying, the lowest-numbered one left takes its place, and he
  already names that one in a lesson about the case that's leaving. A case that stays with its
  saying, or joins one, doesn't change which is in mind.
- When a saying goes, so does the exception that led to it. If a saying can't lose its only case, he
  refuses to forget that case, or to turn an answer that its advice rests on.
- Once a case is forgotten, he names its hidden questions, oldest answer first, each with the
  lowest-numbered case that has answered it.
- A new wording may differ from the old by just a capital, or not at all. After a no to the
  read-back, he asks again how it should read.
- A new wording is turned away if it's the same words as another question that any case has
  answered, even one that no exception uses. He shows that question, and asks again.
- An old wording isn't remembered. Offered as a difference, it's a new question, unless it's the
  same words as the new wording.

### Books from earlier versions
- A book that has a dilemma twice, or a question in two wordings, counts as damaged. Anansi names
  the words, and doesn't choose between them. But a book is read if the two differ in invisible
  marks, in the style of a quote, in rarer stops, in spaces before a stop or beside a quote, or in a
  question's "(yes/no)", since earlier versions kept both.
- Such doubles aren't merged, and both of the questions may be asked. Words that are typed in a
  third style find the nearer of the two, or else the older. If one of two dilemmas is forgotten,
  its words find the other.
- Each style of a doubled question is reworded by itself. Its capitals can be mended, though it
  stays the same words as the other, unless it was kept with a "(yes/no)" or a mark that a typed
  line loses. That style has to be given other words.
- After a `forget`, a hidden question is named even if the pages show it in another style.
- A dilemma is first looked for with its marks, in any capitals. So an old one is found even if it
  would now count as blank, or as a bare yes or no, as «no» would. One whose words are now a command
  can only be reached by its number.
- An old question is asked as it was kept until we reword it, even if it ends in a "(yes/no)" or is
  one of his prompts. It's known without its "(yes/no)".

### The file
- If another program changes book.json during a visit, as when a backup is restored, Anansi stops at
  his next save, leaves the file alone, and says that our last answer isn't kept. If the file is
  only removed, he saves his whole book again.
- The program exits with 1 if the book is in use, damaged, changed during the visit, or can't be
  read or saved, and with 2 for a wrong command line.
