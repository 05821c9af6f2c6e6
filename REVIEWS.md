# Reviews

Each tells of the program as it was then. Mended since: the first bug of each review, a pasted
question that doubled, and a forgotten case's question that stayed unannounced. The owner has
settled that two questions are never merged.

## 2027-01-09, at d87ebd7 (after "Reword a question")

Two small bugs, both only in books that an earlier version saved. I found none in a book made today.

### What I tried
- 6,000 random visits to the built program, on 240 books, against a separate model written from
  NOTES.md. They teach, rethink, forget, reword, say `oops`, skip and leave midway. Every question,
  saying and saved book matched. The books were begun by this version and five earlier ones.
- The cases in ticket.jsonl and turns.jsonl, which all match.
- Odd wordings and numbers, text that looks like a command or like JSON, a 20 MB line, and a book
  forgotten down to one saying and one case with no answers.
- A book that's cut short, from a newer version, reached by a link, or removed or replaced during a
  visit. Two visits at once, and the program piped into itself. Kills during a save, whose leftover
  file is gone after a rewording, so it doesn't keep the old words.

### Bugs
1. **An old dilemma with an invisible mark gets another case's saying.** `<ZWSP>` below is U+200B,
   which pasted text may bring. U+00AD and U+200E do the same.
   - Input: with the first version (a2eff21), in a new folder, type `My goat is lost`, `no`, `no`,
     `no`, `yes`, and then `My<ZWSP> goat is lost`, `no`, `yes`, `no`, `yes`. Those are cases 11 and
     12. With today's version, type the second dilemma again, exactly.
   - Right answer: case 12's "Little by little, the chicken drinks water.", as the first version
     gives. NOTES.md says that each of two such dilemmas keeps its advice (rule 10, and the line on
     doubled books), and README.md called it proved that each finds its own case.
   - What he did: "I remember that one, and my advice stands", with case 11's "One head does not
     hold a council.", and "say rethink 11". Nothing is lost: the book's pages still show case 12.
2. **One style of a doubled question can't have its capitals mended.** It does no harm, since other
   words are accepted.
   - Input: with a2eff21, in a new folder, type these lines, which are split here by `/ `:
     `A/ no/ no/ no/ no/ S/ M/ Is it far?/ yes/ no`, and then
     `B/ no/ no/ no/ no/ no/ S2/ M/ Is it far? (yes/no)/ yes/ no`. With today's version, type
     `reword 1`, `5` and `IS IT FAR? (yes/no)`.
   - Right answer: a read-back. NOTES.md says of each style that "its capitals can be mended, though
     it stays the same words as the other". The owner may prefer to narrow that line.
   - What he did: "Ah, but I have another question in those words: Is it far?"

### Known gaps, for the owner to decide
- **A typo can't be mended once someone has typed the question correctly.** With both "Is somthing
  lots?" and "Is something lost?" in the book, rewording the first as the second is turned away, and
  a dilemma may be asked both. This is the open question in NOTES.md, and the likeliest to be met.
- **A rewording that changes the meaning misleads from then on.** I reworded the first question as
  "Is all well between you and everyone?", and a yes then led to the saying for a quarrel. He does
  warn before the yes, as the ticket asks, and rewording it back puts it right.
- **A mistyped folder looks like a lost book.** `--book` with a folder that doesn't exist prints the
  first ten proverbs, and doesn't say that it found no book.
- **"The same words" can be too wide or too narrow.** After `Is he over 6'` is approved,
  `Is he over 6"` gets its advice with no questions. "IŞIK" and "Işık" are two dilemmas.
- A change to book.json in the instant of a save may be lost, says README.md. I couldn't make that
  happen: 40 backups restored in the middle of a save were all noticed, and left alone.

## 2027-01-09, at 124b15a (a second look, at what the review above didn't try)

Two small bugs, both in a book made today. Neither loses data or changes an approved case's advice.

### What I tried
- The 15 cases in examples.jsonl. All match word for word, but for the help's new `reword` line.
- A real terminal: Ctrl-C, Ctrl-D in the middle of a line, arrow keys, a stop and a hangup. Pipes
  fed a line at a time, CR LF, and an input or output that's closed or full.
- Odd folder names, linked folders, dangling and hard links, a folder that's moved or removed during
  a visit, and a save that hits a file size limit. A save keeps book.json's mode and group. I ran as
  root, so I didn't try a book that the user may not read or write.
- Every Unicode character but the controls, saved, printed, and retold in other capitals and
  composed forms. Pasted questions in many shapes, and lines of 400,000 accents, brackets or stops.
- A book of 200,000 cases, where a visit that approves, rewords or forgets takes under a second.
- 1,386 oddly punctuated dilemmas, kept by five earlier versions and retold today. Each found its
  own case, but for those like `Help;`, which is now a command. They can be reached by number.

### Bugs
1. **Single and double quotes make two questions of one, and he asks it twice.**
   - Input: in a new folder, type these lines, which are split here by `/ `:
     `A/ no/ no/ no/ no/ S/ M/ Did he say "no" to you?/ yes/ no/ yes`, and then
     `B/ no/ no/ no/ no/ no/ S2/ M/ Did he say 'no' to you?/ yes/ no/ yes`.
   - Right answer: the second difference is refused with no questions, since B and Ama's case have
     both answered it with a no. SPEC.md says that he never asks the same question twice, README.md
     that he knows one despite "another style of quote", and NOTES.md that he ignores "the style of
     an apostrophe or a quote".
   - What he did: he asked both cases again, took B's opposite answer as a difference, and now asks
     new dilemmas both. Likewise, the dilemmas `He said "no" to me` and `He said 'no' to me` were
     approved with two different sayings. `Il dit « non » hier` isn't `Il dit "non" hier` either.
   - A test keeps `Is 5' enough` apart from `Is 5" enough` on purpose, so the owner may prefer to
     narrow those lines of README.md and NOTES.md.
2. **A folder whose path ends in `/.` is refused.** It does no harm.
   - Input: `mkdir family`, and then `tmp/main family/.`.
   - Right answer: a visit, as with `family`, `family/` or `.`. `--book family/.` reads that book.
   - What he did: exited with 1, saying `anansi: "(an invalid path, such as one with a name that's
     empty, . or .., or contains a slash)": the path or the operation is invalid`.

### Known gaps, for the owner to decide
- **Forgetting a private dilemma leaves its question behind.** I taught "Esi has a secret" with the
  difference "Is Esi expecting?", and forgot it. The pages no longer show that question, so it looks
  gone, but book.json has it, and `reword 1` lists it. It can be reworded, but not removed.
- **A typo in a saying can't be mended in place once two cases have that saying.** Rethinking one,
  and giving "Go slowly" for "Go slwoly", starts a lesson that wants a difference from the other.
- **Pasting one of his longer questions doubles it.** He wraps a question at 78 columns, and takes
  the first row of the paste as a new question: "Is the thing that you have lost something that
  belongs to someone else in the?". The read-back shows it, but after a yes he asks both.
- **A one-word meaning may be taken as a command.** At "And what does it mean, in a few words?",
  "Quit." ends the visit and drops the lesson, and "Forget." gets "Finish what we are on first".
