#!/usr/bin/env python3
# Runs the built program on a book far larger and deeper than a family would make. Each check starts
# from a new copy of that book.
import json
import os
import pathlib
import re
import subprocess

# The first saying has a chain of exceptions, each inside the last, and others side by side. Each
# saying has one case, except that the fifth in the chain has thousands more.
DEPTH = 500
SIDE_BY_SIDE = 300
EXTRA_CASES = 5000
SAYINGS = 1 + DEPTH + SIDE_BY_SIDE
CASES = SAYINGS + EXTRA_CASES

BOOK_FILE = pathlib.Path("wisdom-pot/book.json")
LONG_STORY = "It goes on " * 100_000
QUOTED_STORY = 'He said "no" and ' * 100_000
LONG_QUESTION = "Is it " + "very " * 100 + "deep?"
TO_THE_DEEPEST = ["yes"] * DEPTH


def deep(count):
    return {f"Deep {level}?": level < count for level in range(min(count + 1, DEPTH))}


def wide(chosen, count):
    return deep(0) | {f"Wide {side}?": side == chosen for side in range(count)}


def large_book():
    rules, cases = [], []

    def add(exception, answers):
        number = len(rules)
        proverb = {"saying": f"Saying {number}", "explanation": "It means something."}
        rules.append({"exception": exception, "proverb": proverb, "in_mind": len(cases)})
        cases.append({"dilemma": {"story": f"Case {number}", "answers": answers}, "rule": number})

    add(None, wide(None, SIDE_BY_SIDE))
    for level in range(DEPTH):
        add({"parent": level, "question": f"Deep {level}?", "answer": True}, deep(level + 1))
    for side in range(SIDE_BY_SIDE):
        add({"parent": 0, "question": f"Wide {side}?", "answer": True}, wide(side, side + 1))
    for number in range(EXTRA_CASES):
        cases.append({"dilemma": {"story": f"Extra {number}", "answers": deep(5)}, "rule": 5})
    return json.dumps({"rules": rules, "cases": cases})


def run(arguments, lines):
    command = [os.environ["PROGRAM"], *arguments]
    done = subprocess.run(command, input="\n".join(lines), capture_output=True, text=True, check=True)
    return done.stdout


def talk(*lines):
    return run([], lines)


def pages():
    return run(["--book"], [])


def approve_long_story():
    """Gives the deepest saying a second case. The book is then saved in today's format."""
    assert "I have kept your case" in talk(LONG_STORY, *TO_THE_DEEPEST, "yes")


def teach_deepest_lesson():
    """Teaches an exception to the deepest saying, with a slip at every answer."""
    pasted = "Deeper still?" + " (yes/no)" * 100_000
    slip = ["no", "oops"]
    lesson = ["no", "The deepest saying", "It means more.", pasted, *slip, "yes", "oops", "yes"]
    return talk(LONG_STORY, *slip * DEPTH, *lesson)


def teach_secret_lesson():
    """Teaches an exception to the deepest saying, which has two cases. Returns the new number."""
    approve_long_story()
    lesson = ["no", "A quiet saying", "It means hush.", "Does that fit?", "Is it 'secret'"]
    said = talk(QUOTED_STORY, *TO_THE_DEEPEST, *lesson, "yes", "no", "no", "yes")
    assert "I need those words for myself" in said and "Into the pot" in said
    return CASES + 2


def check_lesson_is_learned_and_shown():
    said = teach_deepest_lesson()
    assert f'"Saying {DEPTH}"' in said and f"now has {SAYINGS + 1} sayings" in said

    book = pages()
    assert f"Except (level {DEPTH + 1}): Deeper still? Yes." in book
    numbers = sorted(int(number) for number in re.findall(r"Case (\d+): ", book))
    assert numbers == list(range(1, CASES + 2))
    assert max(len(line) for line in book.splitlines()) <= 78


def check_deepest_case_takes_its_saying_away():
    teach_deepest_lesson()

    # It turns each of its answers twice, and then its last.
    places = [str(place) for place in range(1, DEPTH + 2)]
    said = talk(f"rethink {CASES + 1}", *places, *places, places[-1], "none", "yes")
    assert said.count("Then it is so:") == 2 * len(places) + 1 and "I have kept your case" in said

    book = pages()
    assert f"{SAYINGS} sayings, {CASES + 1:,} cases" in book and "Deeper still?" not in book


def check_case_in_mind_leaves_thousands_of_fellows():
    talk("rethink 6", "1", "none", *["no"] * SIDE_BY_SIDE, "yes")
    book = pages()
    assert f"{SAYINGS} sayings, {CASES:,} cases" in book
    assert "\nCase 1: Case 0\nCase 6: Case 5\n" in book


def check_saying_is_mended():
    talk("rethink 2", "none", "no", "Saying 1", "It means another thing.", "yes")
    book = pages()
    assert f"{SAYINGS} sayings, {CASES:,} cases" in book and "It means another thing." in book


def check_case_is_forgotten():
    said = talk(f"forget {DEPTH + 2}", "yes", "forget " + "9" * 100_000)
    assert f"now has {SAYINGS - 1} sayings and {CASES - 1:,} cases" in said
    assert "I need the number" in said and "Wide 0?" not in pages()


def check_question_that_every_case_answered_is_reworded():
    approve_long_story()
    before = BOOK_FILE.read_text()

    # It can't take another's words, but can take long ones.
    taken = f"wide {SIDE_BY_SIDE - 1}"
    said = talk("reword 1", "1", taken, LONG_STORY, "no", LONG_QUESTION, "yes")
    assert "I have another question" in said and "It is reworded" in said
    assert BOOK_FILE.read_text() == before.replace('"Deep 0?"', f'"{LONG_QUESTION}"') != before
    assert "Except: Is it very very" in pages()
    assert f"\n{LONG_QUESTION} (yes/no)\n" in talk("Plain")


def check_words_are_known_in_other_quotes():
    number = teach_secret_lesson()
    assert f"say rethink {number}." in talk(QUOTED_STORY.replace('"', " \u200b' "))

    refused = ["no", "Another saying", "It means less.", "Is it « secret »", "skip"]
    assert "no difference at all" in talk("Plain", *TO_THE_DEEPEST, "no", *refused)


def check_only_a_hidden_question_is_named():
    # Of that case's hundreds of questions, only its difference is left out of sight.
    said = talk(f"forget {teach_secret_lesson()}", "yes")
    assert said.count("still has an answer") == 1
    assert f"    Is it 'secret'?\nTo change its words, say reword {DEPTH + 1}.\n" in said


def main():
    book = large_book()
    BOOK_FILE.parent.mkdir()
    for check in [
        check_lesson_is_learned_and_shown,
        check_deepest_case_takes_its_saying_away,
        check_case_in_mind_leaves_thousands_of_fellows,
        check_saying_is_mended,
        check_case_is_forgotten,
        check_question_that_every_case_answered_is_reworded,
        check_words_are_known_in_other_quotes,
        check_only_a_hidden_question_is_named,
    ]:
        BOOK_FILE.write_text(book)
        check()


main()
