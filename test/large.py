#!/usr/bin/env python3
# Runs the built program on a book far larger and deeper than a family would make.
import json
import os
import re
import subprocess

DEPTH = 500
SIDE_BY_SIDE = 300
EXTRA_CASES = 5000

rules, cases = [], []


def add(exception, answers):
    number = len(rules)
    proverb = {"saying": f"Saying {number}", "explanation": "It means something."}
    rules.append({"exception": exception, "proverb": proverb, "in_mind": len(cases)})
    cases.append({"dilemma": {"story": f"Case {number}", "answers": answers}, "rule": number})


def run(arguments, lines):
    command = [os.environ["PROGRAM"], *arguments]
    done = subprocess.run(command, input="\n".join(lines), capture_output=True, text=True, check=True)
    return done.stdout


def deep(count):
    return {f"Deep {level}?": level < count for level in range(min(count + 1, DEPTH))}


def wide(chosen, count):
    return deep(0) | {f"Wide {side}?": side == chosen for side in range(count)}


add(None, wide(None, SIDE_BY_SIDE))
for level in range(DEPTH):
    add({"parent": level, "question": f"Deep {level}?", "answer": True}, deep(level + 1))
for side in range(SIDE_BY_SIDE):
    add({"parent": 0, "question": f"Wide {side}?", "answer": True}, wide(side, side + 1))
for number in range(EXTRA_CASES):
    cases.append({"dilemma": {"story": f"Extra {number}", "answers": deep(5)}, "rule": 5})

os.mkdir("wisdom-pot")
with open("wisdom-pot/book.json", "w") as file:
    json.dump({"rules": rules, "cases": cases}, file)

long_story = "It goes on " * 100_000
pasted = "Deeper still?" + " (yes/no)" * 100_000
slip = ["no", "oops"]
lesson = ["no", "The deepest saying", "It means more.", pasted, *slip, "yes", "oops", "yes"]
said = run([], [long_story] + slip * DEPTH + lesson)
assert f'"Saying {DEPTH}"' in said and f"now has {len(rules) + 1} sayings" in said

book = run(["--book"], [])
assert f"Except (level {DEPTH + 1}): Deeper still? Yes." in book
numbers = sorted(int(number) for number in re.findall(r"Case (\d+): ", book))
assert numbers == list(range(1, len(cases) + 2))
assert max(len(line) for line in book.splitlines()) <= 78

# The deepest case turns each of its answers twice, and then its last, and takes its saying away.
newest = len(cases) + 1
places = [str(place) for place in range(1, DEPTH + 2)]
said = run([], [f"rethink {newest}", *places, *places, places[-1], "none", "yes"])
assert said.count("Then it is so:") == 2 * len(places) + 1 and "I have kept your case" in said

# A case in mind leaves its thousands of fellows, a saying is mended, and another is forgotten.
leave = ["rethink 6", "1", "none"] + ["no"] * SIDE_BY_SIDE + ["yes"]
mend = ["rethink 2", "none", "no", "Saying 1", "It means another thing.", "yes"]
said = run([], leave + mend + [f"forget {DEPTH + 2}", "yes", "forget " + "9" * 100_000])
assert f"now has {len(rules) - 1} sayings and {len(cases):,} cases" in said
assert "I need the number" in said

book = run(["--book"], [])
assert "\nCase 1: Case 0\nCase 6: Case 5\n" in book and "It means another thing." in book
assert "Deeper still?" not in book and "Wide 0?" not in book

# Every case has answered the first question. It can't take another's words, but can take long ones.
long_question = "Is it " + "very " * 100 + "deep?"
with open("wisdom-pot/book.json") as file:
    before = file.read()
said = run([], ["reword 1", "1", f"wide {SIDE_BY_SIDE - 1}", long_story, "no", long_question, "yes"])
assert "I have another question" in said and "It is reworded" in said
with open("wisdom-pot/book.json") as file:
    assert file.read() == before.replace('"Deep 0?"', f'"{long_question}"') != before
assert "Except: Is it very very" in run(["--book"], [])

# That question is asked on one line. A long dilemma is known in other quotes, and with marks.
quoted = 'He said "no" and ' * 100_000
lesson = ["no", "A quiet saying", "It means hush.", "Does that fit?", "Is it 'secret'"]
answers = ["yes", "no", "no"]  # For this case, and for the two that have the deepest saying.
refused = ["no", "Another saying", "It means less.", "Is it « secret »", "skip"]
deepest = ["yes"] * DEPTH
retold = quoted.replace('"', " \u200b' ")
said = run([], [quoted, *deepest, *lesson, *answers, "yes", retold, "Plain", *deepest, "no", *refused])
assert f"\n{long_question} (yes/no)\n" in said and "I need those words for myself" in said
assert f"say rethink {newest + 1}." in said and "no difference at all" in said

# Of that case's hundreds of questions, only its difference is left out of sight.
said = run([], [f"forget {newest + 1}", "yes"])
assert said.count("still has an answer") == 1
assert f"    Is it 'secret'?\nTo change its words, say reword {DEPTH + 1}.\n" in said
