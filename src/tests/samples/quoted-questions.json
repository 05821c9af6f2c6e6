{
  "rules": [
    {"proverb": {"saying": "One head does not hold a council.", "explanation": "Talk it over."}, "in_mind": 0},
    {"exception": {"parent": 0, "question": "Did he say \"no\" to you?", "answer": true}, "proverb": {"saying": "Knock again tomorrow.", "explanation": "A no may only be for today."}, "in_mind": 1},
    {"exception": {"parent": 0, "question": "Did he say 'no' to you?", "answer": true}, "proverb": {"saying": "Ask him why.", "explanation": "His reason may help you."}, "in_mind": 2}
  ],
  "cases": [
    {"dilemma": {"story": "Two jobs", "answers": {"Did he say \"no\" to you?": false, "Did he say 'no' to you?": false}}, "rule": 0},
    {"dilemma": {"story": "My uncle refused", "answers": {"Did he say \"no\" to you?": true}}, "rule": 1},
    {"dilemma": {"story": "My teacher refused", "answers": {"Did he say \"no\" to you?": false, "Did he say 'no' to you?": true}}, "rule": 2}
  ]
}
