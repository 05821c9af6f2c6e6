{
  "rules": [
    {"proverb": {"saying": "One head does not hold a council.", "explanation": "Talk it over."}, "in_mind": 0}
  ],
  "cases": [
    {"dilemma": {"story": "Two jobs", "answers": {}}, "rule": 0},
    {"dilemma": {"story": "He said \"no\", twice", "answers": {}}, "rule": 0},
    {"dilemma": {"story": "He said \"no\" , twice", "answers": {}}, "rule": 0},
    {"dilemma": {"story": "He said 'no', twice", "answers": {}}, "rule": 0},
    {"dilemma": {"story": "«no»", "answers": {}}, "rule": 0}
  ]
}
