{
  "rules": [
    {"proverb": {"saying": "Saying 0.", "explanation": "Meaning 0."}, "in_mind": 0},
    {"exception": {"parent": 0, "question": "Is it step 1?", "answer": true}, "proverb": {"saying": "Saying 1.", "explanation": "Meaning 1."}, "in_mind": 1},
    {"exception": {"parent": 1, "question": "Is it step 2?", "answer": true}, "proverb": {"saying": "Saying 2.", "explanation": "Meaning 2."}, "in_mind": 2},
    {"exception": {"parent": 2, "question": "Is it step 3?", "answer": true}, "proverb": {"saying": "Saying 3.", "explanation": "Meaning 3."}, "in_mind": 3},
    {"exception": {"parent": 3, "question": "Is it step 4?", "answer": true}, "proverb": {"saying": "Saying 4.", "explanation": "Meaning 4."}, "in_mind": 4},
    {"exception": {"parent": 4, "question": "Is it step 5?", "answer": true}, "proverb": {"saying": "Saying 5.", "explanation": "Meaning 5."}, "in_mind": 5},
    {"exception": {"parent": 5, "question": "Is it step 6?", "answer": true}, "proverb": {"saying": "Saying 6.", "explanation": "Meaning 6."}, "in_mind": 6},
    {"exception": {"parent": 6, "question": "Is it step 7?", "answer": true}, "proverb": {"saying": "Saying 7.", "explanation": "Meaning 7."}, "in_mind": 7},
    {"exception": {"parent": 7, "question": "Is it step 8?", "answer": true}, "proverb": {"saying": "Saying 8.", "explanation": "Meaning 8."}, "in_mind": 8},
    {"exception": {"parent": 8, "question": "Is it step 9?", "answer": true}, "proverb": {"saying": "Saying 9.", "explanation": "Meaning 9."}, "in_mind": 9},
    {"exception": {"parent": 9, "question": "Is it step 10?", "answer": true}, "proverb": {"saying": "Saying 10.", "explanation": "Meaning 10."}, "in_mind": 10},
    {"exception": {"parent": 10, "question": "Is it step 11?", "answer": true}, "proverb": {"saying": "Saying 11.", "explanation": "Meaning 11."}, "in_mind": 11},
    {"exception": {"parent": 11, "question": "Is it step 12?", "answer": true}, "proverb": {"saying": "Saying 12.", "explanation": "Meaning 12."}, "in_mind": 12}
  ],
  "cases": [
    {"dilemma": {"story": "Trouble 0", "answers": {"Is it step 1?": false}}, "rule": 0},
    {"dilemma": {"story": "Trouble 1", "answers": {"Is it step 1?": true, "Is it step 2?": false}}, "rule": 1},
    {"dilemma": {"story": "Trouble 2", "answers": {"Is it step 1?": true, "Is it step 2?": true, "Is it step 3?": false}}, "rule": 2},
    {"dilemma": {"story": "Trouble 3", "answers": {"Is it step 1?": true, "Is it step 2?": true, "Is it step 3?": true, "Is it step 4?": false}}, "rule": 3},
    {"dilemma": {"story": "Trouble 4", "answers": {"Is it step 1?": true, "Is it step 2?": true, "Is it step 3?": true, "Is it step 4?": true, "Is it step 5?": false}}, "rule": 4},
    {"dilemma": {"story": "Trouble 5", "answers": {"Is it step 1?": true, "Is it step 2?": true, "Is it step 3?": true, "Is it step 4?": true, "Is it step 5?": true, "Is it step 6?": false}}, "rule": 5},
    {"dilemma": {"story": "Trouble 6", "answers": {"Is it step 1?": true, "Is it step 2?": true, "Is it step 3?": true, "Is it step 4?": true, "Is it step 5?": true, "Is it step 6?": true, "Is it step 7?": false}}, "rule": 6},
    {"dilemma": {"story": "Trouble 7", "answers": {"Is it step 1?": true, "Is it step 2?": true, "Is it step 3?": true, "Is it step 4?": true, "Is it step 5?": true, "Is it step 6?": true, "Is it step 7?": true, "Is it step 8?": false}}, "rule": 7},
    {"dilemma": {"story": "Trouble 8", "answers": {"Is it step 1?": true, "Is it step 2?": true, "Is it step 3?": true, "Is it step 4?": true, "Is it step 5?": true, "Is it step 6?": true, "Is it step 7?": true, "Is it step 8?": true, "Is it step 9?": false}}, "rule": 8},
    {"dilemma": {"story": "Trouble 9", "answers": {"Is it step 1?": true, "Is it step 2?": true, "Is it step 3?": true, "Is it step 4?": true, "Is it step 5?": true, "Is it step 6?": true, "Is it step 7?": true, "Is it step 8?": true, "Is it step 9?": true, "Is it step 10?": false}}, "rule": 9},
    {"dilemma": {"story": "Trouble 10", "answers": {"Is it step 1?": true, "Is it step 2?": true, "Is it step 3?": true, "Is it step 4?": true, "Is it step 5?": true, "Is it step 6?": true, "Is it step 7?": true, "Is it step 8?": true, "Is it step 9?": true, "Is it step 10?": true, "Is it step 11?": false}}, "rule": 10},
    {"dilemma": {"story": "Trouble 11", "answers": {"Is it step 1?": true, "Is it step 2?": true, "Is it step 3?": true, "Is it step 4?": true, "Is it step 5?": true, "Is it step 6?": true, "Is it step 7?": true, "Is it step 8?": true, "Is it step 9?": true, "Is it step 10?": true, "Is it step 11?": true, "Is it step 12?": false}}, "rule": 11},
    {"dilemma": {"story": "Trouble 12", "answers": {"Is it step 1?": true, "Is it step 2?": true, "Is it step 3?": true, "Is it step 4?": true, "Is it step 5?": true, "Is it step 6?": true, "Is it step 7?": true, "Is it step 8?": true, "Is it step 9?": true, "Is it step 10?": true, "Is it step 11?": true, "Is it step 12?": true}}, "rule": 12}
  ]
}
