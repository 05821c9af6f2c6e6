{
  "rules": [
    {"proverb": {"saying": "One head does not hold a council.", "explanation": "You see only one side from where you stand. Talk it over with someone you trust."}, "in_mind": 0},
    {"exception": {"parent": 0, "question": "Is there bad feeling between you and someone else?", "answer": true}, "proverb": {"saying": "Even the teeth and the tongue fall out.", "explanation": "People who are close will sometimes hurt each other. It needn't part you."}, "in_mind": 1},
    {"exception": {"parent": 1, "question": "Was it you who did the harm?", "answer": true}, "proverb": {"saying": "It is not wrong to go back for what you forgot.", "explanation": "It isn't too late to return and put things right."}, "in_mind": 2},
    {"exception": {"parent": 2, "question": "Were you trying to help when it happened?", "answer": true}, "proverb": {"saying": "The one who fetches the water is the one who breaks the pot.", "explanation": "Only those who do nothing break nothing. Say sorry, and keep helping."}, "in_mind": 3},
    {"exception": {"parent": 1, "question": "Are you tempted to get even?", "answer": true}, "proverb": {"saying": "Let no one bite another.", "explanation": "Two fish that bite each other's tails only go in circles. Be the one to let go."}, "in_mind": 4},
    {"exception": {"parent": 1, "question": "Are you quarreling over something that you share?", "answer": true}, "proverb": {"saying": "Two crocodiles share one stomach, yet they fight over food.", "explanation": "What's good for one of you is good for both. Look for the fair split."}, "in_mind": 5},
    {"exception": {"parent": 0, "question": "Is there a long or heavy task ahead of you?", "answer": true}, "proverb": {"saying": "Little by little, the chicken drinks water.", "explanation": "Never mind the whole of it. Do one small part today, and another tomorrow."}, "in_mind": 6},
    {"exception": {"parent": 6, "question": "Are you trying to do it with no help?", "answer": true}, "proverb": {"saying": "A tree that faces the wind alone will break.", "explanation": "A forest stands where one tree can't. Let others take some of the weight."}, "in_mind": 7},
    {"exception": {"parent": 7, "question": "Are you ashamed to ask?", "answer": true}, "proverb": {"saying": "When you climb a good tree, you are given a push.", "explanation": "People are glad to help with something worth doing. Let them see you climbing."}, "in_mind": 8},
    {"exception": {"parent": 0, "question": "Are you thinking of risking something that you can't get back?", "answer": true}, "proverb": {"saying": "No one tests the depth of a river with both feet.", "explanation": "Try a small step first, one that you can take back."}, "in_mind": 9},
    {"exception": {"parent": 0, "question": "Is it a Tuesday?", "answer": true}, "proverb": {"saying": "The one who asks does not lose the way.", "explanation": "Go and ask."}, "in_mind": 10}
  ],
  "cases": [
    {"dilemma": {"story": "Ama can't decide which of two good schools to go to.", "answers": {"Is there bad feeling between you and someone else?": false, "Is there a long or heavy task ahead of you?": false, "Are you thinking of risking something that you can't get back?": false, "Is it a Tuesday?": false}}, "rule": 0},
    {"dilemma": {"story": "Kofi's best friend snapped at him, and he wonders if they're still friends.", "answers": {"Is there bad feeling between you and someone else?": true, "Was it you who did the harm?": false, "Are you tempted to get even?": false, "Are you quarreling over something that you share?": false}}, "rule": 1},
    {"dilemma": {"story": "Yaw said something cruel to his sister last week, and never took it back.", "answers": {"Was it you who did the harm?": true, "Is there bad feeling between you and someone else?": true, "Were you trying to help when it happened?": false}}, "rule": 2},
    {"dilemma": {"story": "Abena chipped Grandmother's best bowl while washing up, and was scolded.", "answers": {"Were you trying to help when it happened?": true, "Is there bad feeling between you and someone else?": true, "Was it you who did the harm?": true}}, "rule": 3},
    {"dilemma": {"story": "A classmate tore Kwame's drawing, and Kwame plans to tear one of hers.", "answers": {"Are you tempted to get even?": true, "Is there bad feeling between you and someone else?": true, "Was it you who did the harm?": false}}, "rule": 4},
    {"dilemma": {"story": "Efua and her brother argue every night over whose turn it is with the radio.", "answers": {"Are you quarreling over something that you share?": true, "Is there bad feeling between you and someone else?": true, "Was it you who did the harm?": false, "Are you tempted to get even?": false}}, "rule": 5},
    {"dilemma": {"story": "Akosua and her cousins have a whole field to weed, and it looks endless.", "answers": {"Is there a long or heavy task ahead of you?": true, "Is there bad feeling between you and someone else?": false, "Are you trying to do it with no help?": false}}, "rule": 6},
    {"dilemma": {"story": "Kojo is cooking the whole feast himself, and hasn't thought of asking anyone.", "answers": {"Are you trying to do it with no help?": true, "Is there bad feeling between you and someone else?": false, "Is there a long or heavy task ahead of you?": true, "Are you ashamed to ask?": false}}, "rule": 7},
    {"dilemma": {"story": "Adwoa is a term behind in math, and too embarrassed to tell anyone.", "answers": {"Are you ashamed to ask?": true, "Is there bad feeling between you and someone else?": false, "Is there a long or heavy task ahead of you?": true, "Are you trying to do it with no help?": true}}, "rule": 8},
    {"dilemma": {"story": "Kwesi wants to put all of his savings into a stranger's scheme.", "answers": {"Are you thinking of risking something that you can't get back?": true, "Is there bad feeling between you and someone else?": false, "Is there a long or heavy task ahead of you?": false}}, "rule": 9},
    {"dilemma": {"story": "My goat is lost", "answers": {"Is there bad feeling between you and someone else?": false, "Is there a long or heavy task ahead of you?": false, "Are you thinking of risking something that you can't get back?": false, "Is it a Tuesday?": true}}, "rule": 10},
    {"dilemma": {"story": "My hen is lost", "answers": {"Is there bad feeling between you and someone else?": false, "Is there a long or heavy task ahead of you?": false, "Are you thinking of risking something that you can't get back?": false, "Is it a Tuesday?": false}}, "rule": 0}
  ]
}
