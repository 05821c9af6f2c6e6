// The Akan proverbs that were left in the pot, and the tales that Anansi has in mind for them.
import ./book { Book, Dilemma, Lesson, Proverb, every_rule_has_a_case, next_step }

const quarrel = "Is there bad feeling between you and someone else?"
const at_fault = "Was it you who did the harm?"
const meant_well = "Were you trying to help when it happened?"
const revenge = "Are you tempted to get even?"
const sharing = "Are you quarreling over something that you share?"
const big_task = "Is there a long or heavy task ahead of you?"
const alone = "Are you trying to do it with no help?"
const ashamed = "Are you ashamed to ask?"
const risk = "Are you thinking of risking something that you can't get back?"

// `yes` lists the questions that the tale answers with a yes. It answers all others with a no.
data Tale { story: Text, yes: List<Text>, difference: Text, saying: Text, explanation: Text }

const first_story = "Ama can't decide which of two good schools to go to."

const first_proverb = Proverb {
  saying: "One head does not hold a council.",
  explanation: "You see only one side from where you stand. Talk it over with someone you trust.",
}

const tales: List<Tale> = [
  Tale {
    story: "Kofi's best friend snapped at him, and he wonders if they're still friends.",
    yes: [quarrel],
    difference: quarrel,
    saying: "Even the teeth and the tongue fall out.",
    explanation: "People who are close will sometimes hurt each other. It needn't part you.",
  },
  Tale {
    story: "Yaw said something cruel to his sister last week, and never took it back.",
    yes: [quarrel, at_fault],
    difference: at_fault,
    saying: "It is not wrong to go back for what you forgot.",
    explanation: "It isn't too late to return and put things right.",
  },
  Tale {
    story: "Abena chipped Grandmother's best bowl while washing up, and was scolded.",
    yes: [quarrel, at_fault, meant_well],
    difference: meant_well,
    saying: "The one who fetches the water is the one who breaks the pot.",
    explanation: "Only those who do nothing break nothing. Say sorry, and keep helping.",
  },
  Tale {
    story: "A classmate tore Kwame's drawing, and Kwame plans to tear one of hers.",
    yes: [quarrel, revenge],
    difference: revenge,
    saying: "Let no one bite another.",
    explanation: "Two fish that bite each other's tails only go in circles. Be the one to let go.",
  },
  Tale {
    story: "Efua and her brother argue every night over whose turn it is with the radio.",
    yes: [quarrel, sharing],
    difference: sharing,
    saying: "Two crocodiles share one stomach, yet they fight over food.",
    explanation: "What's good for one of you is good for both. Look for the fair split.",
  },
  Tale {
    story: "Akosua and her cousins have a whole field to weed, and it looks endless.",
    yes: [big_task],
    difference: big_task,
    saying: "Little by little, the chicken drinks water.",
    explanation: "Never mind the whole of it. Do one small part today, and another tomorrow.",
  },
  Tale {
    story: "Kojo is cooking the whole feast himself, and hasn't thought of asking anyone.",
    yes: [big_task, alone],
    difference: alone,
    saying: "A tree that faces the wind alone will break.",
    explanation: "A forest stands where one tree can't. Let others take some of the weight.",
  },
  Tale {
    story: "Adwoa is a term behind in math, and too embarrassed to tell anyone.",
    yes: [big_task, alone, ashamed],
    difference: ashamed,
    saying: "When you climb a good tree, you are given a push.",
    explanation: "People are glad to help with something worth doing. Let them see you climbing.",
  },
  Tale {
    story: "Kwesi wants to put all of his savings into a stranger's scheme.",
    yes: [risk],
    difference: risk,
    saying: "No one tests the depth of a river with both feet.",
    explanation: "Try a small step first, one that you can take back.",
  },
]

// The book that a family starts with. It's taught just as their own lessons are.
pub fn first_book() -> Book {
  var book = Book(first_proverb, first_story)
  for tale in tales { teach_tale(edit book, tale) }
  book
}

fn teach_tale(edit book: Book, tale: Tale) {
  if book.recall(tale.story) is not none { panic("each tale has its own story") }
  var dilemma = Dilemma { story: tale.story }
  difference = book.wording_of(tale.difference)
  dilemma.answers[difference] = true
  proverb = Proverb { saying: tale.saying, explanation: tale.explanation }
  loop {
    match next_step(book.rules, dilemma.answers) {
      :ask(question) => dilemma.answers[question] = tale.yes.has(question)
      :advise(parent) => {
        proof every_rule_has_a_case(book, parent)
        number = book.next_number
        lesson = Lesson { number, dilemma: copy dilemma, parent, question: difference, proverb }
        match book.obstacle_to(lesson) {
          none => return book.teach(lesson)
          some(:unanswered_for(case)) => book.add_answer(case, difference, false)
          some(:shared_with(_)) => panic("each tale brings a difference that no earlier one has")
        }
      }
    }
  }
}

test "each tale's own answers lead to its saying, within five questions" {
  tale = tales[each(0..tales.size)]
  book = first_book()
  var answers = Map<Text, Bool>()
  while next_step(book.rules, answers) is :ask(question) {
    answers[question] = tale.yes.has(question)
  }

  expect next_step(book.rules, answers) is :advise(rule)
    and book.rules[rule].proverb.saying == tale.saying
  expect answers.size <= 5
}
