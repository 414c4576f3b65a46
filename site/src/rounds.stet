// A round is one knot's two questions: its opening, and then its follow-up. Questions and rounds
// are both counted from 0.

const questions_per_round = 2

pub fn of_question(question: Int) -> Int { question / questions_per_round }

pub fn count(questions: Int) -> Int { questions.ceil_div(questions_per_round) }

pub fn opening(round: Int) -> Int { round * questions_per_round }

pub fn is_opening(question: Int) -> Bool { question % questions_per_round == 0 }

// Groups what there is for each question by its round. The last may have no follow-up.
pub fn group<T: Copy + Owned>(items: [T]) -> List<List<T>> {
  items.chunks(questions_per_round).map(round => round)
}
