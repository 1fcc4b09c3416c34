// The whole numbers that a round is made of, and the limit on a score.

// One less than the largest Int, so that a cutoff can always be set above a score.
pub const max_score = 9_223_372_036_854_775_806

pub type Whole = Int where 0 <= it
pub type Score = Int where 0 <= it <= max_score

// A program's weights or an applicant's results, by the name of the exam.
pub type ByExam = Map<Text, Whole>
