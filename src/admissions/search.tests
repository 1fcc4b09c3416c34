import random
import ./market { Application }

// Each choice is written as (program, score), with no score if it's ineligible.
fn market_of(capacities: List<Whole>, lists: List<List<(Size, Score?)>>) -> Market {
  applications = lists.map(list => list.map(((program, score)) => Application { program, score }))
  Market { capacities, minimum_scores: List.filled(capacities.size, 0), applications }
}

fn one_program(capacity: Whole, scores: [Score?]) -> Market {
  market_of([capacity], scores.map(score => [(0, score)]))
}

test "a program with room for everyone keeps a cutoff of 0" {
  expect lowest_cutoffs(one_program(3, [70, 70, 90]), each(Policy.all)) == [0]
  expect lowest_cutoffs(one_program(3, []), each(Policy.all)) == [0]
}

test "a tie that overflows is rejected or admitted as a whole" {
  market = one_program(2, [70, 90, 50, 70])
  expect lowest_cutoffs(market, :reject) == [71]
  expect lowest_cutoffs(market, :admit) == [51]
}

test "a tie isn't admitted once higher scores have filled the program" {
  expect lowest_cutoffs(one_program(2, [70, 90, 80, 70]), each(Policy.all)) == [71]
}

test "a program with no places admits nobody" {
  expect lowest_cutoffs(one_program(0, [0, 5, 5]), each(Policy.all)) == [6]
}

test "a cutoff can rise above the highest possible score" {
  top = numbers.max_score
  expect lowest_cutoffs(one_program(1, [top, top]), :reject) == [Int.max_value()]
}

test "a cutoff is the greater of the minimum score and what the capacity needs" {
  market = one_program(1, [70, 90])
  ties = each(Policy.all)
  expect lowest_cutoffs(Market { ..market, minimum_scores: [70] }, ties) == [71]
  expect lowest_cutoffs(Market { ..market, minimum_scores: [72] }, ties) == [72]
  expect lowest_cutoffs(Market { ..market, minimum_scores: [99] }, ties) == [99]
}

test "choices with no score make no tie, take no place and move no cutoff" {
  expect lowest_cutoffs(one_program(1, [none, 0, none]), each(Policy.all)) == [0]
  expect lowest_cutoffs(one_program(0, [none]), each(Policy.all)) == [0]
}

test "a rejected group pushes others out of its next choice" {
  market = market_of([1, 2], [[(0, 9), (1, 8)], [(0, 9), (1, 7)], [(1, 6)]])
  expect lowest_cutoffs(market, :reject) == [10, 7]
  expect lowest_cutoffs(market, :admit) == [0, 0]
}

test "of two stable outcomes, the applicants get the one that they prefer" {
  // Cutoffs of [2, 2] would fill both programs too, with each applicant in their second choice.
  market = market_of([1, 1], [[(0, 1), (1, 2)], [(1, 1), (0, 2)]])
  expect lowest_cutoffs(market, each(Policy.all)) == [0, 0]
}

// The models below follow the spec's words, and call nothing of the library's.

// The scores of everyone whose highest eligible choice with a cutoff that they meet is this
// program.
fn model_intake(market: Market, cutoffs: [Whole], program: Int) -> List<Score> {
  market.applications
    .filter_map(
      list => list.first_where(
        application => (application.score else -1) >= cutoffs[application.program]
      )
    )
    .filter(application => application.program == program)
    .filter_map(application => application.score)
}

fn model_overflows(intake: [Score], ties: Policy, capacity: Int) -> Bool {
  if intake.size <= capacity { return false }
  ties is :reject or intake.count(score => score != intake.min()) >= capacity
}

type Small = Int where 0 <= it <= 3
type OneOfThree = Int where 0 <= it <= 2

test "the cutoffs are the lowest of all that fit, in a small world" (
  capacities: [Small; 3],
  minimums: [Small; 3],
  lists: List<List<(OneOfThree, Small?)>>,
  ties: Policy,
) {
  open = market_of(
    capacities.map(capacity => capacity),
    lists.map(list => list.map(((program, score)) => (program, score))),
  )
  market = each(open, Market { ..open, minimum_scores: minimums.map(minimum => minimum) })
  found = lowest_cutoffs(market, ties)
  var is_among_those_that_fit = false
  for n in 0..125 {
    cutoffs: List<Whole> = [n % 5, n / 5 % 5, n / 25]
    if [0, 1, 2].any(p => cutoffs[p] < market.minimum_scores[p]) { continue }
    if [0, 1, 2].any(p => model_overflows(model_intake(market, cutoffs, p), ties, capacities[p])) {
      continue
    }

    expect [0, 1, 2].all(program => found[program] <= cutoffs[program])
    if cutoffs == found { is_among_those_that_fit = true }
  }

  expect is_among_those_that_fit
}

// Raises each cutoff by one point at a time, while it's below its minimum or its program overflows.
fn model_cutoffs(market: Market, ties: Policy) -> List<Whole> {
  var cutoffs: List<Whole> = List.filled(market.capacities.size, 0)
  loop {
    before = copy cutoffs
    for program, capacity in market.capacities {
      intake = model_intake(market, before, program)
      is_too_low = before[program] < market.minimum_scores[program]
      if is_too_low or model_overflows(intake, ties, capacity) { cutoffs[program] += 1 }
    }

    if cutoffs == before { return cutoffs }
  }
}

test "a crowded round matches a model that raises cutoffs point by point" {
  var rng = random.new(each(0..40))
  capacities: List<Whole> = List.filled_by(8, _ => rng.below(15))
  has_ineligible = each(false, true)
  lists: List<List<(Size, Score?)>> = List.filled_by(120, _ => List.filled_by(rng.below(6), _ => {
    (rng.below(8), if has_ineligible and rng.below(4) == 0 { none } else { rng.below(25) })
  }))

  open = market_of(capacities, lists)
  market = each(open, Market { ..open, minimum_scores: List.filled_by(8, _ => rng.below(27)) })
  ties = each(Policy.all)
  expect lowest_cutoffs(market, ties) == model_cutoffs(market, ties)
}
