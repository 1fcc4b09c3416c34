import random
import ./samples { applicant, crowded_round, program, tied_round }

test "the tied applicants gain, and so does the one that they would have pushed out" {
  expect compare(tied_round()).gains.map(gain => gain.applicant) == ["bo", "cy", "di"]
}

test "without a tie, the policies agree" {
  rivals = [
    applicant("ann", ["law"], math: 6, essay: 5),
    applicant("bo", ["law"], math: 5, essay: 5),
  ]
  comparison = compare(Round([program("law", 1, math: 1, essay: 1)], rivals))
  expect comparison.gains.is_empty()
  expect comparison.programs_if_rejected == comparison.programs_if_admitted
}

test "someone who's below a minimum result joins no tie, so nobody gains" {
  law = program("law", 1, essay: 1, minimum_results: [("math", 50)])
  rivals = [
    applicant("ann", ["law"], math: 50, essay: 70),
    applicant("bo", ["law"], math: 49, essay: 70),
  ]
  comparison = compare(Round([law], rivals))
  expect comparison.gains.is_empty()
  expect comparison.programs_if_rejected[0].admitted == 1
}

test "everyone whose place differs between the policies is listed as gaining" {
  var rng = random.new(each(0..50))
  round = crowded_round(edit rng)
  rejecting = place(round, :reject).placements
  admitting = place(round, :admit).placements
  var expected = List<Gain>()
  for at, placed in admitting {
    if placed == rejecting[at] { continue }
    if_admitted = placed.offer else panic("admitting ties cost someone their place")
    expected.push(Gain {
      applicant: placed.applicant,
      if_rejected: rejecting[at].offer,
      if_admitted,
    })
  }

  expect compare(round).gains == expected
}
