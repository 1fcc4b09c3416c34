const applications: List<Application> = [
  Application { program: 2, score: 70 },
  Application { program: 0, score: 50 },
]

test "an applicant gets their highest choice whose cutoff they meet" {
  expect placement(applications, [0, 0, 70]) == 0
  expect placement(applications, [50, 0, 71]) == 1
}

test "an applicant is never placed at a program that they didn't choose" {
  expect placement(applications, [51, 0, 71]) is none
  expect placement([], [0, 0, 0]) is none
}

test "a choice with no score is passed over, even if its cutoff is 0" {
  ineligible = Application { program: 1, score: none }
  expect placement([ineligible] + applications, [0, 0, 0]) == 1
  expect placement([ineligible], [0, 0, 0]) is none
}
