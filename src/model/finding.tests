fn found(season: Season, observation: Observation) -> Finding {
  Finding { inspector: "ines", at: Moment.epoch(), season, observation, remark: none }
}

// The grade of the 2026 harvest after these tests for fanleaf.
fn grade_after(tests: [(Season, Outcome)]) -> Grade {
  findings = tests.map(((season, outcome)) => found(season, :health_test(HealthTest {
    disease: :fanleaf,
    outcome,
  })))

  expect health_grade(findings, :leafroll, 2026) == :standard
  health_grade(findings, :fanleaf, 2026)
}

test "an older negative test supports a lower grade" {
  expect grade_after([]) == :standard
  expect grade_after([(2016, :negative)]) == :standard
  expect grade_after([(each(2017, 2023), :negative)]) == :certified
  expect grade_after([(each(2024, 2025), :negative)]) == :base
  expect grade_after([(each(2026, 2027), :negative)]) == :initial
  expect grade_after([(2026, :negative), (2010, :negative)]) == :initial
}

test "a positive test condemns the cuttings, whenever it's made" {
  expect grade_after([(2026, :negative), (each(2020, 2026, 2030), :positive)]) == :unfit
}

test "a second analysis in the same season clears a positive test" {
  season: Season = each(2026, 2027)
  expect grade_after([(season, :positive), (season, :negative)]) == :initial
}

test "a plot that recovers doesn't clear the cuttings that were taken while it was infected" {
  expect grade_after([(2024, :positive), (2026, :negative)]) == :initial
  expect grade_after([(each(2024, 2026), :positive), (2027, :negative)]) == :unfit
}

test "the last visit of the season counts" {
  first = Visit { grade: :base, vines: 10 }
  second = Visit { grade: :standard, vines: 4 }
  findings = [found(2026, :visit(first)), found(2026, :visit(second)), found(2027, :visit(first))]
  expect last_visit(findings, 2026) == second
  expect last_visit(findings, 2025) is none
}
