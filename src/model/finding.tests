import time

fn found(season: Season, observation: Observation) -> Finding {
  at = time.parse("{season}-07-01T00:00:00Z") else panic("a season has a summer")
  Finding { inspector: "ines", at, season, observation, remark: none }
}

// The grade of the 2026 harvest after these tests for fanleaf.
fn grade_after(tests: [(Season, Outcome)]) -> Grade {
  findings = tests.map(((season, outcome)) => found(season, :health_test(HealthTest {
    disease: :fanleaf,
    outcome,
  })))

  expect health_grade(findings, :leafroll, 2026) == :standard
  health_grade(findings, :fanleaf, 2026)
}

test "an older negative test supports a lower grade" {
  expect grade_after([]) == :standard
  expect grade_after([(2016, :negative)]) == :standard
  expect grade_after([(each(2017, 2023), :negative)]) == :certified
  expect grade_after([(each(2024, 2025), :negative)]) == :base
  expect grade_after([(each(2026, 2027), :negative)]) == :initial
  expect grade_after([(2026, :negative), (2010, :negative)]) == :initial
}

test "a positive test condemns the cuttings, whenever it's made" {
  expect grade_after([(2026, :negative), (each(2020, 2026, 2030), :positive)]) == :unfit
}

test "a second analysis in the same season clears a positive test" {
  season: Season = each(2026, 2027)
  expect grade_after([(season, :positive), (season, :negative)]) == :initial
}

fn fanleaf_at(at: Moment, outcome: Outcome) -> Finding {
  observation: Observation = :health_test(HealthTest { disease: :fanleaf, outcome })
  Finding { ..found(season.season_at(at), observation), at }
}

test "a second analysis in the same season may come months later" {
  july = time.parse("2027-07-01T12:00:00Z") else panic("that's a time")
  findings = [fanleaf_at(july, :positive), fanleaf_at(july + 4800h, :negative)]
  expect health_grade(findings, :fanleaf, 2026) == :initial
}

test "a second analysis in the next season has 720 hours, to the millisecond" {
  march = time.parse("2027-03-{each("02", "31")}T12:00:00Z") else panic("that's a time")
  (wait, grade) = each((720h, Grade.initial), (720h + 1ms, Grade.unfit))
  findings = [fanleaf_at(march, :positive), fanleaf_at(march + wait, :negative)]
  expect health_grade(findings, :fanleaf, each(2025, 2026)) == grade
}

test "a plot that recovers doesn't clear the cuttings that were taken while it was infected" {
  expect grade_after([(2024, :positive), (2026, :negative)]) == :initial
  expect grade_after([(each(2024, 2026), :positive), (2027, :negative)]) == :unfit
}

test "the last visit of the season counts" {
  first = Visit { grade: :base, vines: 10 }
  second = Visit { grade: :standard, vines: 4 }
  findings = [found(2026, :visit(first)), found(2026, :visit(second)), found(2027, :visit(first))]
  expect last_visit(findings, 2026) == second
  expect last_visit(findings, 2025) is none
}
