import ./finding { HealthTest, Observation, Visit }

// A healthy plot of ten mother vines that was visited in 2026.
fn visited(kind: Kind, visit: Visit) -> Plot {
  observations: List<Observation> = [
    :visit(visit),
    :health_test(HealthTest { disease: :fanleaf, outcome: :negative }),
    :health_test(HealthTest { disease: :leafroll, outcome: :negative }),
  ]

  findings = observations.map(observation => {
    Finding { inspector: "ines", at: Moment.epoch(), season: 2026, observation, remark: none }
  })

  Plot {
    owner: "ann",
    reference: "A1",
    kind,
    variety: "Merlot",
    registered_grade: :base,
    vines: 10,
    findings,
  }
}

test "the yield counts the vines that are both registered and seen" {
  expect visited(:scion, Visit { grade: :base, vines: 4 }).plausible_yield(2026) == 400
  expect visited(:rootstock, Visit { grade: :base, vines: 99 }).plausible_yield(2026) == 600
  expect visited(:scion, Visit { grade: :base, vines: 4 }).plausible_yield(2027) is none
}

test "cuttings get the lowest grade that any evidence allows" {
  plot = visited(:scion, Visit { grade: :initial, vines: 4 })
  expect plot.limits(2026, 400).grade() == :base
  expect plot.limits(2026, 401).grade() == :unfit
  expect plot.limits(2027, 0).grade() == :unfit
  expect visited(:scion, Visit { grade: :certified, vines: 4 }).limits(2026, 1).grade()
    == :certified
}
