import ./fixtures { amount }

test "a row that an older build saved has a standard uncertainty, or cites no point" {
  two = amount("2")
  (saved, source) = each<(SourceV1, Source)>(
    (:stated(two, :finite(two)), :stated(:standard(two), :finite(two))),
    (:cited("zener"), :cited("zener", none)),
  )

  expect Contribution.upgrade(ContributionV1 { name: "Row", sensitivity: two, source: saved })
    == Contribution { name: "Row", sensitivity: two, source }
}
