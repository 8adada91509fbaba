const alfalfa = Quality { tdn_percent: 60, protein_percent: 15.5 }

test "ten bales that have lost a tenth have the nourishment of nine" {
  analysis = Analysis { dry_matter_percent: 85, quality: alfalfa }
  expected = Nourishment { dry_matter_lb: 9_180, tdn_lb: 5_508, protein_lb: 1_422 }
  expect analysis.nourishment(10, 1_200, spoiled: 10_000) == expected
  expect analysis.nourishment(9, 1_200, spoiled: 0) == expected
}

test "hay has to have enough of both energy and protein" {
  expect alfalfa.meets(alfalfa)
  expect not alfalfa.meets(Quality { tdn_percent: 60.1, protein_percent: 7 })
  expect not alfalfa.meets(Quality { tdn_percent: 50, protein_percent: 15.6 })
}
