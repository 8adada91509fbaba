test "in 30 days a bale loses 3% in the open, 1.2% under a tarp and 0.45% in the shed" {
  expect in_field(0).spoiled_on(30) == 3_000
  expect in_field(0).moved(:tarp, 0).spoiled_on(30) == 1_200
  expect in_field(0).moved(:shed, 0).spoiled_on(30) == 450
}

test "a bale that's brought in keeps the loss from its days outside" {
  inside = in_field(0).moved(:shed, 100)
  expect inside.spoiled_on(100) == 10_000
  expect inside.spoiled_on(200) == 11_500
  expect inside.moved(:open, 200).spoiled_on(210) == 12_500
}

test "a bale that's left out for years is worth nothing, and no less" {
  expect sound_part(1_000, in_field(0).spoiled_on(999)) == 1
  expect sound_part(1_000, in_field(0).spoiled_on(2_000_000)) == 0
}
