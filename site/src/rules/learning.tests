fn gravel(planned: Size, actual: Size) -> Sample { Sample { surface: :gravel, planned, actual } }

expect percent_on([], :gravel) == 100

test "a slow leg counts for more the longer it was" {
  expect percent_on([gravel(600, 1200)], :gravel) == 150
  expect percent_on([gravel(2400, 4800)], :gravel) == 180
}

test "slowness carries over to other surfaces, and speed doesn't" {
  expect percent_on([gravel(600, 1200)], :rocky) == 150
  expect percent_on([gravel(600, 480)], :gravel) == 90
  expect percent_on([gravel(600, 480)], :rocky) == 100
}

test "each surface learns a pace of its own" {
  samples = [gravel(2400, 4800), Sample { surface: :paved, planned: 2400, actual: 2400 }]
  expect percent_on(samples, :gravel) == 180
  expect percent_on(samples, :paved) == 116
}

test "a leg that was ticked off far too soon teaches nothing" {
  expect percent_on([gravel(3000, 999)], :gravel) == 100
  expect percent_on([gravel(3000, 1000)], :gravel) == 75
}
