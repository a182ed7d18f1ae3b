import ./listening { expect_clean, pitch }

test "the organ is in tune" {
  expect (pitch(pipe(57, 0.3)) - 220.0).abs() < 3.0
  expect (pitch(pipe(48, 0.3)) - 130.8).abs() < 2.0
}

test "every tune is clean" {
  expect_clean(perform(each(Tune.opening(:parlour), :suspense, :payoff, :closing)))
}
