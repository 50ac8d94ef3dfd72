import ./flat { Extent }

test "a total is divided into the same shares as by Stet's own largest remainder method" (
  amount: Amount,
  extents: List<Extent>,
) {
  weights = extents.map(extent => extent.units)
  if amount.split_by_weights(weights) is some(shares) {
    expect apportion(amount, weights) == shares
  }
}

test "a few paise among four small weights, which often tie, agree with Stet's own method" {
  amount = Amount.of(Rupees.units(each(0..=13))) else panic("it's in range")
  for digits in 1..256 {
    weights: List<Int> = [digits % 4, digits / 4 % 4, digits / 16 % 4, digits / 64]
    expect apportion(amount, weights) == amount.split_by_weights(weights)
  }
}

test "a tie goes to the earlier share, whichever is larger, and never to one with no weight" {
  // The exact shares are half a paisa and one and a half.
  expect apportion(0.02, [0, 1, 3]) == [0, 0.01, 0.01]
  expect apportion(0.02, [0, 3, 1]) == [0, 0.02, 0]
}

test "the smallest difference in loss decides, even near ₹100 crore" {
  // Both exact shares are within a ten-millionth of a paisa of a half.
  expect apportion(999_999_950.01, [9_999_999, 10_000_000]) == [499_999_950.00, 500_000_000.01]
}
