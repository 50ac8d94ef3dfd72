import ./money { max_amount }

fn capped(cap: Amount?, amount: Amount, weights: [Int]) -> List<Rupees> {
  apportion_under(cap, amount, weights).0
}

test "a cap that nobody goes over changes nothing" {
  cap: Amount? = each(none, Amount.of(5000), Amount.of(max_amount))
  (shares, rounds) = apportion_under(cap, 10_000, [600, 400, 1000])
  expect shares == [3000, 2000, 5000] and rounds.size == 1
}

test "what's over the cap falls on the others, but not on one who has no weight" {
  expect capped(4000, 10_000, [600, 0, 400, 1000]) == [3600, 0, 2400, 4000]
}

test "one who is then over the cap is capped in turn" {
  (shares, rounds) = apportion_under(3500, 10_000, [600, 400, 1000])
  expect shares == [3500, 3000, 3500]
  expect rounds.map(round => round.charges) == [[3000, 2000, 5000], [3900, 2600, 0], [0, 3000, 0]]
}

test "a leftover paisa can't take a share over the cap" {
  // With no cap, these are 0.34, 0.33 and 0.32.
  expect capped(0.33, 0.99, [1001, 1001, 960]) == [0.33, 0.33, 0.33]
}

test "a share that's rounded down to the cap isn't over it" {
  // The exact shares are 33.3333… and 16.6666….
  (shares, rounds) = apportion_under(33.33, 50, [2, 1])
  expect shares == [33.33, 16.67] and rounds.size == 1
}

test "the most that can be raised is the cap from each who has some weight" {
  expect can_raise(9000, [600, 0, 400, 1000], 3000)
  expect not can_raise(9000.01, [600, 0, 400, 1000], 3000)
  expect capped(3000, 9000, [600, 0, 400, 1000]) == [3000, 0, 3000, 3000]
  expect capped(0, 0, [600, 400]) == [0, 0]
}
