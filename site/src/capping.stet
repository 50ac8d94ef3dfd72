// Shares a total so that nobody pays more than a cap. Whoever would is held to the cap, and what's
// left is shared again among the others, until none of them is over it.
import ./apportion { apportion }
import ./money { Amount, Rupees }

// What an amount comes to for each flat, before the cap is applied. A flat that was capped in an
// earlier round has no weight in this one.
pub data Round { amount: Amount, weights: List<Int>, charges: List<Rupees> }

pub fn is_over(charge: Rupees, cap: Amount?) -> Bool { cap is some(most) and charge > most }

// Whether those who have some weight can raise the amount, if each pays the cap.
pub fn can_raise(amount: Amount, weights: [Int], cap: Amount?) -> Bool {
  most = cap else return true
  amount.units <= most.units * weights.count(weight => weight > 0)
}

// Returns the shares, and the rounds that led to them. If nobody is capped, there's just one.
pub fn apportion_under(
  cap: Amount?,
  amount: Amount,
  weights: [Int],
) -> (List<Rupees>, List<Round>) {
  var round = Round { amount, weights, charges: apportion(amount, weights) }
  most = cap else return (round.charges, [round])

  var earlier = List<Round>()
  while round.charges.any(charge => charge > most) {
    next = round.without_those_over(most)
    earlier.push(replace(edit round, next))
  }

  shares = List.filled_by(weights.size, at => {
    if round.weights[at] == weights[at] { round.charges[at] } else { Rupees(most) }
  })

  (shares, earlier + [round])
}

fn Round.without_those_over(self, cap: Amount) -> Round {
  amount: Amount = @amount - cap * @charges.count(charge => charge > cap)
  weights = List.filled_by(@weights.size, at => if @charges[at] > cap { 0 } else { @weights[at] })
  Round { amount, weights, charges: apportion(amount, weights) }
}
