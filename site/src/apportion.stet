// Divides an amount in proportion to some weights. `Decimal.split_by_weights` gives the same
// shares, but its claims don't say who takes the leftover paise, which a household is told.
import ./money { Amount, Rupees }

// What a share loses by being rounded down, in `whole`ths of a paisa.
spec fn loss(amount: Amount, weights: [Int], at: Int) -> Int {
  require 0 <= at < weights.size and weights.sum() > 0

  amount.units * weights[at] % weights.sum()
}

// How many paise a share has, beyond its exact value rounded down.
pub spec fn extra_paise(amount: Amount, weights: [Int], shares: [Rupees], at: Int) -> Int {
  require 0 <= at < weights.size and shares.size == weights.size and weights.sum() > 0

  shares[at].units - amount.units * weights[at] / weights.sum()
}

// Each share is rounded down, and the paise that are left over go one each to the shares that lost
// most by that, and on a tie to those that come first. A share that came out even takes none.
pub spec fn hands_out_leftovers(amount: Amount, weights: [Int], shares: [Rupees]) -> Bool {
  shares.size == weights.size
    and weights.sum() > 0
    and every at in 0..weights.size {
      0 <= extra_paise(amount, weights, shares, at) <= min(1, loss(amount, weights, at))
    }
    and every taker in 0..weights.size {
      every other in 0..weights.size {
        if extra_paise(amount, weights, shares, taker)
            > extra_paise(amount, weights, shares, other) {
          loss(amount, weights, taker) > loss(amount, weights, other)
            or (loss(amount, weights, taker) == loss(amount, weights, other) and taker < other)
        }
      }
    }
}

// Of two shares that have the same weight, the later is never the larger.
pub proof fn ties_go_first(amount: Amount, weights: [Int], shares: [Rupees]) {
  require hands_out_leftovers(amount, weights, shares)
  claim every later, weight in weights {
    every earlier in 0..later {
      weights[earlier] != weight or shares[earlier] >= shares[later]
    }
  }
}

pub fn apportion(amount: Amount, weights: [Int]) -> List<Rupees> {
  proved require weights.sum() > 0 and every weight in weights { weight >= 0 }
  claim result.sum(share => share.units) == amount.units
  claim hands_out_leftovers(amount, weights, result)

  whole = weights.sum()
  rounded_down = weights.map(weight => amount.units * weight / whole)
  losses = weights.map(weight => amount.units * weight % whole)
  left_over = amount.units - rounded_down.sum()

  var queue = List.filled_by(weights.size, at => at).filter(at => losses[at] > 0)
  queue.sort_by(at => -losses[at])

  var paise = copy rounded_down
  for turn in 0..left_over {
    invariant paise.size == weights.size and paise.sum() == rounded_down.sum() + turn
    invariant turn <= queue.size
    invariant every at in 0..weights.size {
      paise[at] == rounded_down[at] + Int(queue[..turn].has(at))
    }

    paise[queue[turn]] += 1
  }

  paise.map(count => Rupees.units(count))
}
