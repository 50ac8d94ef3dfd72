// Shares a total so that nobody pays more than a cap. Whoever would is held to the cap, and what's
// left is shared again among the others, until none of them is over it.
import ./apportion { apportion, hands_out_leftovers }
import ./money { Amount, Rupees }

// What an amount comes to for each flat, before the cap is applied. A flat that was capped in an
// earlier round has no weight in this one.
pub data Round { amount: Amount, weights: List<Int>, charges: List<Rupees> }

pub fn is_over(charge: Rupees, cap: Amount?) -> Bool {
  claim result == (cap is some(most) and charge.units > most.units)

  cap is some(most) and charge > most
}

pub spec fn is_capped_in(rounds: [Round], cap: Amount?, at: Int) -> Bool {
  any round in rounds {
    0 <= at < round.charges.size and is_over(round.charges[at], cap)
  }
}

pub spec fn paying(weights: [Int]) -> Int { weights.count(weight => weight > 0) }

pub spec fn Round.is_shared_out(self) -> Bool {
  (every weight in @weights { weight >= 0 })
    and @charges.sum(charge => charge.units) == @amount.units
    and hands_out_leftovers(@amount, @weights, @charges)
}

// Those who were capped earlier pay the cap, and the round shares all the rest among the others.
pub spec fn Round.follows(
  self,
  earlier: [Round],
  cap: Amount?,
  amount: Amount,
  weights: [Int],
) -> Bool {
  @is_shared_out()
    and @weights.size == weights.size
    and @amount.units == amount.units - (cap?.units else 0) * (paying(weights) - paying(@weights))
    and every at, weight in weights {
      @weights[at] == if is_capped_in(earlier, cap, at) { 0 } else { weight }
    }
}

// Whoever is over the cap in some round pays the cap, and the others pay what the last one says.
pub spec fn is_capped_fairly(
  shares: [Rupees],
  rounds: [Round],
  cap: Amount?,
  amount: Amount,
  weights: [Int],
) -> Bool {
  last = rounds.last() else return false
  shares.size == weights.size
    and last.charges.size == weights.size
    and (every turn, round in rounds { round.follows(rounds[..turn], cap, amount, weights) })
    and (every turn, round in rounds {
      round.charges.any(charge => is_over(charge, cap)) == (turn < rounds.size - 1)
    })
    and every at, share in shares {
      if is_capped_in(rounds, cap, at) {
        cap is some(most) and share == most
      } else {
        share == last.charges[at]
      }
    }
}

// Whether those who have some weight can raise the amount, if each pays the cap.
pub fn can_raise(amount: Amount, weights: [Int], cap: Amount?) -> Bool {
  most = cap else return true
  amount.units <= most.units * weights.count(weight => weight > 0)
}

// Returns the shares, and the rounds that led to them. If nobody is capped, there's just one.
pub fn apportion_under(
  cap: Amount?,
  amount: Amount,
  weights: [Int],
) -> (List<Rupees>, List<Round>) {
  proved require weights.sum() > 0 and every weight in weights { weight >= 0 }
  proved require can_raise(amount, weights, cap)
  claim is_capped_fairly(result.0, result.1, cap, amount, weights)
  claim result.1.first() is some(first)
    and first.amount == amount
    and identical(first.weights, weights)
    and hands_out_leftovers(amount, weights, first.charges)

  // Whatever the rounds do, no money is lost, nobody is over the cap, and like pays like.
  claim result.0.sum(share => share.units) == amount.units
  claim every at, share in result.0 {
    share >= 0 and not is_over(share, cap) and (weights[at] > 0 or share == 0)
  }

  claim every i, one in result.0 {
    every j, other in result.0 { weights[i] != weights[j] or one.units - other.units <= 1 }
  }

  var round = Round { amount, weights, charges: apportion(amount, weights) }
  most = cap else return (round.charges, [round])

  var earlier = List<Round>()
  while round.charges.any(charge => charge > most) {
    invariant round.follows(earlier, cap, amount, weights)
    invariant every turn, done in earlier {
      done.follows(earlier[..turn], cap, amount, weights)
        and done.charges.any(charge => is_over(charge, cap))
    }

    // Those who are left can always pay the rest, so they're never all capped.
    invariant can_raise(round.amount, round.weights, cap)
    invariant every at, weight in weights {
      if is_capped_in(earlier, cap, at) { weight > 0 and round.reaches(most, weight) }
    }

    next = round.without_those_over(most)
    earlier.push(replace(edit round, next))
  }

  shares = List.filled_by(weights.size, at => {
    if round.weights[at] == weights[at] { round.charges[at] } else { Rupees(most) }
  })

  proof caps_make_up_the_rest(shares, weights, round.charges, round.weights, most)

  // One who isn't capped, but has the weight of one who is, has come to just the cap.
  prove every at, weight in round.weights {
    if weight > 0 and round.reaches(most, weight) { round.charges[at] >= most }
  }

  prove every i, one in round.charges {
    every j, other in round.charges {
      round.weights[i] != round.weights[j] or one.units - other.units <= 1
    }
  }

  (shares, earlier + [round])
}

proof fn caps_make_up_the_rest(
  shares: [Rupees],
  weights: [Int],
  charges: [Rupees],
  rest: [Int],
  cap: Amount,
) {
  require shares.size == weights.size and charges.size == weights.size and rest.size == weights.size
  require every at, weight in weights {
    if rest[at] == weight {
      shares[at] == charges[at]
    } else {
      weight > 0 and rest[at] == 0 and charges[at] == 0 and shares[at] == cap
    }
  }

  claim shares.sum(share => share.units)
    == charges.sum(charge => charge.units) + cap.units * (paying(weights) - paying(rest))

  if weights.size > 0 {
    end = weights.size - 1
    caps_make_up_the_rest(shares[..end], weights[..end], charges[..end], rest[..end], cap)
  }
}

// At this round's rate, that weight comes to the cap or more.
spec fn Round.reaches(self, cap: Amount, weight: Int) -> Bool {
  @amount.units * weight >= cap.units * @weights.sum()
}

fn Round.without_those_over(self, cap: Amount) -> Round {
  proved require @is_shared_out() and can_raise(@amount, @weights, cap)
  proved require @charges.any(charge => charge > cap)
  claim result.is_shared_out() and can_raise(result.amount, result.weights, cap)
  claim result.weights.size == @weights.size and every at, weight in @weights {
    result.weights[at] == if @charges[at] > cap { 0 } else { weight }
  }

  claim result.amount.units
    == @amount.units - cap.units * (paying(@weights) - paying(result.weights))

  // The rate never falls, so whoever is capped stays so.
  claim every at, weight in @weights {
    if @charges[at] > cap { weight > 0 and result.reaches(cap, weight) }
  }

  claim every weight: Int {
    if weight > 0 and @reaches(cap, weight) { result.reaches(cap, weight) }
  }

  amount: Amount = @amount - cap * @charges.count(charge => charge > cap)
  weights = List.filled_by(@weights.size, at => if @charges[at] > cap { 0 } else { @weights[at] })

  spec whole = @weights.sum()
  prove every at, weight in @weights {
    @charges[at] >= 0 and if @charges[at] > cap { weight > 0 and @reaches(cap, weight) }
  }

  proof what_leaves(@charges, @weights, weights, cap, @amount.units, whole)

  // So the amount for each unit of weight doesn't fall.
  prove amount.units * whole >= @amount.units * weights.sum()
  prove every weight: Int {
    if weight > 0 and @reaches(cap, weight) { amount.units * weight >= cap.units * weights.sum() }
  } by {
    stays_over(@amount.units, whole, amount.units, weights.sum(), cap.units, weight)
  }

  Round { amount, weights, charges: apportion(amount, weights) }
}

// Those who are over the cap take less money out of a round than their weight would have raised.
proof fn what_leaves(
  charges: [Rupees],
  weights: [Int],
  rest: [Int],
  cap: Amount,
  amount: Int,
  whole: Int,
) {
  spec over = charges.count(charge => charge > cap)

  require charges.size == weights.size and rest.size == weights.size
  require every at, weight in weights {
    charges[at] >= 0
      and weight >= 0
      and if charges[at] > cap {
        rest[at] == 0 and weight > 0 and amount * weight >= cap.units * whole
      } else {
        rest[at] == weight
      }
  }

  claim paying(weights) - paying(rest) == over and rest.sum() >= paying(rest)
  claim charges.sum(charge => charge.units) >= (cap.units + 1) * over
  claim amount * (weights.sum() - rest.sum()) >= cap.units * whole * over

  if weights.size > 0 {
    end = weights.size - 1
    what_leaves(charges[..end], weights[..end], rest[..end], cap, amount, whole)
  }
}

proof fn stays_over(
  amount: Int,
  whole: Int,
  next_amount: Int,
  next_whole: Int,
  cap: Int,
  weight: Int,
) {
  require whole > 0 and next_whole >= 0 and next_amount * whole >= amount * next_whole
  claim if weight > 0 and amount * weight >= cap * whole {
    next_amount * weight >= cap * next_whole
  }
}
