// Divides the cost into whole fees, by the method of largest remainders.
import ../share/terms { Euros, Weight }

// Returns a fee for each weight. Every share is rounded down, and the euros that are left go to the
// largest fractions. In a tie, the earlier one pays.
pub fn split(cost: Euros, weights: [Weight]) -> List<Int> {
  claim result.size == weights.size
  claim weights.is_empty() or result.sum() == cost

  // Each fee is less than a euro from its exact share.
  claim every i, weight in weights {
    (cost * weight - result[i] * weights.sum()).abs() < weights.sum()
  }

  // Nobody is paid to enter, or pays less than someone smaller.
  claim every fee in result { fee >= 0 }
  claim every i, weight in weights {
    every j, other in weights {
      if weight > other { result[i] >= result[j] }
    }
  }

  claim terminates

  if weights.is_empty() { return [] }
  total: Int = weights.sum()
  var fees = List<Int>()

  // How far each fee is below its exact share, where `total` stands for one euro.
  var shortfalls = List<Int>()
  for done, weight in weights {
    invariant shortfalls.sum() + fees.sum() * total == cost * weights[..done].sum()
    invariant fees.size == done and shortfalls.size == done
    invariant every i in 0..done { fees[i] * total + shortfalls[i] == cost * weights[i] }
    invariant every i in 0..done { 0 <= shortfalls[i] < total and fees[i] >= 0 }

    fees.push(cost * weight / total)
    shortfalls.push(cost * weight % total)
  }

  for paid in fees.sum()..cost {
    invariant fees.sum() == paid and shortfalls.sum() == (cost - paid) * total
    invariant every i, weight in weights { fees[i] * total + shortfalls[i] == cost * weight }
    invariant every shortfall in shortfalls { -total < shortfall < total }
    invariant every one in shortfalls {
      every other in shortfalls { one - other <= total }
    }

    payer = first_largest(shortfalls)
    prove shortfalls.sum() > 0
    prove shortfalls[payer] > 0
    fees[payer] += 1
    shortfalls[payer] -= total
  }

  fees
}

fn first_largest(numbers: [Int]) -> Int {
  require not numbers.is_empty()
  claim 0 <= result < numbers.size and every number in numbers { number <= numbers[result] }

  var best = 0
  for i, number in numbers {
    if number > numbers[best] { best = i }
  }

  best
}
