// Divides an amount among the chosen places, as evenly as whole numbers allow. The odd ones are
// spaced out, so any run of places gets within 1 of its exact share.
pub fn spread(amount: Size, is_chosen: [Bool]) -> List<Int> {
  require amount == 0 or is_chosen.has(true)

  claim result.size == is_chosen.size and result.sum() == amount
  claim every at, share in result { share >= 0 and (is_chosen[at] or share == 0) }
  claim if amount <= is_chosen.count(chosen => chosen) {
    every share in result { share <= 1 }
  }

  places = is_chosen.count(chosen => chosen)

  // Starting halfway puts the odd ones in the middle, and not at the end.
  var shares = List<Int>(), carry = places / 2
  for at, chosen in is_chosen {
    invariant shares.size == at and 0 <= carry and (carry < places or places == 0)
    invariant shares.sum() * places + carry
      == places / 2 + amount * is_chosen[..at].count(each => each)
    invariant every i, share in shares { share >= 0 and (is_chosen[i] or share == 0) }
    invariant if amount <= places {
      every share in shares { share <= 1 }
    }

    if chosen {
      shares.push((carry + amount) / places)
      carry = (carry + amount) % places
    } else {
      shares.push(0)
    }
  }

  shares
}

expect spread(1, [true, true, true]) == [0, 1, 0]
expect spread(7, [true, false, true]) == [4, 0, 3]
expect spread(0, [false]) == [0]

test "any run of places gets within 1 of its exact share" (amount: u16, is_chosen: List<Bool>) {
  places = is_chosen.count(chosen => chosen)
  if places == 0 { return }
  shares = spread(amount, is_chosen)
  for start in 0..shares.size {
    for end in start..=shares.size {
      run = is_chosen[start..end].count(chosen => chosen)
      expect (shares[start..end].sum() * places - run * amount).abs() < places
    }
  }
}
