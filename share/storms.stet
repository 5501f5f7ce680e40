// A storm, as it's now estimated.
import time
import ./contract
import ./money { Amount }
import ./names { Name }

// `revision` starts at 1 and goes up with each change. A storm that's withdrawn counts for nothing.
pub data Storm {
  key id: Text,
  name: Name,
  date: time.Date,
  loss: Amount,
  revision: Size = 1,
  is_withdrawn: Bool = false,
}

// The storms that count, in date order. Those of one day stay in the order that they're given in.
pub fn in_order(storms: [Storm]) -> List<Storm> {
  claim result == contract.counted(storms)
  claim is_permutation(result, storms.filter(storm => not storm.is_withdrawn))
  claim every i in 1..result.size { result[i - 1].date <= result[i].date }
  claim keeps_ties(
    result,
    storms.filter(storm => not storm.is_withdrawn),
    (a, b) => a.date < b.date,
  )

  ordered = storms.filter(storm => not storm.is_withdrawn).sorted_by(storm => storm.date)
  proof stable_sorts_agree(
    ordered,
    contract.counted(storms),
    storms.filter(storm => not storm.is_withdrawn),
    (a, b) => a.date < b.date,
  )
  ordered
}
