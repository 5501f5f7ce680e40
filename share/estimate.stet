// A storm as an analyst types it.
import time
import ./names { Name }
import ./storms { Storm }
import ./typed_amount { TypedAmount }

pub data Estimate { name: Name, date: time.Date, loss: TypedAmount }

// `based_on` is the revision of the storm that the analyst was looking at. It catches an estimate
// that has since been changed and changed back, which comparing the figures wouldn't.
pub data Revision { based_on: Size, estimate: Estimate }

pub fn Revision.new(storm: Storm) -> Revision {
  loss = TypedAmount { amount: storm.loss }
  Revision {
    based_on: storm.revision,
    estimate: Estimate { name: storm.name, date: storm.date, loss },
  }
}

pub fn Estimate.to_storm(self, id: Str, revision: Size = 1) -> Storm {
  Storm { id, name: @name, date: @date, loss: @loss.amount, revision }
}
