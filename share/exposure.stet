// All that a reinsurer may know of a program's layers and storms. None of this runs.
part proofs/exposure

import time
import ./contract
import ./layers { Layer }
import ./program { Program }
import ./reinstatement { Reinstatement }
import ./statement { Stake, Statement }
import ./storms { Storm }

// One of its own layers, without anyone else's share.
pub spec data Line {
  name: Text,
  bottom: Int,
  top: Int,
  annual_limit: Int,
  reinstatement: Reinstatement,
  millionths: Int,
}

// A storm that reached one of them. `parts` has how much of the loss fell in each.
pub spec data Hit { name: Text, date: time.Date, parts: [Int] }

pub spec data Exposure { lines: [Line], hits: [Hit] }

pub spec fn of(program: Program, reinsurer_id: Str) -> Exposure {
  own = contract.own_layers(program.layers, reinsurer_id)
  reaching = contract.counted(program.storms).filter(storm => contract.reaches(storm, own))
  Exposure {
    lines: own.map(layer => line(layer, reinsurer_id)),
    hits: reaching.map(storm => Hit {
      name: storm.name,
      date: storm.date,
      parts: own.map(layer => contract.within(layer, storm.loss)),
    }),
  }
}

spec fn line(layer: Layer, reinsurer_id: Str) -> Line {
  Line {
    name: layer.name,
    bottom: layer.bottom,
    top: layer.top,
    annual_limit: layer.annual_limit,
    reinstatement: layer.reinstatement,
    millionths: contract.millionths(layer, reinsurer_id),
  }
}

// Two layers that it mustn't be able to tell apart. If it has a share in neither, they may differ
// in every way.
pub spec fn look_alike(first: Layer?, second: Layer?, id: Str) -> Bool {
  layer = first else return second is none
  other = second else return false
  if contract.has_share(layer, id) or contract.has_share(other, id) {
    line(layer, id) == line(other, id)
  } else {
    true
  }
}
