// The building as it's seen from the street, and which of its windows a rule lights.
import ./flat { Flat, Floor }
import ./ledger { Expense }
import ./money { Rupees }

pub data Storey { key floor: Floor, positions: List<Size> }

// Its storeys go from the top down to the ground, including any that have no flats.
pub data Tower { key wing: Text, storeys: List<Storey> }

pub fn Tower.width(self) -> Int { @storeys.map(storey => storey.positions.size).max() else 0 }

pub fn towers(flats: [Flat]) -> List<Tower> {
  var storeys_by_wing = Map<Text, List<Storey>>()
  for position, flat in flats {
    edit storeys = storeys_by_wing.get_or_insert(flat.wing, [])
    while storeys.size <= flat.floor { storeys.push(Storey { floor: storeys.size, positions: [] }) }

    storeys[flat.floor].positions.push(position)
  }

  storeys_by_wing.map((wing, storeys) => Tower { wing, storeys: storeys.reversed() })
}

pub type Light =
  | off
  | unpriced  // The sentence names this flat, but is flagged.
  | named     // A line of the accounts is this flat's.
  | paying(share: Rupees, percent_of_largest: Int)

// Returns a light for each flat.
pub fn lights(expense: Expense?, flats: [Flat]) -> List<Light> {
  // A flat is lit just if it pays, and shows its own share.
  claim result.size == flats.size
  claim every at, flat in flats {
    if expense?.line.outcome is some(:accepted(split)) and split.rule.weight(flat) > 0 {
      result[at] is :paying(share, _) and split.shares.get(at) == share
    } else {
      result[at] is not :paying(_, _)
    }
  }

  some(:accepted(split)) = expense?.line.outcome else {
    payers = copy expense?.gist.payers
    return flats.map(flat => if payers?.covers(flat) == true { Light.unpriced } else { Light.off })
  }

  weights = flats.map(flat => split.rule.weight(flat).units)
  largest = weights.max() else return []
  List.filled_by(flats.size, at => {
    if weights[at] == 0 {
      Light.off
    } else {
      Light.paying(split.shares[at], weights[at] * 100 / largest)
    }
  })
}

pub fn light_one(name: Str, flats: [Flat]) -> List<Light> {
  flats.map(flat => if flat.name == name { Light.named } else { Light.off })
}
