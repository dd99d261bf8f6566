// What a finished climb earns, and what's remembered of it.
import json { Json }
import ./climb { Climb }

pub table Seal | title: Str {
  summit       | "Reached the top"
  swarm        | "Caught every firefly"
  unbroken     | "Never snapped"
}

pub Seal is Json

pub data Honors { charge: Int = 0, seals: List<Seal> = [] }
pub Honors is Json

pub fn earned_by(climb: Climb) -> Honors {
  claim result.charge == climb.charge
  claim result.seals.has(:summit) == climb.is_finished()
  claim result.seals.has(:unbroken) == (climb.is_finished() and climb.snaps == 0)
  claim result.seals.has(:swarm)
    == (climb.is_finished() and every firefly in climb.fireflies { firefly.is_caught() })

  Honors { charge: climb.charge, seals: Seal.all.filter(seal => deserves(climb, seal)) }
}

fn deserves(climb: Climb, seal: Seal) -> Bool {
  if not climb.is_finished() { return false }
  match seal {
    :summit => true
    :swarm => climb.caught_count() == climb.fireflies.size
    :unbroken => climb.snaps == 0
  }
}

// The best of both. A poor climb never takes anything away, and seals add up over several climbs.
pub fn Honors.joined(self, other: Honors) -> Honors {
  claim result.charge == max(@charge, other.charge)
  claim every seal: Seal {
    result.seals.has(seal) == (@seals.has(seal) or other.seals.has(seal))
  }

  Honors {
    charge: max(@charge, other.charge),
    seals: Seal.all.filter(seal => @seals.has(seal) or other.seals.has(seal)),
  }
}
