// A run watches the stars of one leg's path rise, one after another.
import json { Json }
import ./directions { Leg }
import ./islands { Island }
import ./stars { StarId }
import ./voyage { Voyage }

// `from` and `to` tell which leg it is. `unseen` has the stars that she has yet to see rise.
pub data Run { from: Island, to: Island, guide: StarId, unseen: List<StarId> }
pub Run is Json

// `seen` has the stars that she has seen rise, anywhere.
pub fn Run.new(leg: Leg, seen: [StarId]) -> Run {
  claim result.from == leg.from and result.to == leg.to and result.guide == leg.guide?.id
  claim every id: StarId {
    result.unseen.has(id) == (not seen.has(id) and any star in leg.path() { star.id == id })
  }

  guide = leg.guide else panic("every leg has a guide")
  unseen = leg.path().map(star => star.id).filter(id => not seen.has(id))
  Run { from: leg.from, to: leg.to, guide: guide.id, unseen }
}

pub fn Run.without(self, risen: StarId) -> Run {
  claim identical(result, Run { ..self, unseen: result.unseen })
  claim every id: StarId { result.unseen.has(id) == (@unseen.has(id) and id != risen) }

  Run { ..self, unseen: @unseen.filter(id => id != risen) }
}

// The unseen star that comes up soonest, or else the guide. Away from the leg's own island, some
// or all of them may never rise.
pub fn Run.next_star(self, voyage: Voyage) -> StarId? {
  claim if any id in @unseen { voyage.hours_until(id, :rising) is not none } {
    result is some(star) and @unseen.has(star) and voyage.hours_until(star, :rising) is not none
  } else if voyage.hours_until(@guide, :rising) is not none {
    result == @guide
  } else {
    result is none
  }

  // No unseen star comes up while she's waiting for another.
  claim every id in @unseen {
    if voyage.hours_until(id, :rising) is some(other)
        and result is some(star)
        and voyage.hours_until(star, :rising) is some(wait) {
      not (other < wait)
    }
  }

  rising = @unseen.filter(id => voyage.hours_until(id, :rising) is not none)
  if rising.min_by(id => voyage.hours_until(id, :rising) else panic("it rises")) is some(soonest) {
    return soonest
  }

  if voyage.hours_until(@guide, :rising) is none { none } else { @guide }
}
