// Which squares a volunteer is offered. Nothing here is random, and distance only decides whether a
// square is within reach, so neither asking again nor living near a lake changes what comes first.
import ./group { GroupSize, Square, SquareId }
import ./reach { Reach }

pub const offer_size = 3

// A sample square that needs a volunteer. `vacant` counts such squares in its group, out of the
// group's `target`.
pub data Candidate { id: SquareId, square: Square, vacant: GroupSize, target: GroupSize }

// The group with the largest share of its target still vacant comes first, so what others passed
// over is what the next volunteer sees. Groups in equal need take turns, each in its random order.
fn Candidate.comes_before(self, other: Candidate) -> Bool {
  (need, other_need) = (@vacant * other.target, other.vacant * @target)
  need > other_need or (need == other_need and @id.2 < other.id.2)
}

// Whether a square's group has a larger share vacant than the other's, or the same share and the
// square is earlier in its random order.
pub spec fn outranks(one: Candidate, other: Candidate) -> Bool {
  lead = one.vacant * other.target - other.vacant * one.target
  if lead == 0 { one.id.2 < other.id.2 } else { lead > 0 }
}

// Whether `chosen` is within reach and not yet offered, and no other such square outranks it.
pub spec fn is_next(
  chosen: Candidate,
  candidates: [Candidate],
  offered: [SquareId],
  reach: Reach,
) -> Bool {
  reach.covers(chosen.square) and not offered.has(chosen.id) and every rival in candidates {
    if reach.covers(rival.square) and not offered.has(rival.id) { not outranks(rival, chosen) }
  }
}

// Fills the free places of an offer, and leaves the squares that it has where they are.
pub fn fill(kept: [SquareId], candidates: [Candidate], reach: Reach) -> List<SquareId> {
  claim result.size >= kept.size and result[..kept.size] == kept
  claim result.size <= max(kept.size, offer_size)
  claim every at in kept.size..result.size {
    any candidate in candidates {
      candidate.id == result[at] and is_next(candidate, candidates, result[..at], reach)
    }
  }

  // No place stays empty while a square within reach needs someone.
  claim if result.size < offer_size {
    every candidate in candidates {
      if reach.covers(candidate.square) { result.has(candidate.id) }
    }
  }

  var offer = copy kept
  while offer.size < offer_size {
    offer.push((most_needed(candidates, offer, reach) else break).id)
  }

  offer
}

fn most_needed(candidates: [Candidate], offered: [SquareId], reach: Reach) -> Candidate? {
  claim match result {
    some(chosen) => (any it in candidates { identical(it, chosen) })
      and is_next(chosen, candidates, offered, reach)
    none => every it in candidates { offered.has(it.id) or not reach.covers(it.square) }
  }

  var best: Candidate? = none
  for done, candidate in candidates {
    invariant match best {
      some(chosen) => (any it in candidates { identical(it, chosen) })
        and is_next(chosen, candidates[..done], offered, reach)
      none => every it in candidates[..done] { offered.has(it.id) or not reach.covers(it.square) }
    }

    if offered.has(candidate.id) or not reach.covers(candidate.square) { continue }
    if best is some(rival) and not candidate.comes_before(rival) { continue }
    if best is some(rival) {
      prove every it in candidates {
        if outranks(it, candidate) { outranks(it, rival) }
      }
    }

    best = candidate
  }

  best
}
