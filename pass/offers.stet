// Weighs copies that could be made, by the tests that they save and the bytes that they take.

import ./blocks { BlockId, Side }
import ./plan { Lane, Plan, common_lane }

// A copy of a block. It comes later in its list than its parent, and is no use without it.
pub data Copied {
  block: BlockId,
  parent: Size?,
  // The side by which it starts a lane. If that's none, it's in its parent's lane.
  turn: Side? = none,
  bytes: Int,
  saved: F64,
}

// The copies that some edges could share, and their totals.
pub type Offer {
  entrances: List<Side>,
  copies: List<Copied> = [],
  pub readonly bytes: Int = 0,
  saved: F64 = 0.0,
}

// Marks the copies that, with their descendants, save more than price tests for each byte.
pub fn paying(copies: [Copied], price: F64) -> List<Bool> {
  var totals = copies.map(copied => (copied.saved, copied.bytes))
  var pays = List.filled(copies.size, false)
  for at, copied in reverse copies {
    (saved, bytes) = totals[at]
    pays[at] = saved > price * F64(max(bytes, 0))
    if pays[at] and copied.parent is some(parent) {
      totals[parent].0 += saved
      totals[parent].1 += bytes
    }
  }

  for at, copied in copies {
    if copied.parent is some(parent) and not pays[parent] { pays[at] = false }
  }

  pays
}

pub fn Offer.of(entrances: [Side], copies: [Copied], is_kept: [Bool]) -> Offer {
  var offer = Offer { entrances }, places = List<Size>()
  for at, copied in copies {
    places.push(offer.copies.size)
    if not is_kept[at] { continue }
    offer.copies.push(Copied { ..copied, parent: copied.parent.map(parent => places[parent]) })
    offer.bytes += copied.bytes
    offer.saved += copied.saved
  }

  offer
}

pub fn Offer.profit(self, price: F64) -> F64 { @saved - price * F64(@bytes) }

// Keeps the offers that save the most for their bytes, and as much of the others as fits.
pub fn best_within(take offered: List<Offer>, room: Size) -> List<Offer> {
  offered.sort_by(offer => -offer.saved / F64(offer.bytes))
  var chosen = List<Offer>(), spare: Int = room
  for whole in take offered {
    offer = if whole.bytes <= spare { whole } else { whole.cut_to(spare) }
    spare -= offer.bytes
    if offer.bytes > 0 { chosen.push(offer) }
  }

  chosen
}

fn Offer.cut_to(self, room: Int) -> Offer {
  var count: Size = 0, bytes = 0
  for copied in @copies {
    bytes += copied.bytes
    if bytes > room { break }
    count += 1
  }

  Offer.of(@entrances, @copies[..count], paying(@copies[..count], 0.0))
}

pub fn plan_of(chosen: [Offer]) -> Plan {
  var planned = Plan.new()
  for offer in chosen {
    first = planned.branch_off(common_lane, offer.entrances)
    var lanes = List<Lane>()
    for copied in offer.copies {
      var lane: Lane = if copied.parent is some(parent) { lanes[parent] } else { first }
      if copied.turn is some(side) { lane = planned.branch_off(lane, [side]) }
      planned.add_copy(lane, copied.block)
      lanes.push(lane)
    }
  }

  planned
}
