// A ship's stability history (R14).
import ./moves { MoveNumber }
import ./stability { Moments }
import ./values { Stamp }

pub data Confirmation { move: MoveNumber, stamp: Stamp, change: Moments }
pub data Entry { confirmation: Confirmation, moments: Moments }

pub spec fn is_before(a: Confirmation, b: Confirmation) -> Bool {
  a.stamp < b.stamp or (a.stamp == b.stamp and a.move < b.move)
}

pub spec fn has_distinct_moves(confirmations: [Confirmation]) -> Bool {
  every j in 0..confirmations.size {
    every i in 0..j { confirmations[i].move != confirmations[j].move }
  }
}

// Whether `moments` is `start` plus the changes of all these entries.
pub spec fn is_total(moments: Moments, start: Moments, entries: [Entry]) -> Bool {
  moments.heel == start.heel + entries.sum(entry => entry.confirmation.change.heel)
    and moments.trim == start.trim + entries.sum(entry => entry.confirmation.change.trim)
    and moments.height == start.height + entries.sum(entry => entry.confirmation.change.height)
}

// Works out the history from confirmations that are in any order.
pub fn replay(start: Moments, confirmations: [Confirmation]) -> List<Entry> {
  // **P4.** It has exactly these confirmations, ordered by stamp and then by move number, and each
  // has the starting moments plus the changes up to and including its own.
  claim is_permutation(result.map(entry => entry.confirmation), confirmations)
  claim if has_distinct_moves(confirmations) {
    every j in 0..result.size {
      every i in 0..j { is_before(result[i].confirmation, result[j].confirmation) }
    }
  }

  claim every i, entry in result { is_total(entry.moments, start, result[..i + 1]) }

  ordered = confirmations.sorted_by(confirmation => (confirmation.stamp, confirmation.move))
  var entries = List<Entry>(), moments = start
  for index, confirmation in ordered {
    invariant entries.map(entry => entry.confirmation) == ordered[..index]
    invariant is_total(moments, start, entries)  // `moments` is the running total.
    invariant every i, entry in entries { is_total(entry.moments, start, entries[..i + 1]) }

    moments = moments.plus(confirmation.change)
    entries.push(Entry { confirmation, moments })
  }

  entries
}
