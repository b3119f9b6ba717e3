// A recount says what a pen held at one moment. It's whole once its parts add up to its heads.
import ./herd { Herd }
import ./parts { Part, count_in, heads_in }
import ./reports { Kind, Name, PenHeads, ReportId }

pub data Recount { pen: Name, heads: PenHeads, parts: List<Part> }

pub fn Recount.is_whole(self) -> Bool { heads_in(@parts) == @heads }

// What came of a recount.
pub data Finding { id: ReportId, pen: Name, outcome: Outcome }

pub type Outcome =
  | whole(change: Int)  // It changed the pen's animals, less its shortages, by this much.
  | unfinished(sum: Int, heads: PenHeads)

pub fn Finding.change(self) -> Int {
  if @outcome is :whole(change) { change } else { 0 }
}

pub fn makeup(parts: [Part]) -> Herd {
  claim every kind: Kind { result.count(kind) == count_in(parts, kind) }

  var herd = Herd()
  for done, part in parts {
    invariant every kind: Kind { herd.count(kind) == count_in(parts[..done], kind) }

    herd.add(part.kind, part.heads)
  }

  herd
}
