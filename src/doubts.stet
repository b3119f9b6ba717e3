// The sightings and parts that are in doubt. handover.stet, strays.stet and leftovers.stet each
// find one sort of them.
import ./reports { Name, ReportId, Source }

pub type Doubts = Map<ReportId, Doubt>

// `source` is the sighting's gate, or the part's recount.
pub data Doubt { source: Source, reason: Reason }

pub type Reason =
  | twice(is_repeat: Bool)  // It may count twice, and it's a repeat if it's the later of a pair.
  | stray(pen: Name)        // It may be of a stray that this pen doesn't show.

pub fn Reason.word(self) -> Str {
  match self {
    :twice(_) => "twice"
    :stray(_) => "stray"
  }
}
