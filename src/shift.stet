// The tallies that helpers keep at one gate, from one change of crew to the next. They're all
// tallies of the same animals, so just one is counted, and the others are compared with it.
import ./herd { Herd }
import ./reports { Heads, Kind, Name, ReportId }

pub data Sighting { id: ReportId, at: Moment, kind: Kind, heads: Heads }

// What one helper saw.
pub type Tally {
  pub readonly helper: Name,
  pub readonly sightings: List<Sighting> = [],
  pub readonly seen: Herd = Herd(),
}
  claim @seen.heads == @sightings.sum(sighting => sighting.heads)
  claim every kind: Kind {
    @seen.count(kind)
      == @sightings.sum(sighting => if sighting.kind == kind { sighting.heads } else { 0 })
  }

fn Tally.add(edit self, take sighting: Sighting) {
  @seen.add(sighting.kind, sighting.heads)
  @sightings.push(sighting)
}

// A gate's first shift begins with the roundup, so no report began it.
pub type Shift {
  pub readonly gate: Name,
  pub readonly begun_by: ReportId?,
  pub readonly tallies: List<Tally> = [],
}

// Each of the crew has a tally from the start, so one who's silent differs from one who isn't.
pub fn Shift.new(gate: Name, begun_by: ReportId?, crew: [Name]) -> Shift {
  var shift = Shift { gate, begun_by }
  for helper in crew { _ = shift.find_or_start_tally(helper) }

  shift
}

fn Shift.find_or_start_tally(edit self, helper: Name) -> Int {
  if @tallies.find_where(tally => tally.helper == helper) is some(index) { return index }
  @tallies.push(Tally { helper })
  @tallies.size - 1
}

// A helper who isn't one of the crew gets a tally too.
pub fn Shift.add(edit self, take sighting: Sighting) {
  index = @find_or_start_tally(sighting.id.helper)
  @tallies[index].add(sighting)
}

// The tally that moves the animals. Taking the larger count of each kind instead would count an
// animal twice if two helpers read its earmark differently.
pub fn Shift.counted(self) -> read Tally? {
  claim (result is none) == @tallies.is_empty()
  claim if result is some(longest) {
    (any tally in @tallies { identical(tally, longest) })
      and every tally in @tallies { tally.seen.heads <= longest.seen.heads }
  }

  @tallies.max_by(tally => tally.seen.heads)
}

pub spec fn Shift.counted_heads(self) -> Int { @counted()?.seen.heads else 0 }

// Whether two helpers have seen different numbers of this kind of animal.
pub fn Shift.disputes(self, kind: Kind) -> Bool {
  claim result == any a in @tallies {
    any b in @tallies { a.seen.count(kind) != b.seen.count(kind) }
  }

  first = @tallies.first() else return false
  count = first.seen.count(kind)
  @tallies.any(other => other.seen.count(kind) != count)
}
