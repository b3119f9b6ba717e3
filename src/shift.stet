// The tallies that helpers keep at one gate, from one change of crew to the next. They're all
// tallies of the same animals, so just one is counted, and the others are compared with it.
import ./herd { Herd }
import ./reports { Heads, Kind, Name, ReportId }
import ./stretches { Stretches }

pub data Sighting { id: ReportId, at: Moment, kind: Kind, heads: Heads }

// What one helper saw.
pub type Tally {
  pub readonly helper: Name,
  pub readonly sightings: List<Sighting> = [],
  pub readonly seen: Herd = Herd(),
}
  claim every sighting in @sightings { sighting.id.helper == @helper }
  claim @seen.heads == @sightings.sum(sighting => sighting.heads)
  claim every kind: Kind {
    @seen.count(kind)
      == @sightings.sum(sighting => if sighting.kind == kind { sighting.heads } else { 0 })
  }

fn Tally.add(edit self, take sighting: Sighting) {
  proved require sighting.id.helper == @helper

  @seen.add(sighting.kind, sighting.heads)
  @sightings.push(sighting)
}

spec fn heads_in_stretch(
  sightings: [Sighting],
  stretches: Stretches,
  kind: Kind,
  stretch: ReportId?,
) -> Int {
  sightings.sum(seen => if seen.kind == kind and stretches.get(seen.id) == stretch {
    seen.heads
  } else {
    0
  })
}

type StretchCounts = Map<(Kind, ReportId?), Int>

fn Tally.count_by_stretch(self, stretches: Stretches) -> StretchCounts {
  claim every kind: Kind, stretch: ReportId? {
    (result.get((kind, stretch)) else 0) == heads_in_stretch(@sightings, stretches, kind, stretch)
  }

  var counts = Map<(Kind, ReportId?), Int>()
  for done, seen in @sightings {
    invariant every kind: Kind, stretch: ReportId? {
      (counts.get((kind, stretch)) else 0)
        == heads_in_stretch(@sightings[..done], stretches, kind, stretch)
    }

    counts.get_or_insert((seen.kind, stretches.get(seen.id)), 0) += seen.heads
  }

  counts
}

// One helper's count of a kind, in a stretch where another's is different.
pub data Split { stretch: ReportId?, helper: Name, heads: Int }

// A gate's first shift begins with the roundup, so no report began it. `begun_by` is borrowed from
// the timeline, since the roster repeats it for every sighting.
pub type Shift {
  pub readonly gate: Name,
  pub readonly begun_by: read ReportId?,
  pub readonly tallies: List<Tally> = [],
  pub readonly differences: Set<(Kind, ReportId?)> = Set(),  // each by its kind and its stretch
  pub readonly splits: Map<Kind, List<Split>> = Map(),  // only of kinds whose sums are the same
}
  claim @tallies.all_distinct(tally => tally.helper)

pub spec fn Shift.has_tally(self, helper: Name) -> Bool {
  any tally in @tallies { tally.helper == helper }
}

pub spec fn Shift.sightings_of(self, helper: Name) -> [Sighting] {
  claim every tally in @tallies { tally.helper != helper or result == tally.sightings }
  claim @has_tally(helper) or result.is_empty()

  index = @tallies.find_where(tally => tally.helper == helper) else return []
  @tallies[index].sightings
}

// Each of the crew has a tally from the start, so one who's silent differs from one who isn't.
pub fn Shift.new(gate: Name, begun_by: read ReportId?, crew: [Name]) -> Shift {
  from begun_by

  claim result.gate == gate and result.begun_by == begun_by
  claim every helper: Name { result.has_tally(helper) == crew.has(helper) }
  claim every helper: Name { result.sightings_of(helper).is_empty() }

  var shift = Shift { gate, begun_by }
  for helper in crew { _ = shift.find_or_start_tally(helper) }

  shift
}

fn Shift.find_or_start_tally(edit self, helper: Name) -> Int {
  if @tallies.find_where(tally => tally.helper == helper) is some(index) { return index }
  @tallies.push(Tally { helper })
  @tallies.size - 1
}

// A helper who isn't one of the crew gets a tally too.
pub fn Shift.add(edit self, take sighting: Sighting) {
  claim @gate == old @gate and @begun_by == old @begun_by
  claim every helper: Name {
    @has_tally(helper) == ((old self).has_tally(helper) or helper == sighting.id.helper)
  }

  // The sighting goes in its own helper's tally, and in no other.
  claim every helper: Name {
    @sightings_of(helper)
      == (old self).sightings_of(helper)
        + if helper == sighting.id.helper { [sighting] } else { [] }
  }

  index = @find_or_start_tally(sighting.id.helper)
  @tallies[index].add(sighting)
}

// The tally that moves the animals. Taking the larger count of each kind instead would count an
// animal twice if two helpers read its earmark differently.
pub fn Shift.counted(self) -> read Tally? {
  claim (result is none) == @tallies.is_empty()
  claim if result is some(longest) {
    (any tally in @tallies { identical(tally, longest) })
      and every tally in @tallies { tally.seen.heads <= longest.seen.heads }
  }

  @tallies.max_by(tally => tally.seen.heads)
}

pub spec fn Shift.counted_heads(self) -> Int { @counted()?.seen.heads else 0 }

pub spec fn Shift.counts(self, helper: Name) -> Bool { @counted()?.helper == helper }

// Whether two helpers have seen different numbers of this kind of animal in the whole shift.
pub fn Shift.sums_differ(self, kind: Kind) -> Bool {
  claim result == any a in @tallies {
    any b in @tallies { a.seen.count(kind) != b.seen.count(kind) }
  }

  first = @tallies.first() else return false
  count = first.seen.count(kind)
  @tallies.any(other => other.seen.count(kind) != count)
}

// Whether two helpers have seen different numbers of this kind of animal in this stretch.
pub spec fn Shift.differs_in(self, stretches: Stretches, kind: Kind, stretch: ReportId?) -> Bool {
  any a in @tallies, b in @tallies {
    heads_in_stretch(a.sightings, stretches, kind, stretch)
      != heads_in_stretch(b.sightings, stretches, kind, stretch)
  }
}

pub spec fn Shift.stretches_differ(self, stretches: Stretches, kind: Kind) -> Bool {
  any stretch: ReportId? { @differs_in(stretches, kind, stretch) }
}

pub spec fn Shift.is_compared(self, stretches: Stretches) -> Bool {
  (every kind: Kind {
    @disputes(kind) == (@sums_differ(kind) or @stretches_differ(stretches, kind))
  })
    and every kind: Kind, stretch: ReportId? {
      @differences.has((kind, stretch)) == @differs_in(stretches, kind, stretch)
    }
}

pub fn Shift.compare_stretches(edit self, stretches: Stretches) {
  claim identical(self, Shift { ..old self, differences: @differences, splits: @splits })
  claim @is_compared(stretches)

  // A lone tally has nothing to differ from.
  counts: List<StretchCounts> = if @tallies.size < 2 {
    []
  } else {
    @tallies.map(tally => tally.count_by_stretch(stretches))
  }

  @differences = find_differences(counts)
  @splits = @find_splits(counts)
}

fn find_differences(counts: [StretchCounts]) -> Set<(Kind, ReportId?)> {
  claim every key: (Kind, ReportId?) {
    result.has(key) == any i in 0..counts.size { not is_agreed(counts, i, key) }
  }

  var differences = Set<(Kind, ReportId?)>()
  for index, own in counts {
    invariant every key: (Kind, ReportId?) {
      differences.has(key) == any i in 0..index { not is_agreed(counts, i, key) }
    }

    for key, heads in own {
      invariant every each: (Kind, ReportId?) {
        differences.has(each)
          == ((any i in 0..index { not is_agreed(counts, i, each) })
            or (not _rest.has(each) and not is_agreed(counts, index, each)))
      }

      if counts.any(other => (other.get(key) else 0) != heads) { differences.add(key) }
    }
  }

  differences
}

fn Shift.find_splits(self, counts: [StretchCounts]) -> Map<Kind, List<Split>> {
  claim every kind: Kind {
    result.has(kind)
      == (not @sums_differ(kind) and any stretch: ReportId? { @differences.has((kind, stretch)) })
  }

  var splits = Map<Kind, List<Split>>()
  for key in @differences {
    invariant every kind: Kind {
      splits.has(kind)
        == (not @sums_differ(kind) and any stretch: ReportId? {
          @differences.has((kind, stretch)) and not _rest.has((kind, stretch))
        })
    }

    if not @sums_differ(key.0) {
      splits.get_or_insert(key.0, []).append(@splits_in(counts, key))
    }
  }

  splits
}

fn Shift.splits_in(self, counts: [StretchCounts], key: (Kind, ReportId?)) -> List<Split> {
  var splits = List<Split>()
  for index, own in counts {
    heads = own.get(key) else continue
    splits.push(Split { stretch: key.1, helper: @tallies[index].helper, heads })
  }

  splits
}

// Whether every tally has the count that one of them has, if that has any.
spec fn is_agreed(counts: [StretchCounts], index: Int, key: (Kind, ReportId?)) -> Bool {
  heads = counts.get(index)?.get(key) else return true
  every other in counts { (other.get(key) else 0) == heads }
}

// Whether the tallies differ on this kind of animal, in all or in some stretch.
pub fn Shift.disputes(self, kind: Kind) -> Bool { @sums_differ(kind) or @splits.has(kind) }
