// The tallies that helpers keep at one gate, from one change of crew to the next. They're all
// tallies of the same animals, so just one is counted, and the others are compared with it.
import ./herd { Herd }
import ./reports { Heads, Kind, Name, ReportId }
import ./stretches { Stretches }

pub data Sighting { id: ReportId, at: Moment, kind: Kind, heads: Heads }

// What one helper saw.
pub type Tally {
  pub readonly helper: Name,
  pub readonly sightings: List<Sighting> = [],
  pub readonly seen: Herd = Herd(),
}
  claim every sighting in @sightings { sighting.id.helper == @helper }
  claim @seen.heads == @sightings.sum(sighting => sighting.heads)
  claim every kind: Kind {
    @seen.count(kind)
      == @sightings.sum(sighting => if sighting.kind == kind { sighting.heads } else { 0 })
  }

fn Tally.add(edit self, take sighting: Sighting) {
  proved require sighting.id.helper == @helper

  @seen.add(sighting.kind, sighting.heads)
  @sightings.push(sighting)
}

spec fn heads_in(
  sightings: [Sighting],
  stretches: Stretches,
  kind: Kind,
  stretch: ReportId?,
) -> Int {
  sightings.sum(seen => if seen.kind == kind and stretches.get(seen.id) == stretch {
    seen.heads
  } else {
    0
  })
}

fn Tally.count_by_stretch(self, stretches: Stretches) -> Map<(Kind, ReportId?), Int> {
  claim every kind: Kind, stretch: ReportId? {
    (result.get((kind, stretch)) else 0) == heads_in(@sightings, stretches, kind, stretch)
  }

  var counts = Map<(Kind, ReportId?), Int>()
  for done, seen in @sightings {
    invariant every kind: Kind, stretch: ReportId? {
      (counts.get((kind, stretch)) else 0) == heads_in(@sightings[..done], stretches, kind, stretch)
    }

    counts.get_or_insert((seen.kind, stretches.get(seen.id)), 0) += seen.heads
  }

  counts
}

// One helper's count of a kind, in a stretch where another's is different.
pub data Split { stretch: ReportId?, helper: Name, heads: Int }

// A gate's first shift begins with the roundup, so no report began it.
pub type Shift {
  pub readonly gate: Name,
  pub readonly begun_by: ReportId?,
  pub readonly tallies: List<Tally> = [],
  pub readonly splits: Map<Kind, List<Split>> = Map(),  // only of kinds whose sums are the same
}
  claim @tallies.all_distinct(tally => tally.helper)

pub spec fn Shift.has_tally(self, helper: Name) -> Bool {
  any tally in @tallies { tally.helper == helper }
}

pub spec fn Shift.sightings_of(self, helper: Name) -> [Sighting] {
  claim every tally in @tallies { tally.helper != helper or result == tally.sightings }
  claim @has_tally(helper) or result.is_empty()

  index = @tallies.find_where(tally => tally.helper == helper) else return []
  @tallies[index].sightings
}

// Each of the crew has a tally from the start, so one who's silent differs from one who isn't.
pub fn Shift.new(gate: Name, begun_by: ReportId?, crew: [Name]) -> Shift {
  claim result.gate == gate and result.begun_by == begun_by
  claim every helper: Name { result.has_tally(helper) == crew.has(helper) }
  claim every helper: Name { result.sightings_of(helper).is_empty() }

  var shift = Shift { gate, begun_by }
  for helper in crew { _ = shift.find_or_start_tally(helper) }

  shift
}

fn Shift.find_or_start_tally(edit self, helper: Name) -> Int {
  if @tallies.find_where(tally => tally.helper == helper) is some(index) { return index }
  @tallies.push(Tally { helper })
  @tallies.size - 1
}

// A helper who isn't one of the crew gets a tally too.
pub fn Shift.add(edit self, take sighting: Sighting) {
  claim @gate == old @gate and @begun_by == old @begun_by
  claim every helper: Name {
    @has_tally(helper) == ((old self).has_tally(helper) or helper == sighting.id.helper)
  }

  // The sighting goes in its own helper's tally, and in no other.
  claim every helper: Name {
    @sightings_of(helper)
      == (old self).sightings_of(helper)
        + if helper == sighting.id.helper { [sighting] } else { [] }
  }

  index = @find_or_start_tally(sighting.id.helper)
  @tallies[index].add(sighting)
}

// The tally that moves the animals. Taking the larger count of each kind instead would count an
// animal twice if two helpers read its earmark differently.
pub fn Shift.counted(self) -> read Tally? {
  claim (result is none) == @tallies.is_empty()
  claim if result is some(longest) {
    (any tally in @tallies { identical(tally, longest) })
      and every tally in @tallies { tally.seen.heads <= longest.seen.heads }
  }

  @tallies.max_by(tally => tally.seen.heads)
}

pub spec fn Shift.counted_heads(self) -> Int { @counted()?.seen.heads else 0 }

pub spec fn Shift.counts(self, helper: Name) -> Bool { @counted()?.helper == helper }

// Whether two helpers have seen different numbers of this kind of animal in the whole shift.
pub fn Shift.sums_differ(self, kind: Kind) -> Bool {
  claim result == any a in @tallies {
    any b in @tallies { a.seen.count(kind) != b.seen.count(kind) }
  }

  first = @tallies.first() else return false
  count = first.seen.count(kind)
  @tallies.any(other => other.seen.count(kind) != count)
}

// Whether two helpers have seen different numbers of this kind of animal in some stretch.
pub spec fn Shift.stretches_differ(self, stretches: Stretches, kind: Kind) -> Bool {
  any a in @tallies, b in @tallies, stretch: ReportId? {
    heads_in(a.sightings, stretches, kind, stretch)
      != heads_in(b.sightings, stretches, kind, stretch)
  }
}

pub spec fn Shift.is_compared(self, stretches: Stretches) -> Bool {
  every kind: Kind {
    @disputes(kind) == (@sums_differ(kind) or @stretches_differ(stretches, kind))
  }
}

pub fn Shift.compare_stretches(edit self, stretches: Stretches) {
  claim identical(self, Shift { ..old self, splits: @splits }) and @is_compared(stretches)

  @splits = @find_splits(stretches)
}

fn Shift.find_splits(self, stretches: Stretches) -> Map<Kind, List<Split>> {
  claim every kind: Kind {
    result.has(kind) == (@stretches_differ(stretches, kind) and not @sums_differ(kind))
  }

  var splits = Map<Kind, List<Split>>()
  if @tallies.size < 2 { return splits }

  counts = @tallies.map(tally => tally.count_by_stretch(stretches))
  for index, own in counts {
    invariant every kind, _ in splits {
      @stretches_differ(stretches, kind) and not @sums_differ(kind)
    }

    invariant every i in 0..index, kind: Kind, stretch: ReportId? {
      is_agreed(counts, i, (kind, stretch)) or @sums_differ(kind) or splits.has(kind)
    }

    for (kind, stretch), heads in own {
      invariant every each, _ in splits {
        @stretches_differ(stretches, each) and not @sums_differ(each)
      }

      invariant every i in 0..=index, each: Kind, part: ReportId? {
        (i == index and _rest.has((each, part)))
          or is_agreed(counts, i, (each, part))
          or @sums_differ(each)
          or splits.has(each)
      }

      if counts.any(other => (other.get((kind, stretch)) else 0) != heads)
          and not @sums_differ(kind) {
        splits.get_or_insert(kind, [])
          .push(Split { stretch, helper: @tallies[index].helper, heads })
      }
    }
  }

  splits
}

// Whether every tally has the count that one of them has, if that has any.
spec fn is_agreed(
  counts: [Map<(Kind, ReportId?), Int>],
  index: Int,
  key: (Kind, ReportId?),
) -> Bool {
  heads = counts.get(index)?.get(key) else return true
  every other in counts { (other.get(key) else 0) == heads }
}

// Whether the tallies differ on this kind of animal, in all or in some stretch.
pub fn Shift.disputes(self, kind: Kind) -> Bool { @sums_differ(kind) or @splits.has(kind) }
