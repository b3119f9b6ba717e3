// Sorts the timeline's sightings into shifts, and into each helper's tally.
import ./reports { Name, ReportId }
import ./shift { Shift, Sighting }
import ./timeline { Entry, Timeline }

part proofs/roster

// The report that began the shift that's at a gate at some moment, or none in its first shift.
pub spec fn shift_at(timeline: Timeline, gate: Name, at: Moment) -> ReportId? {
  index =
    try timeline.entries.find_last_where(entry => entry.1.at <= at and begins_shift(entry, gate))
  timeline.entries[index].0
}

pub spec fn begins_shift(entry: Entry, gate: Name) -> Bool {
  entry.1.event is :shift(it, _) and it == gate
}

pub spec fn is_at_a_gate(entry: Entry) -> Bool { entry.1.event is :pass(_, _, _) | :shift(_, _) }

// Whether an entry is a sighting, or the change of crew, that belongs to a shift.
pub spec fn is_part_of(timeline: Timeline, entry: Entry, gate: Name, begun_by: ReportId?) -> Bool {
  match entry.1.event {
    :pass(it, _, _) => it == gate and shift_at(timeline, gate, entry.1.at) == begun_by
    :shift(it, _) => it == gate and begun_by == entry.0
    :merge(_, _) | :recount(_, _) | :part(_, _, _) => false
  }
}

// Whether an entry is a helper's sighting, or names them as one of a crew.
pub spec fn involves(entry: Entry, helper: Name) -> Bool {
  if entry.1.event is :shift(_, crew) { crew.has(helper) } else { entry.0.helper == helper }
}

pub spec fn sighting_by(helper: Name, entry: Entry) -> Sighting? {
  :pass(_, kind, heads) = entry.1.event else return none
  if entry.0.helper == helper {
    Sighting { id: entry.0, at: entry.1.at, kind, heads }
  } else {
    none
  }
}

// Whether a shift has a tally for just those helpers whom these entries involve, and each tally has
// all of that helper's sightings and no others.
pub spec fn is_made_of(shift: Shift, entries: [Entry]) -> Bool {
  (every helper: Name {
    shift.has_tally(helper) == entries.any(entry => involves(entry, helper))
  })
    and every helper: Name {
      shift.sightings_of(helper) == entries.filter_map(entry => sighting_by(helper, entry))
    }
}

// The entries that belong to a shift, of the first `size`.
pub spec fn entries_of(timeline: Timeline, gate: Name, begun_by: ReportId?, size: Int) -> [Entry] {
  require 0 <= size <= timeline.entries.size

  timeline.entries[..size].filter(entry => is_part_of(timeline, entry, gate, begun_by))
}

// Every sighting is in exactly one tally: its own helper's, in the shift that was then at its gate.
pub spec fn has_shifts(timeline: Timeline, shifts: [Shift]) -> Bool {
  shifts.all_distinct(shift => (shift.gate, shift.begun_by))
    and (every shift in shifts {
      is_made_of(shift, entries_of(timeline, shift.gate, shift.begun_by, timeline.entries.size))
    })
    and every entry in timeline.entries {
      not is_at_a_gate(entry)
        or any shift in shifts { is_part_of(timeline, entry, shift.gate, shift.begun_by) }
    }
}

// Which shift each sighting is in, for the code that goes through the timeline afterward.
pub type Roster { begun_by: List<read ReportId?> }

// The report that began the shift of the sighting at an index, or none in its gate's first shift.
pub fn Roster.shift_of(self, index: Int) -> read ReportId? { @begun_by[index] }

pub spec fn Roster.covers(self, timeline: Timeline, size: Int) -> Bool {
  @begun_by.size == timeline.entries.size and every i, entry in timeline.entries {
    if i < size and entry.1.event is :pass(gate, _, _) {
      @begun_by[i] == shift_at(timeline, gate, entry.1.at)
    }
  }
}

pub fn sort_into_shifts(timeline: Timeline) -> (List<Shift>, Roster) {
  claim has_shifts(timeline, result.0) and result.1.covers(timeline, timeline.entries.size)

  var ended = List<Shift>(), current = Map<Name, Shift>()
  var roster = Roster { begun_by: List.filled(timeline.entries.size, none) }
  for done, (id, observation) in timeline.entries {
    invariant is_sorted_so_far(timeline, done, ended, current)
    invariant roster.covers(timeline, done)

    spec ended_before = ended
    spec before = current
    match observation.event {
      :pass(gate, kind, heads) => {
        edit shift = current.get(gate) else current.get_or_insert(gate, Shift(gate, none, []))
        shift.add(Sighting { id, at: observation.at, kind, heads })
        roster.begun_by[done] = shift.begun_by
        proof after_a_sighting(timeline, done, ended, before, current, gate)
      }
      :shift(gate, crew) => {
        if current.put(gate, Shift(gate, id, crew)) is some(last) { ended.push(last) }
        proof after_a_change_of_crew(timeline, done, ended_before, before, ended, current, gate)
      }
      :merge(_, _) | :recount(_, _) | :part(_, _, _) => {
        proof after_another_entry(timeline, done, ended, current)
      }
    }
  }

  proof at_the_end(timeline, ended, current)
  spec all = ended + current.values()
  for (_, shift) in take current.into_list() { ended.push(shift) }

  prove identical(ended, all)
  (ended, roster)
}
