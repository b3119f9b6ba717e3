// Works out the pens from all of the reports, taken in the order that things happened. Nothing
// carries over from one replay to the next, so a late report falls into its place like any other.
import ./corral { Corral }
import ./doubts { Doubts }
import ./handover { are_doubles, find_doubles, may_count_twice }
import ./layout { Gate, Layout }
import ./leftovers { dispute_leftovers, has_leftover }
import ./recounts { Finding, Recount, contradicts_another, find_contradictions }
import ./reports { Kind, Name, PenHeads, ReportId, Source }
import ./roster { Roster, has_shifts, is_part_of, sort_into_shifts }
import ./shift { Shift, Sighting }
import ./steps { Action, Reach, Step, found_by, gain_at, give_counts, is_disputed_after, run, sort }
import ./strays { are_hidden, dispute_hidden, hides_stray }
import ./stretches { Stretches, divide, divides, stretch_of }
import ./timeline { Entry, Timeline }

part proofs/replay

pub data Roundup {
  corral: Corral,
  findings: List<Finding>,
  shifts: List<Shift>,
  doubles: Doubts,
  strays: Doubts,
  leftovers: Doubts,
}

// All that's held, less the shortages and what the recounts found.
pub spec fn Roundup.total(self) -> Int { @corral.sum_of_pens() - found_by(@findings) }

pub spec fn gain_in(layout: Layout, shift: Shift) -> Int {
  gate = layout.gates.get(shift.gate) else return 0
  gain_at(gate, shift.counted_heads())
}

spec fn recount_in(
  layout: Layout,
  timeline: Timeline,
  entry: Entry,
  pen: Name,
  heads: PenHeads,
) -> Action {
  :recount(Recount {
    pen,
    heads,
    parts: timeline.parts_of(entry.0),
    contradicts_another: contradicts_another(layout, timeline, entry),
  })
}

// Only a difference in a sighting's own stretch, or a doubt, reaches a pen that was recounted.
fn reach_of(shift: Shift, kind: Kind, stretch: ReportId?, is_double: Bool) -> Reach {
  if is_double or shift.differences.has((kind, stretch)) { :both_pens } else { :unrecounted_pens }
}

// What an entry does to the pens. A sighting moves its animals if its helper's tally is the one
// that's counted, and marks the pens if its shift's tallies differ on its kind, or it may count
// twice.
pub spec fn steps_for(layout: Layout, timeline: Timeline, shifts: [Shift], entry: Entry) -> [Step] {
  claim every step in result { step.id == entry.0 and step.at == entry.1.at }
  claim result.is_empty() or entry.1.event is not :shift(_, _)

  (id, at) = (entry.0, entry.1.at)
  match entry.1.event {
    :merge(from, into) => [Step { at, id, action: :merge(from, into) }]
    :recount(pen, heads) => [
      Step { at, id, action: recount_in(layout, timeline, entry, pen, heads) },
    ]
    :shift(_, _) | :part(_, _, _) => []
    :pass(name, kind, heads) => {
      gate = layout.gates.get(name) else return []
      index =
        shifts.find_where(it => is_part_of(timeline, entry, it.gate, it.begun_by)) else return []
      shift = shifts[index]
      reach =
        reach_of(shift, kind, stretch_of(layout, timeline, entry), may_count_twice(timeline, entry))
      (if shift.counts(id.helper) {
        [Step { at, id, action: :move(gate, kind, heads) }]
      } else {
        []
      })
        + if shift.disputes(kind) or may_count_twice(timeline, entry) {
          [Step { at, id, action: :dispute(name, gate, reach) }]
        } else {
          []
        }
    }
  }
}

// The steps of the first `size` entries, in the timeline's order.
pub spec fn script(layout: Layout, timeline: Timeline, shifts: [Shift], size: Int) -> [Step] {
  require 0 <= size <= timeline.entries.size

  timeline.entries[..size].flat_map(entry => steps_for(layout, timeline, shifts, entry))
}

// Whether each shift's tallies have been compared in every stretch.
pub spec fn are_compared(layout: Layout, timeline: Timeline, shifts: [Shift]) -> Bool {
  any stretches: Stretches {
    divides(layout, timeline, stretches) and every shift in shifts { shift.is_compared(stretches) }
  }
}

// The layout has to have every gate that the timeline names.
pub fn replay(layout: Layout, timeline: Timeline) -> Roundup {
  // The total is what came in less what went out, by one helper's tally for each shift. No move
  // between pens, no merger and no recount has any part in it.
  claim result.total() == result.shifts.sum(shift => gain_in(layout, shift))
  claim has_shifts(timeline, result.shifts) and are_compared(layout, timeline, result.shifts)
  claim are_doubles(timeline, result.doubles)
  claim are_hidden(layout, timeline, result.corral, result.strays)
  claim result.leftovers.is_empty()
    or any entry in timeline.entries { entry.1.event is :recount(_, _) }

  // Each pen's animals, shortages and disputes come from taking every entry once, in its place. Its
  // only other disputes are about the strays that it hides, or that were left over.
  spec in_order = script(layout, timeline, result.shifts, timeline.entries.size)
  claim give_counts(in_order, result.corral)
  claim every pen: Name, source: Source {
    result.corral.is_disputed(pen, source)
      == (is_disputed_after(in_order, pen, source)
        or hides_stray(layout, timeline, result.corral, pen, source)
        or has_leftover(result.leftovers, pen, source))
  }

  var steps = mergers_and_recounts(layout, timeline)
  steps.reserve(timeline.entries.size)
  stretches = divide(layout, timeline)
  (shifts, roster) = compared_shifts(timeline, stretches)
  doubles = find_doubles(timeline, roster)
  proof pens_come_first(layout, timeline, shifts)
  for done, shift in shifts {
    // The steps so far are those of the mergers, the recounts and the shifts that are done, each
    // once.
    invariant are_gathered(layout, timeline, shifts, done, steps)
    invariant steps.sum(step => step.gain()) == shifts[..done].sum(each => gain_in(layout, each))

    gate = layout.gates.get(shift.gate) else panic("an observation's gate is in the layout")
    spec added =
      moves_in(shift, gate) + disputes_in(shift, gate, stretches, doubles, shift.tallies.size)
    proof steps_of_a_shift(layout, timeline, shifts, done, gate, stretches, doubles)
    proof one_more_shift(layout, timeline, shifts, done, added, steps)
    steps.append(moves(shift, gate))
    steps.append(disputes(shift, gate, stretches, doubles))
  }

  spec gathered = steps
  sort(edit steps)
  proof sorted_is_script(layout, timeline, shifts, gathered, steps)
  var (corral, findings) = run(steps)
  strays = dispute_hidden(layout, timeline, edit corral)
  leftovers = dispute_leftovers(layout, timeline, roster, doubles, edit corral)
  Roundup { corral, findings, shifts, doubles, strays, leftovers }
}

fn compared_shifts(timeline: Timeline, stretches: Stretches) -> (List<Shift>, Roster) {
  from timeline

  claim has_shifts(timeline, result.0) and every shift in result.0 { shift.is_compared(stretches) }
  claim result.1.covers(timeline, timeline.entries.size)

  var (shifts, roster) = sort_into_shifts(timeline)
  for edit shift in shifts { shift.compare_stretches(stretches) }

  (shifts, roster)
}

fn mergers_and_recounts(layout: Layout, timeline: Timeline) -> List<Step> {
  claim result.sum(step => step.gain()) == 0
  claim result == timeline.entries.filter_map(entry => step_in_pens(layout, timeline, entry))

  contradictions = find_contradictions(layout, timeline)
  var steps = List<Step>()
  for (id, observation) in timeline.entries {
    action: Action = match observation.event {
      :merge(from, into) => :merge(from, into)
      :recount(pen, heads) => :recount(Recount {
        pen,
        heads,
        parts: timeline.parts_of(id),
        contradicts_another: contradictions.has(id),
      })
      :pass(_, _, _) | :shift(_, _) | :part(_, _, _) => continue
    }

    steps.push(Step { at: observation.at, id, action })
  }

  steps
}

fn moves(shift: Shift, gate: Gate) -> List<Step> {
  claim result.sum(step => step.gain()) == gain_at(gate, shift.counted_heads())
  claim result == moves_in(shift, gate)

  tally = shift.counted() else return []
  tally.sightings.map(seen => Step {
    at: seen.at,
    id: seen.id,
    action: :move(gate, seen.kind, seen.heads),
  })
}

// Any sighting of a disputed kind may be the wrong one, whether or not its tally is counted, and so
// may one of the doubles. Each is a step of its own, so that the dispute follows those animals
// through later mergers.
fn disputes(shift: Shift, gate: Gate, stretches: Stretches, doubles: Doubts) -> List<Step> {
  claim result.sum(step => step.gain()) == 0
  claim result == disputes_in(shift, gate, stretches, doubles, shift.tallies.size)

  var steps = List<Step>()
  for done, tally in shift.tallies {
    invariant steps == disputes_in(shift, gate, stretches, doubles, done)

    for at, seen in tally.sightings {
      invariant steps
        == disputes_in(shift, gate, stretches, doubles, done) + tally.sightings[..at].filter_map(
          each => dispute_of(shift, gate, stretches, doubles, each)
        )

      is_double = doubles.has(seen.id)
      if is_double or shift.disputes(seen.kind) {
        reach = reach_of(shift, seen.kind, stretches.get(seen.id), is_double)
        steps.push(Step { at: seen.at, id: seen.id, action: :dispute(shift.gate, gate, reach) })
      }
    }
  }

  steps
}
