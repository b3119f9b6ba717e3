// Works out the pens from all of the reports, taken in the order that things happened. Nothing
// carries over from one replay to the next, so a late report falls into its place like any other.
import ./corral { Corral }
import ./layout { Gate, Layout }
import ./roster { has_shifts, sort_into_shifts }
import ./shift { Shift }
import ./steps { Step, gain_at, run, sort }
import ./timeline { Timeline }

pub data Roundup { corral: Corral, shifts: List<Shift> }

pub spec fn gain_in(layout: Layout, shift: Shift) -> Int {
  gate = layout.gates.get(shift.gate) else return 0
  gain_at(gate, shift.counted_heads())
}

// The layout has to have every gate that the timeline names.
pub fn replay(layout: Layout, take timeline: Timeline) -> Roundup {
  // The total is what came in less what went out, by one helper's tally for each shift. No move
  // between pens and no merger has any part in it.
  claim result.corral.sum_of_pens() == result.shifts.sum(shift => gain_in(layout, shift))
  claim has_shifts(old timeline, result.shifts)

  var steps = mergers(timeline)
  shifts = sort_into_shifts(timeline)
  for done, shift in shifts {
    invariant steps.sum(step => step.gain()) == shifts[..done].sum(each => gain_in(layout, each))

    gate = layout.gates.get(shift.gate) else panic("an observation's gate is in the layout")
    steps.append(moves(shift, gate))
    steps.append(disputes(shift, gate))
  }

  sort(edit steps)
  Roundup { corral: run(steps), shifts }
}

fn mergers(timeline: Timeline) -> List<Step> {
  claim result.sum(step => step.gain()) == 0

  var steps = List<Step>()
  for (id, observation) in timeline.entries {
    if observation.event is :merge(from, into) {
      steps.push(Step { at: observation.at, id, action: :merge(from, into) })
    }
  }

  steps
}

fn moves(shift: Shift, gate: Gate) -> List<Step> {
  claim result.sum(step => step.gain()) == gain_at(gate, shift.counted_heads())

  tally = shift.counted() else return []
  tally.sightings.map(seen => Step {
    at: seen.at,
    id: seen.id,
    action: :move(gate, seen.kind, seen.heads),
  })
}

// Any sighting of a disputed kind may be the wrong one, whether or not its tally is counted. Each
// is a step of its own, so that the dispute follows those animals through later mergers.
fn disputes(shift: Shift, gate: Gate) -> List<Step> {
  claim result.sum(step => step.gain()) == 0

  var steps = List<Step>()
  for tally in shift.tallies {
    for seen in tally.sightings {
      if shift.disputes(seen.kind) {
        steps.push(Step { at: seen.at, id: seen.id, action: :dispute(shift.gate, gate) })
      }
    }
  }

  steps
}
