// The things that happen to the pens, and what they come to when they're taken in order.
import ./corral { Corral }
import ./layout { Gate, outside }
import ./parts { count_in, heads_in }
import ./recounts { Finding, Recount, makeup }
import ./reports { Heads, Kind, Name, ReportId, Source }

pub data Step { at: Moment, id: ReportId, action: Action }

pub type Action =
  | move(Gate, Kind, Heads)
  | merge(from: Name, into: Name)
  | recount(Recount)
  | dispute(name: Name, gate: Gate, reach: Reach)

// Which of a gate's pens a dispute is about. A pen that has had a whole recount is spared the
// differences of other stretches, or old slips would come back with each new sighting.
pub type Reach = both_pens | unrecounted_pens

// How much the total grows when animals pass a gate, which is 0 for a gate between two pens.
pub spec fn gain_at(gate: Gate, heads: Int) -> Int {
  (if gate.from == outside { heads } else { 0 }) - (if gate.to == outside { heads } else { 0 })
}

pub spec fn Step.gain(self) -> Int {
  if @action is :move(gate, _, heads) { gain_at(gate, heads) } else { 0 }
}

// A sighting's move comes before its dispute, though either order would leave the same pens.
pub spec fn Step.is_before(self, other: Step) -> Bool {
  (@at, @id.helper[..], @id.number, @action is :dispute(_, _, _))
    < (other.at, other.id.helper[..], other.id.number, other.action is :dispute(_, _, _))
}

// How many animals of a kind a pen holds after these steps.
pub spec fn held_after(steps: [Step], pen: Name, kind: Kind) -> Int {
  claim result >= 0

  last = steps.last() else return 0
  earlier = steps[..steps.size - 1]
  held = held_after(earlier, pen, kind)
  match last.action {
    :move(gate, moved, heads) if moved == kind and pen != outside => (if pen == gate.from {
      max(held - heads, 0)
    } else {
      held
    }) + if pen == gate.to { heads } else { 0 }
    :merge(from, into) => (if pen == from { 0 } else { held })
      + if pen == into { held_after(earlier, from, kind) } else { 0 }
    :recount(it) if it.pen == pen and it.is_whole() => count_in(it.parts, kind)
    else => held
  }
}

// How many animals of a kind have left a pen, or one that was merged into it, without being there.
pub spec fn short_after(steps: [Step], pen: Name, kind: Kind) -> Int {
  claim result >= 0

  last = steps.last() else return 0
  earlier = steps[..steps.size - 1]
  short = short_after(earlier, pen, kind)
  match last.action {
    :move(gate, moved, heads) if moved == kind and pen != outside and pen == gate.from =>
      short + max(heads - held_after(earlier, pen, kind), 0)
    :merge(from, into) => (if pen == from { 0 } else { short })
      + if pen == into { short_after(earlier, from, kind) } else { 0 }
    :recount(it) if it.pen == pen and it.is_whole() => 0
    else => short
  }
}

pub spec fn is_recounted(steps: [Step], pen: Name) -> Bool {
  any step in steps {
    step.action is :recount(it) and it.pen == pen and it.is_whole()
  }
}

// Whether a pen is marked with a gate's or a recount's dispute after these steps.
pub spec fn is_disputed_after(steps: [Step], pen: Name, source: Source) -> Bool {
  last = steps.last() else return false
  earlier = steps[..steps.size - 1]
  was_disputed = is_disputed_after(earlier, pen, source)
  match last.action {
    :dispute(name, ends, reach) => was_disputed
      or (source == :gate(name)
        and pen != outside
        and (pen == ends.from or pen == ends.to)
        and (reach is :both_pens or not is_recounted(earlier, pen)))
    :merge(from, into) =>
      (pen != from and was_disputed) or (pen == into and is_disputed_after(earlier, from, source))
    :recount(it) if it.pen == pen => if it.is_whole() {
      it.contradicts_another and source == :recount(last.id)
    } else {
      was_disputed or source == :recount(last.id)
    }
    :recount(_) | :move(_, _, _) => was_disputed
  }
}

pub spec fn give_counts(steps: [Step], corral: Corral) -> Bool {
  (every pen: Name, kind: Kind { corral.held(pen, kind) == held_after(steps, pen, kind) })
    and every pen: Name, kind: Kind { corral.short(pen, kind) == short_after(steps, pen, kind) }
}

pub spec fn lead_to(steps: [Step], corral: Corral) -> Bool {
  give_counts(steps, corral) and every pen: Name, source: Source {
    corral.is_disputed(pen, source) == is_disputed_after(steps, pen, source)
  }
}

pub fn sort(edit steps: List<Step>) {
  claim is_permutation(steps, old steps)
  claim steps.sorted((a, b) => a.is_before(b))

  steps.sort_by(
    step => (step.at, step.id.helper[..], step.id.number, step.action is :dispute(_, _, _))
  )
}

pub spec fn found_by(findings: [Finding]) -> Int { findings.sum(finding => finding.change()) }

pub fn run(steps: [Step]) -> (Corral, List<Finding>) {
  claim result.0.sum_of_pens() == steps.sum(step => step.gain()) + found_by(result.1)
  claim lead_to(steps, result.0)

  var corral = Corral(), findings = List<Finding>(), recounted = Set<Name>()
  for done, step in steps {
    invariant corral.sum_of_pens() == steps[..done].sum(each => each.gain()) + found_by(findings)
    invariant lead_to(steps[..done], corral)
    invariant every pen: Name { recounted.has(pen) == is_recounted(steps[..done], pen) }

    match step.action {
      :move(gate, kind, heads) => corral.move(gate.from, gate.to, kind, heads)
      :merge(from, into) => corral.merge(from, into)
      :recount(recount) => {
        findings.push(take_recount(edit corral, step.id, recount))
        if recount.is_whole() { recounted.add(recount.pen) }
      }
      :dispute(name, gate, reach) => {
        if reach.covers(gate.from, recounted) { corral.dispute(gate.from, :gate(name)) }
        if reach.covers(gate.to, recounted) { corral.dispute(gate.to, :gate(name)) }
      }
    }
  }

  (corral, findings)
}

fn Reach.covers(self, end: Name, recounted: Set<Name>) -> Bool {
  end != outside and (self is :both_pens or not recounted.has(end))
}

fn take_recount(edit corral: Corral, id: ReportId, recount: Recount) -> Finding {
  // An unfinished recount changes no count and clears nothing.
  claim if not recount.is_whole() {
    corral.has_counts_of(old corral) and every pen: Name, source: Source {
      if (old corral).is_disputed(pen, source) { corral.is_disputed(pen, source) }
    }
  }

  pen = recount.pen
  if not recount.is_whole() {
    corral.dispute(pen, :recount(id))  // A missing part may be a stray.
    return Finding { id, pen, outcome: :unfinished(heads_in(recount.parts), recount.heads) }
  }

  change = corral.recount(pen, makeup(recount.parts))
  if recount.contradicts_another { corral.dispute(pen, :recount(id)) }
  Finding { id, pen, outcome: :whole(change) }
}
