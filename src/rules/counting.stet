// Two helpers watching one gate never double its count. This states that from the helpers' reports,
// and not from the shifts that a replay sorts them into.
import ../layout { Layout, outside }
import ../replay { gain_in, replay }
import ../reports { Name }
import ../roster
import ../shift { Shift }
import ../timeline { Entry, Timeline }

part proofs/counting

// How many animals a helper says went through a gate.
spec fn reported_by(helper: Name, gate: Name, entries: [Entry]) -> Int {
  entries.sum(((id, observation)) => {
    if id.helper == helper and observation.event is :pass(it, _, heads) and it == gate {
      heads
    } else {
      0
    }
  })
}

// Whether an entry is a sighting at the entrance, or else is only about the pens.
spec fn is_at_entrance_or_inside(layout: Layout, entrance: Name, entry: Entry) -> Bool {
  match entry.1.event {
    :pass(gate, _, _) => gate == entrance or is_between_pens(layout, gate)
    :shift(gate, _) => is_between_pens(layout, gate)
    :merge(_, _) | :recount(_, _) | :part(_, _, _) => true
  }
}

spec fn is_between_pens(layout: Layout, name: Name) -> Bool {
  layout.gates.get(name) is some(gate) and gate.from != outside and gate.to != outside
}

// However many helpers watch the entrance, and however the animals are then moved, merged and
// recounted, the total is the most that any one of those helpers saw.
pub proof fn watchers_never_add_up(layout: Layout, timeline: Timeline, entrance: Name) {
  require layout.gates.get(entrance) is some(gate) and gate.from == outside and gate.to != outside
  require every entry in timeline.entries { is_at_entrance_or_inside(layout, entrance, entry) }
  claim if replay(layout, timeline) returns roundup {
    is_most_reported(roundup.total(), entrance, timeline.entries)
  }

  if replay(layout, timeline) returns roundup {
    only_the_entrance_counts(layout, timeline, entrance, roundup.shifts)
  }
}

spec fn is_most_reported(total: Int, gate: Name, entries: [Entry]) -> Bool {
  (any helper: Name { total == reported_by(helper, gate, entries) })
    and every helper: Name { total >= reported_by(helper, gate, entries) }
}
