// Files each part under the recount that it names, whenever either was reported.
import ./reports { Heads, Kind, ReportId }
import ./timeline { Entry }

// Some of a recount's animals. `index` is that of the part's own report in the timeline.
pub data Part { index: Int, kind: Kind, heads: Heads }

// A key needn't be a recount's, since a part may name any of its helper's numbers.
pub type Parts = Map<ReportId, List<Part>>

pub spec fn is_part_for(entry: Entry, recount: ReportId) -> Bool {
  entry.1.event is :part(number, _, _)
    and number == recount.number
    and entry.0.helper == recount.helper
}

spec fn describes(entries: [Entry], recount: ReportId, part: Part) -> Bool {
  entry = entries.get(part.index) else return false
  is_part_for(entry, recount)
    and entry.1.event is :part(_, kind, heads)
    and kind == part.kind
    and heads == part.heads
}

// Whether each recount has just the parts that name it, each once.
pub spec fn are_filed(entries: [Entry], parts: Parts) -> Bool {
  opaque

  (every recount, filed in parts {
    filed.all_distinct(part => part.index)
      and every part in filed { describes(entries, recount, part) }
  })
    and every i in 0..entries.size, recount: ReportId {
      if is_part_for(entries[i], recount) {
        parts.get(recount) is some(filed) and any part in filed { part.index == i }
      }
    }
}

// How many animals the reports of a recount's parts have in all.
pub spec fn heads_reported(entries: [Entry], recount: ReportId) -> Int {
  entries.sum(entry => if is_part_for(entry, recount) and entry.1.event is :part(_, _, heads) {
    heads
  } else {
    0
  })
}

pub spec fn count_reported(entries: [Entry], recount: ReportId, kind: Kind) -> Int {
  entries.sum(
    entry => if is_part_for(entry, recount)
        and entry.1.event is :part(_, it, heads)
        and it == kind {
      heads
    } else {
      0
    }
  )
}

// Whether each recount's parts come to what was reported, in all and kind by kind.
pub spec fn add_up(entries: [Entry], parts: Parts) -> Bool {
  opaque

  (every recount: ReportId {
    heads_in(filed_under(parts, recount)) == heads_reported(entries, recount)
  })
    and every recount: ReportId, kind: Kind {
      count_in(filed_under(parts, recount), kind) == count_reported(entries, recount, kind)
    }
}

pub fn filed_under(parts: Parts, recount: ReportId) -> [Part] { parts.get(recount) else return [] }

pub fn file_parts(entries: [Entry]) -> Parts {
  claim are_filed(entries, result) and add_up(entries, result)

  var parts = Map<ReportId, List<Part>>()
  for index, (id, observation) in entries {
    invariant are_filed(entries[..index], parts)
    invariant add_up(entries[..index], parts)

    if observation.event is :part(number, kind, heads) {
      parts.get_or_insert(ReportId { helper: id.helper, number }, [])
        .push(Part { index, kind, heads })
    }
  }

  parts
}

pub fn heads_in(parts: [Part]) -> Int { parts.sum(part => Int(part.heads)) }

pub spec fn count_in(parts: [Part], kind: Kind) -> Int {
  claim result >= 0

  parts.sum(part => if part.kind == kind { part.heads } else { 0 })
}
