// Decides whether a pen is ready for release.

import ./corral { Corral, Pen }
import ./layout { Layout }
import ./reports { Kind, Name, Source }

// A pen has the first of these that applies.
pub type Status =
  | working   // It isn't a family's pen.
  | disputed  // Two helpers differ about its animals, one is in doubt, or a recount is unfinished.
  | mixed     // It holds an animal that isn't the family's.
  | short     // An animal left that nobody saw come in, so there may be others.
  | empty
  | ready

pub fn status(layout: Layout, name: Name, pen: Pen) -> Status {
  // Nobody drives off with someone else's animal, or with a count that's in question. Nor is a
  // family kept waiting for no reason.
  claim (result is :ready)
    == (layout.family_pens.get(name) is some(family)
      and pen.disputes.is_empty()
      and pen.short.is_empty()
      and not pen.held.is_empty()
      and every kind, _ in pen.held.counts { layout.earmarks.get(kind.earmark) == family })

  if not layout.family_pens.has(name) { return :working }
  if not pen.disputes.is_empty() { return :disputed }
  if pen.held.counts.any((kind, _) => layout.is_stray(name, kind)) { return :mixed }
  if not pen.short.is_empty() { return :short }
  if pen.held.is_empty() { :empty } else { :ready }
}

// What it takes for a pen to be ready, in terms of what the corral holds.
pub spec fn is_ready(layout: Layout, corral: Corral, name: Name) -> Bool {
  layout.family_pens.get(name) is some(family)
    and (any kind: Kind { corral.held(name, kind) > 0 })
    and (every kind: Kind {
      if corral.held(name, kind) > 0 { layout.earmarks.get(kind.earmark) == family }
    })
    and (every kind: Kind { corral.short(name, kind) == 0 })
    and every source: Source { not corral.is_disputed(name, source) }
}

pub proof fn status_goes_by_the_corral(layout: Layout, corral: Corral, name: Name) {
  claim (status(layout, name, corral.pen(name)) is :ready) == is_ready(layout, corral, name)

  pen = corral.pen(name)
  prove pen.held.is_empty() == not any kind: Kind { pen.held.count(kind) > 0 }
  prove pen.short.is_empty() == every kind: Kind { pen.short.count(kind) == 0 }
  prove pen.disputes.is_empty() == every source: Source { not pen.disputes.has(source) }
  prove every kind: Kind { pen.held.count(kind) == corral.held(name, kind) }
  prove every kind: Kind { pen.short.count(kind) == corral.short(name, kind) }
}
