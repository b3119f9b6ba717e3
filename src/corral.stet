// The animals in each pen, and what can happen to them: a move, a merger, a recount or a dispute.
import ./herd { Herd }
import ./layout { outside }
import ./reports { Heads, Kind, Name, Source }

// `short` is the animals that were seen leaving when the pen had no such animal, which means that a
// report is late or wrong. A later arrival doesn't cancel one, since it's a different animal.
pub type Pen {
  pub readonly held: Herd = Herd(),
  pub readonly short: Herd = Herd(),
  pub readonly disputes: Set<Source> = Set(),
}

// What the pen adds to the total. An animal that it's short of is counted in the pen that it went
// to.
pub fn Pen.balance(self) -> Int { @held.heads - @short.heads }

fn Pen.let_out(edit self, kind: Kind, heads: Heads) {
  missing = @held.remove(kind, heads)
  if missing > 0 { @short.add(kind, missing) }
}

fn Pen.take_in(edit self, take other: Pen) {
  Pen { held, short, disputes } = take other
  @held.add_all(held)
  @short.add_all(short)

  // Thousands of recounts can each leave a dispute, so go through the smaller set.
  var smaller = disputes
  if smaller.size > @disputes.size { swap(edit @disputes, edit smaller) }
  @disputes.add_all(smaller)
}

// A pen that nothing has happened to has no entry.
pub type Corral { pens: Map<Name, Pen> = Map() }

pub fn Corral.new() -> Corral { Corral {} }

pub fn Corral.pen(self, name: Name) -> Pen {
  claim every kind: Kind { result.held.count(kind) == @held(name, kind) }
  claim every kind: Kind { result.short.count(kind) == @short(name, kind) }
  claim every source: Source { result.disputes.has(source) == @is_disputed(name, source) }

  @pens.get(name) else Pen {}
}

pub spec fn Corral.sum_of_pens(self) -> Int {
  @pens.values().sum(pen => pen.held.heads - pen.short.heads)
}

pub spec fn Corral.held(self, name: Name, kind: Kind) -> Int {
  if @pens.get(name) is some(pen) { pen.held.count(kind) } else { 0 }
}

pub spec fn Corral.short(self, name: Name, kind: Kind) -> Int {
  if @pens.get(name) is some(pen) { pen.short.count(kind) } else { 0 }
}

pub spec fn Corral.is_disputed(self, name: Name, source: Source) -> Bool {
  @pens.get(name) is some(pen) and pen.disputes.has(source)
}

pub fn Corral.holds(self, name: Name, kind: Kind) -> Bool {
  claim result == (@held(name, kind) != 0)

  @pens.get(name) is some(pen) and pen.held.count(kind) > 0
}

pub spec fn Corral.has_counts_of(self, other: Corral) -> Bool {
  @sum_of_pens() == other.sum_of_pens()
    and (every pen: Name, kind: Kind { @held(pen, kind) == other.held(pen, kind) })
    and every pen: Name, kind: Kind { @short(pen, kind) == other.short(pen, kind) }
}

// Whether a pen is at this end of a gate.
spec fn is_end(pen: Name, end: Name) -> Bool { pen == end and end != outside }

pub fn Corral.balance(self) -> Int {
  claim result == @sum_of_pens()

  var total = 0
  for _, pen in @pens { total += pen.balance() }

  total
}

// The animals always arrive, even if the pen that they left didn't have them. Otherwise a late
// report could hide another family's animal.
pub fn Corral.move(edit self, from: Name, to: Name, kind: Kind, heads: Heads) {
  // The total changes only when animals come in from outside or go out.
  claim @sum_of_pens()
    == (old self).sum_of_pens()
      + (if from == outside { heads } else { 0 })
      - (if to == outside { heads } else { 0 })

  // The pen that they leave loses as many as it had, and the pen that they enter gains them all.
  claim every pen: Name, other: Kind {
    @held(pen, other)
      == (old self).held(pen, other)
        - (if is_end(pen, from) and other == kind {
          min(heads, (old self).held(pen, kind))
        } else {
          0
        })
        + if is_end(pen, to) and other == kind { heads } else { 0 }
  }

  // The pen that they leave is short of those that it didn't have, and no shortage is ever made up.
  claim every pen: Name, other: Kind {
    @short(pen, other)
      == (old self).short(pen, other)
        + if is_end(pen, from) and other == kind {
          max(heads - (old self).held(from, kind), 0)
        } else {
          0
        }
  }

  claim every pen: Name, source: Source {
    @is_disputed(pen, source) == (old self).is_disputed(pen, source)
  }

  if from != outside { @pens.get_or_insert(from, Pen {}).let_out(kind, heads) }
  if to != outside { @pens.get_or_insert(to, Pen {}).held.add(kind, heads) }
}

// Empties one pen into another. The first can then be used again.
pub fn Corral.merge(edit self, from: Name, into: Name) {
  claim @sum_of_pens() == (old self).sum_of_pens()
  claim every pen: Name, kind: Kind {
    @held(pen, kind)
      == (if pen == from { 0 } else { (old self).held(pen, kind) })
        + if pen == into { (old self).held(from, kind) } else { 0 }
  }

  claim every pen: Name, kind: Kind {
    @short(pen, kind)
      == (if pen == from { 0 } else { (old self).short(pen, kind) })
        + if pen == into { (old self).short(from, kind) } else { 0 }
  }

  // A merger doesn't hide a dispute, or invent one.
  claim every pen: Name, source: Source {
    @is_disputed(pen, source)
      == if pen == into {
        (old self).is_disputed(from, source) or (old self).is_disputed(into, source)
      } else {
        pen != from and (old self).is_disputed(pen, source)
      }
  }

  emptied = @pens.swap_remove(from) else return
  @pens.get_or_insert(into, Pen {}).take_in(emptied)
}

// Puts what was counted in place of all that's known of a pen. Returns the change in its balance.
pub fn Corral.recount(edit self, name: Name, take counted: Herd) -> Int {
  claim @sum_of_pens() == (old self).sum_of_pens() + result
  claim every pen: Name, kind: Kind {
    @held(pen, kind) == if pen == name { counted.count(kind) } else { (old self).held(pen, kind) }
  }

  claim every pen: Name, kind: Kind {
    @short(pen, kind) == if pen == name { 0 } else { (old self).short(pen, kind) }
  }

  claim every pen: Name, source: Source {
    @is_disputed(pen, source) == (pen != name and (old self).is_disputed(pen, source))
  }

  change = counted.heads - (@pens.get(name)?.balance() else 0)
  @pens[name] = Pen { held: counted }
  change
}

// Notes that there's a question about a pen's animals, as seen at a gate or in a recount.
pub fn Corral.dispute(edit self, pen: Name, source: Source) {
  claim @has_counts_of(old self)
  claim every name: Name, other: Source {
    @is_disputed(name, other)
      == ((old self).is_disputed(name, other) or (name == pen and other == source))
  }

  @pens.get_or_insert(pen, Pen {}).disputes.add(source)
}
