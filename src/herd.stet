// A group of animals, counted by kind.
import ./reports { Kind }

pub type Herd { pub readonly counts: Map<Kind, Int> = Map(), pub readonly heads: Int = 0 }
  claim @heads == @counts.values().sum()
  claim every _, count in @counts { count > 0 }

pub fn Herd.new() -> Herd { Herd {} }

pub fn Herd.count(self, kind: Kind) -> Int { @counts.get(kind) else 0 }

pub fn Herd.is_empty(self) -> Bool {
  claim result == every kind: Kind { @count(kind) == 0 }

  @counts.is_empty()
}

pub fn Herd.add(edit self, kind: Kind, heads: Int) {
  require heads > 0
  claim @heads == old @heads + heads
  claim every other: Kind {
    @count(other) == (old self).count(other) + if other == kind { heads } else { 0 }
  }

  @counts[kind] = @count(kind) + heads
  @heads += heads
}

// Removes as many as there are, up to `heads`, and returns how many were missing.
pub fn Herd.remove(edit self, kind: Kind, heads: Int) -> Int {
  require heads > 0
  claim result == max(heads - (old self).count(kind), 0)
  claim @heads == old @heads - (heads - result)
  claim every other: Kind {
    @count(other) == (old self).count(other) - if other == kind { heads - result } else { 0 }
  }

  present = @count(kind)
  removed = min(present, heads)
  if removed == present { @counts.swap_remove(kind) } else { @counts[kind] = present - removed }
  @heads -= removed
  heads - removed
}

pub fn Herd.add_all(edit self, take other: Herd) {
  claim @heads == old @heads + other.heads
  claim every kind: Kind { @count(kind) == (old self).count(kind) + other.count(kind) }

  // Go through the smaller of the two, so that a long series of mergers stays fast.
  var smaller = other
  if smaller.counts.size > @counts.size { swap(edit self, edit smaller) }

  spec larger = self
  for at in 0..smaller.counts.size {
    invariant @heads == larger.heads + smaller.counts.values()[..at].sum()
    invariant every kind: Kind {
      @count(kind)
        == larger.count(kind)
          + if smaller.counts.position(kind) is some(i) and i < at {
            smaller.count(kind)
          } else {
            0
          }
    }

    @add(smaller.counts.key_at(at), smaller.counts.value_at(at))
  }
}
