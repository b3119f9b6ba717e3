// Applies the corrections to the observations that they name.
import ./reports { Correction, Name, Observation, Report, ReportId }

// Whether its helper has corrected the same report again. That goes by their numbers, which keep
// their order even if the helper's clock is set back.
spec fn is_superseded(
  entry: (ReportId, Correction),
  corrections: [(ReportId, Correction)],
) -> Bool {
  any (id, correction) in corrections {
    id.helper == entry.0.helper
      and correction.target == entry.1.target
      and id.number > entry.0.number
  }
}

spec fn current(corrections: [(ReportId, Correction)]) -> [(ReportId, Correction)] {
  corrections.filter(entry => not is_superseded(entry, corrections))
}

// Of different helpers' corrections, the last to be made wins. Their ids only settle a tie.
spec fn overrules(a: (ReportId, Correction), b: (ReportId, Correction)) -> Bool {
  (a.1.at, a.0.helper[..], a.0.number) > (b.1.at, b.0.helper[..], b.0.number)
}

spec fn corrections_in(reports: [(ReportId, Report)]) -> [(ReportId, Correction)] {
  reports.filter_map(((id, report)) => if report is :correction(it) { (id, it) } else { none })
}

spec fn observations_in(reports: [(ReportId, Report)]) -> [(ReportId, Observation)] {
  reports.filter_map(((id, report)) => if report is :observation(it) { (id, it) } else { none })
}

// Whether the correction that wins for a report gives it this replacement.
spec fn is_last_word(
  corrections: [(ReportId, Correction)],
  target: ReportId,
  replacement: Observation?,
) -> Bool {
  any winner in corrections {
    winner.1.target == target
      and winner.1.replacement == replacement
      and every rival in corrections { rival.1.target != target or not overrules(rival, winner) }
  }
}

// Whether this is what a report says once it's corrected. The order of the list has no part in it.
pub spec fn stands(reports: [(ReportId, Report)], id: ReportId, observation: Observation) -> Bool {
  any (reported, original) in observations_in(reports) {
    reported == id
      and if corrections_in(reports).any(entry => entry.1.target == id) {
        is_last_word(current(corrections_in(reports)), id, observation)
      } else {
        observation == original
      }
  }
}

// Returns the observations as they now stand. One that's been replaced keeps its id, so it stays in
// the tally of the helper who first reported it.
pub fn apply(reports: [(ReportId, Report)]) -> List<(ReportId, Observation)> {
  proved require reports.all_distinct(entry => entry.0)
  claim result.all_distinct(entry => entry.0)
  claim every (id, observation) in result { stands(reports, id, observation) }
  claim every id: ReportId, observation: Observation {
    if stands(reports, id, observation) { result.has((id, observation)) }
  }

  var corrections = List<(ReportId, Correction)>(), standing = List<(ReportId, Observation)>()
  for done, (id, report) in reports {
    invariant corrections == corrections_in(reports[..done])
    invariant standing == observations_in(reports[..done])

    match report {
      :observation(observation) => standing.push((id, observation))
      :correction(correction) => corrections.push((id, correction))
    }
  }

  drop_superseded(edit corrections)
  latest = last_words(corrections)
  replace_observations(edit standing, latest)
  standing
}

fn drop_superseded(edit corrections: List<(ReportId, Correction)>) {
  proved require corrections.all_distinct(entry => entry.0)
  claim corrections == current(old corrections) and corrections.all_distinct(entry => entry.0)
  claim every entry in old corrections { corrections.any(kept => kept.1.target == entry.1.target) }

  var highest = Map<(Name, ReportId), Int>()
  for done, (id, correction) in corrections {
    invariant every entry in corrections[..done] {
      highest.get((entry.0.helper, entry.1.target)) is some(number) and number >= entry.0.number
    }

    invariant every key, number in highest {
      any entry in corrections {
        key == (entry.0.helper, entry.1.target) and number == entry.0.number
      }
    }

    edit so_far = highest.get_or_insert((id.helper, correction.target), id.number)
    so_far = max(so_far, id.number)
  }

  prove every entry in corrections {
    (highest.get((entry.0.helper, entry.1.target)) == entry.0.number)
      == not is_superseded(entry, corrections)
  }

  corrections.retain(((id, correction)) => highest.get((id.helper, correction.target)) == id.number)
}

// Returns what each corrected report should have said, which is none if it was taken back.
fn last_words(take corrections: List<(ReportId, Correction)>) -> Map<ReportId, Observation?> {
  proved require corrections.all_distinct(entry => entry.0)
  claim every target: ReportId {
    result.has(target) == (old corrections).any(entry => entry.1.target == target)
  }

  claim every target: ReportId, replacement: Observation? {
    (result.get(target) is some(word) and word == replacement)
      == is_last_word(old corrections, target, replacement)
  }

  corrections.sort_by(((id, correction)) => (correction.at, id.helper[..], id.number))
  prove every j in 0..corrections.size {
    every i in 0..j { overrules(corrections[j], corrections[i]) }
  }

  var latest = Map<ReportId, Observation?>()
  for done, (_, correction) in corrections {
    invariant every target: ReportId {
      match corrections[..done].find_last_where(entry => entry.1.target == target) {
        some(last) => latest.get(target) is some(word) and word == corrections[last].1.replacement
        none => not latest.has(target)
      }
    }

    latest[correction.target] = correction.replacement
  }

  prove every target: ReportId, replacement: Observation? {
    (latest.get(target) is some(word) and word == replacement)
      == is_last_word(corrections, target, replacement)
  }

  latest
}

fn replace_observations(
  edit standing: List<(ReportId, Observation)>,
  latest: Map<ReportId, Observation?>,
) {
  proved require standing.all_distinct(entry => entry.0)
  claim standing.all_distinct(entry => entry.0)
  claim every (id, observation) in standing {
    any (reported, original) in old standing {
      reported == id and (latest.get(id) else some(original)) == observation
    }
  }

  claim every (id, original) in old standing {
    if (latest.get(id) else some(original)) is some(observation) { standing.has((id, observation)) }
  }

  standing.retain(((id, _)) => latest.get(id) is not some(none))
  for edit entry in standing {
    if latest.get(entry.0) is some(some(replacement)) { entry.1 = replacement }
  }
}

// The same reports leave the same observations standing.
pub proof fn order_is_ignored(a: List<(ReportId, Report)>, b: List<(ReportId, Report)>) {
  require is_permutation(b, a)
  claim every id: ReportId, observation: Observation {
    stands(a, id, observation) == stands(b, id, observation)
  }

  prove every entry in observations_in(a) { observations_in(b).has(entry) }
  prove every entry in observations_in(b) { observations_in(a).has(entry) }
  prove every entry in corrections_in(a) { corrections_in(b).has(entry) }
  prove every entry in corrections_in(b) { corrections_in(a).has(entry) }
  prove every entry in current(corrections_in(a)) { current(corrections_in(b)).has(entry) }
  prove every entry in current(corrections_in(b)) { current(corrections_in(a)).has(entry) }
}
