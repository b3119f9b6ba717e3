// Applies the corrections to the observations that they name.
import ./reports { Correction, Observation, Report, ReportId }

// Returns the observations as they now stand. One that's been replaced keeps its id, so it stays in
// the tally of the helper who first reported it.
pub fn apply(take reports: List<(ReportId, Report)>) -> List<(ReportId, Observation)> {
  var corrections = List<(ReportId, Correction)>(), standing = List<(ReportId, Observation)>()
  for (id, report) in take reports {
    match take report {
      :observation(observation) => standing.push((id, observation))
      :correction(correction) => corrections.push((id, correction))
    }
  }

  // Of several corrections to one observation, the last to be made wins.
  corrections.sort_by(((id, correction)) => (correction.at, id.helper[..], id.number))
  latest = Map.of(corrections, ((_, correction)) => (correction.target, correction.replacement))

  standing.retain(((id, _)) => latest.get(id) is not some(none))
  for edit entry in standing {
    if latest.get(entry.0) is some(some(replacement)) { entry.1 = replacement }
  }

  standing
}
