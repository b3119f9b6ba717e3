// The observations in the order that things happened, which is all that a replay goes by.
import ./parts { Part, Parts, add_up, are_filed, file_parts, filed_under }
import ./reports { Observation, ReportId }

pub type Entry = (ReportId, Observation)

// A shift comes first among the observations of its moment, so that it gets both helpers'
// sightings.
pub spec fn comes_before(a: Entry, b: Entry) -> Bool {
  if a.1.at != b.1.at { return a.1.at < b.1.at }
  if (a.1.event is :shift(_, _)) != (b.1.event is :shift(_, _)) { return a.1.event is :shift(_, _) }
  if a.0.helper != b.0.helper { a.0.helper < b.0.helper } else { a.0.number < b.0.number }
}

pub type Timeline { pub readonly entries: List<Entry>, pub readonly parts: Parts }
  claim @entries.strictly_sorted((a, b) => comes_before(a, b))
  claim @entries.all_distinct(entry => entry.0)
  claim are_filed(@entries, @parts) and add_up(@entries, @parts)

pub fn Timeline.new(take observations: List<Entry>) -> Timeline {
  proved require observations.all_distinct(entry => entry.0)
  claim is_permutation(result.entries, old observations)

  observations.sort_by(
    ((id, observation)) => (
      observation.at,
      observation.event is not :shift(_, _),
      id.helper[..],
      id.number,
    )
  )

  parts = file_parts(observations)
  Timeline { entries: observations, parts }
}

pub fn Timeline.parts_of(self, recount: ReportId) -> [Part] { filed_under(@parts, recount) }

// The entries that come before one of the timeline's own.
pub spec fn Timeline.before(self, entry: Entry) -> [Entry] {
  claim every i, each in @entries { each.0 != entry.0 or result == @entries[..i] }

  @entries[..@entries.find_where(each => each.0 == entry.0) else 0]
}

// The same observations make the same timeline.
pub proof fn order_is_ignored(a: List<Entry>, b: List<Entry>) {
  require a.all_distinct(entry => entry.0), b.all_distinct(entry => entry.0)
  require every entry in a { b.has(entry) }, every entry in b { a.has(entry) }
  claim identical(Timeline(a), Timeline(b))

  same_members_sorted(Timeline(a).entries, Timeline(b).entries, (x, y) => comes_before(x, y))
}
