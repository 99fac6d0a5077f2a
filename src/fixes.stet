// The releases in which people say that they fixed each group.
import csv
import ./group_id { GroupId }
import ./merges { Merges }
import ./releases { Release, Releases }

pub type Fixes { by_group: Map<Text, List<Release>>, recorded_ids: Set<Text> }

data Row { group: GroupId, release: Text }

Row is csv.Csv

pub data UnlistedRelease { name: Text }

pub UnlistedRelease is Shown {
  fn text(self) -> LogLine { "release {@name} isn't in releases.csv" }
}

pub const empty_file = "group,release"

pub fn Fixes.parse(text: Str, releases: Releases, merges: Merges) -> Fixes {
  // A group's fixes are the releases in its members' rows, with their times from releases.csv.
  claim if succeeds and csv.decode<Row>(text, ',') returns rows {
    every group_id: Text, fix: Release {
      result.of(group_id).has(fix) == lists(rows, group_id, fix, releases, merges)
    }
  }

  var by_group = Map<Text, List<Release>>()
  rows = csv.decode<Row>(text, ',')
  for at, row in rows {
    invariant every group_id: Text, fix: Release {
      (by_group.get(group_id) is some(fixes) and fixes.has(fix))
        == lists(rows[..at], group_id, fix, releases, merges)
    }

    release = releases.get(row.release) else fail UnlistedRelease { name: row.release }
    by_group.get_or_insert(merges.group_of(row.group), []).push(release)
  }

  Fixes { by_group, recorded_ids: Set.of(rows.map(row => row.group)) }
}

spec fn lists(
  rows: [Row],
  group_id: Str,
  fix: Release,
  releases: Releases,
  merges: Merges,
) -> Bool {
  rows.any(row => merges.group_of(row.group) == group_id and releases.get(row.release) == fix)
}

pub fn Fixes.of(self, group_id: Str) -> List<Release> { @by_group.get(group_id) else [] }

// Lists the ids as fixes.csv gives them, before any merging.
pub fn Fixes.ids(self) -> List<Text> { @recorded_ids.keys() }
