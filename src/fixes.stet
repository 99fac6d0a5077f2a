// The releases in which people say that they fixed each group.
import csv
import ./releases { Release, Releases }
import ./signature { id_size }

pub type Fixes { by_group: Map<Text, List<Release>> }

type GroupId = Text
  where it.size == id_size and it.bytes.all(byte => byte is '0'..='9' | 'a'..='f'),
    "must be a group's id, as the report prints it"

data Row { group: GroupId, release: Text }

Row is csv.Csv

pub data UnlistedRelease { name: Text }

pub UnlistedRelease is Shown {
  fn text(self) -> LogLine { "release {@name} isn't in releases.csv" }
}

pub const empty_file = "group,release"

pub fn Fixes.parse(text: Str, releases: Releases) -> Fixes {
  var by_group = Map<Text, List<Release>>()
  for row in csv.decode<Row>(text, ',') {
    release = releases.get(row.release) else fail UnlistedRelease { name: row.release }
    by_group.get_or_insert(row.group, []).push(release)
  }

  Fixes { by_group }
}

pub fn Fixes.of(self, group_id: Str) -> List<Release> { @by_group.get(group_id) else [] }

pub fn Fixes.group_ids(self) -> List<Text> { @by_group.keys() }
