// The groups that people say are one bug.
import csv
import system
import ./signature { GroupId }

// For each id that's merged into another, `ends` has the id at the end of its chain.
pub type Merges { ends: Map<Text, Text> = Map() }

data Row { group: GroupId, into: GroupId }

Row is csv.Csv

pub type Conflict = merged_twice(id: Text, first: Text, second: Text) | in_loop(id: Text)

pub Conflict is Shown {
  fn text(self) -> LogLine {
    // A log would put quotes around some ids, and not others.
    system.unquoted_line(match self {
      :merged_twice(id, first, second) => "{id} is merged into both {first} and {second}"
      :in_loop(id) => "{id} is in a loop of merges"
    })
  }
}

pub const empty_file = "group,into"

pub fn Merges.new() -> Merges { Merges {} }

pub fn Merges.parse(text: Str) -> Merges {
  // Both ids in a row are in one group, and an id that no row merges into another stays as it is.
  claim if succeeds and csv.decode<Row>(text, ',') returns rows {
    rows.all(row => result.group_of(row.group) == result.group_of(row.into)) and every id: Text {
      rows.any(row => row.group == id) or result.group_of(id) == id
    }
  }

  var links = Map<Text, Text>()
  for row in csv.decode<Row>(text, ',') {
    if links.put(row.group, row.into) is some(other) and other != row.into {
      fail Conflict.merged_twice(row.group, other, row.into)
    }
  }

  var merges = Merges()
  for id, _ in links { merges.follow(id, links) }
  merges
}

// Records the end for each id on the chain from `start`. It stops at one that's already recorded,
// so that a long chain is only walked once.
fn Merges.follow(edit self, start: Str, links: Map<Text, Text>) {
  var path = Set<Text>(), id = start
  while not @ends.has(id) and links.get(id) is some(next) {
    if not path.add(id) { fail Conflict.in_loop(id) }
    id = next
  }

  end: Text = @group_of(id)
  for member in path { @ends[member] = end }
}

// Gives the id of the group that `id` is a member of.
pub fn Merges.group_of(self, id: Str) -> Str { @ends.get(id) else id }

// Lists each id that's in a row, once.
pub fn Merges.ids(self) -> List<Text> { Set.of(@ends.keys() + @ends.values()).into_list() }
