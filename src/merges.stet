// The groups that people say are one bug.
import csv
import system
import ./group_id { GroupId }

// For each id that's merged into another, `ends` has the id at the end of its chain.
pub type Merges { ends: Map<Text, Text> = Map() }
  claim every _, end in @ends { not @ends.has(end) }

data Row { group: GroupId, into: GroupId }

Row is csv.Csv

pub type Conflict = merged_twice(id: Text, first: Text, second: Text) | in_loop(id: Text)

pub Conflict is Shown {
  fn text(self) -> LogLine {
    // A log would put quotes around some ids, and not others.
    system.unquoted_line(match self {
      :merged_twice(id, first, second) => "{id} is merged into both {first} and {second}"
      :in_loop(id) => "{id} is in a loop of merges"
    })
  }
}

pub const empty_file = "group,into"

pub fn Merges.new() -> Merges { Merges {} }

pub fn Merges.parse(text: Str) -> Merges {
  // Both ids in a row are in one group, and an id that no row merges into another stays as it is.
  claim if succeeds and csv.decode<Row>(text, ',') returns rows {
    rows.all(row => result.group_of(row.group) == result.group_of(row.into)) and every id: Text {
      rows.any(row => row.group == id) or result.group_of(id) == id
    }
  }

  var links = Map<Text, Text>()
  rows = csv.decode<Row>(text, ',')
  for at, row in rows {
    invariant every done in rows[..at] { links.get(done.group) == done.into }
    invariant every id, _ in links { rows.any(each => each.group == id) }

    if links.put(row.group, row.into) is some(other) and other != row.into {
      fail Conflict.merged_twice(row.group, other, row.into)
    }
  }

  var ends = Map<Text, Text>()
  for id, _ in links {
    invariant follows_links(ends, links)
    invariant every done, _ in links { _rest.has(done) or ends.has(done) }

    follow(id, links, edit ends)
  }

  Merges { ends }
}

// Each id has the same end as the one that it's merged into, and no end is merged into another.
spec fn follows_links(ends: Map<Text, Text>, links: Map<Text, Text>) -> Bool {
  every id, end in ends {
    links.get(id) is some(next) and (ends.get(next) else next) == end and not links.has(end)
  }
}

// Records the end for each id on the chain from `start`. It stops at one that's already recorded,
// so that a long chain is only walked once.
fn follow(start: Str, links: Map<Text, Text>, edit ends: Map<Text, Text>) {
  proved require links.has(start) and follows_links(ends, links)

  claim if succeeds { ends.has(start) and follows_links(ends, links) }
  claim every known, _ in old ends { ends.has(known) }

  var path = Set<Text>(), id = start
  while not ends.has(id) and links.get(id) is some(next) {
    invariant id == start or path.has(start)
    invariant every member in path {
      not ends.has(member) and links.get(member) is some(into) and (into == id or path.has(into))
    }

    if not path.add(id) { fail Conflict.in_loop(id) }
    id = next
  }

  end: Text = ends.get(id) else id
  for member in path {
    invariant every other: Text {
      ends.get(other)
        == if path.has(other) and not _rest.has(other) { some(end) } else { (old ends).get(other) }
    }

    ends[member] = end
  }
}

// Gives the id of the group that `id` is a member of.
pub fn Merges.group_of(self, id: Str) -> Str { @ends.get(id) else id }

// Lists each id that's in a row, once.
pub fn Merges.ids(self) -> List<Text> { Set.of(@ends.keys() + @ends.values()).into_list() }
