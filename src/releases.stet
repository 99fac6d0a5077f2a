// The console's releases. Only the time that one came out says how old it is, and never its name.
import csv
import ./reports { ReleaseName }

pub data Release { name: ReleaseName, released_at: Moment }
  where not name.has('/'), "a release's name can't have a slash, since it names a file"

Release is csv.Csv { name as "release" }

pub type Releases { by_name: Map<Text, Release> }
  claim every name, release in @by_name { release.name == name }

pub type Conflict = listed_twice(Text) | same_time(Text, Text)

pub Conflict is Shown {
  fn text(self) -> LogLine {
    match self {
      :listed_twice(name) => "release {name} is listed twice"
      :same_time(a, b) => "releases {a} and {b} have the same time, so neither is the older"
    }
  }
}

pub fn Releases.parse(text: Str) -> Releases {
  // Looking up a name finds its own row, and nothing if it has none.
  claim if succeeds and csv.decode<Release>(text, ',') returns rows {
    every name: Text, release: Release {
      (result.get(name) == release) == (release.name == name and rows.has(release))
    }
  }

  var by_name = Map<Text, Release>(), by_time = Map<Moment, Text>()
  rows = csv.decode<Release>(text, ',')
  for at, release in rows {
    invariant every row in rows[..at] { by_name.get(row.name) == row }
    invariant every name, listed in by_name { listed.name == name and rows.has(listed) }

    if by_name.has(release.name) { fail Conflict.listed_twice(release.name) }
    if by_time.put(release.released_at, release.name) is some(other) {
      fail Conflict.same_time(other, release.name)
    }

    by_name[release.name] = release
  }

  Releases { by_name }
}

pub fn Releases.get(self, name: Str) -> Release? { @by_name.get(name) }

// Leaves out the names that aren't listed.
pub fn Releases.oldest_first(self, names: Set<Text>) -> List<Release> {
  claim every release in result { names.has(release.name) and @get(release.name) == release }
  claim every name in names {
    if @get(name) is some(release) { result.has(release) }
  }

  claim every release in result { result[0].released_at <= release.released_at }

  names.filter_map(name => @get(name)).sorted_by(release => release.released_at)
}
