// Finds the groups that may be one bug, by how their traces begin.
import json { Json }
import ./groups { Groups }
import ./symbols { Function }

// A row for merges.csv.
pub data Suggestion { group: Text, into: Text }

pub Suggestion is Json

// One member's outline, and the id of its group.
data Outline { functions: List<Function>, first_seen: Moment, group: Text }

// The owners of the full outlines that equal or begin with some outlines.
type Owners = one(id: Text) | several

pub fn suggest(groups: Groups) -> List<Suggestion> {
  var suggestions = List<Suggestion>()
  for group, owners in owners_by_group(sorted_outlines(groups)) {
    if owners is :one(into) and into != group { suggestions.push(Suggestion { group, into }) }
  }

  suggestions.sort_by(row => (row.into[..], row.group[..]))
  suggestions
}

// The order is a dictionary's, backward, so the outlines that begin with one come just before it.
// Of equal outlines, the owner's is first.
fn sorted_outlines(groups: Groups) -> List<Outline> {
  var outlines = groups.members.filter_map((signature, member) => {
    Outline {
      functions: try signature.outline(),
      first_seen: member.first_seen,
      group: groups.merges.group_of(member.id),
    }
  })

  outlines.sort_with((a, b) => {
    (b.functions[..], a.first_seen, a.group[..]) < (a.functions[..], b.first_seen, b.group[..])
  })

  outlines
}

fn owners_by_group(outlines: [Outline]) -> Map<Text, Owners> {
  var by_group = Map<Text, Owners>()

  // These are the positions of the latest full outline, and the latest one with another owner.
  var full: Size = 0, rival: Size? = none
  for at, outline in outlines {
    if not outlines[full].begins_with(outline) {
      if outlines[full].group != outline.group { rival = full }
      full = at
    }

    has_rival = rival is some(other) and outlines[other].begins_with(outline)
    owner = Owners.one(outlines[full].group)
    edit owners = by_group.get_or_insert(outline.group, owner)
    if has_rival or owners != owner { owners = :several }
  }

  by_group
}

fn Outline.begins_with(self, other: Outline) -> Bool {
  @functions.first_items(other.functions.size) == other.functions
}
