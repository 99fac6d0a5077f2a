// Finds the groups that may be one bug, by how their traces begin.
import json { Json }
import ./groups { Groups }
import ./symbols { Function }

// A row for merges.csv.
pub data Suggestion { group: Text, into: Text }

pub Suggestion is Json

// One member's outline, and the id of its group.
data Outline { functions: List<Function>, first_seen: Moment, group: Text }

// The owners of the full outlines that equal or begin with some outlines.
type Owners = one(id: Text) | several

pub fn suggest(groups: Groups) -> List<Suggestion> {
  // Adding any of the rows can't merge an id into two, or make a loop: each row is for a whole
  // group, no group has two, and none leads to another.
  claim every row in result { is_group(row.group, groups) and is_group(row.into, groups) }
  claim every row in result {
    every other in result {
      other.group != row.into and (other.group != row.group or other == row)
    }
  }

  // A group is never sent to one that lacks a trace beginning as each of its own does.
  spec outlines = sorted_outlines(groups)
  claim every row in result {
    every outline in outlines {
      outline.group != row.group or fits(outline, row.into, outlines)
    }
  }

  var suggestions = List<Suggestion>()
  by_group = owners_by_group(sorted_outlines(groups))
  for group, owners in by_group {
    invariant every row in suggestions {
      row.group != row.into and by_group.get(row.group) == Owners.one(row.into)
    }

    if owners is :one(into) and into != group { suggestions.push(Suggestion { group, into }) }
  }

  suggestions.sort_by(row => (row.into[..], row.group[..]))
  suggestions
}

spec fn is_group(id: Str, groups: Groups) -> Bool {
  groups.by_id.has(id) and groups.merges.group_of(id) == id
}

// The order is a dictionary's, backward, so the outlines that begin with one come just before it.
// Of equal outlines, the owner's is first.
fn sorted_outlines(groups: Groups) -> List<Outline> {
  claim every outline in result { is_group(outline.group, groups) }

  var outlines = groups.members.filter_map((signature, member) => {
    Outline {
      functions: try signature.outline(),
      first_seen: member.first_seen,
      group: groups.merges.group_of(member.id),
    }
  })

  outlines.sort_with((a, b) => {
    (b.functions[..], a.first_seen, a.group[..]) < (a.functions[..], b.first_seen, b.group[..])
  })

  outlines
}

fn owners_by_group(outlines: [Outline]) -> Map<Text, Owners> {
  claim every group, _ in result { outlines.any(outline => outline.group == group) }
  claim every _, owners in result {
    if owners is :one(owner) { stays(owner, result) }
  }

  claim every outline in outlines { is_placed(outline, outlines, result) }

  var by_group = Map<Text, Owners>()

  // These are the positions of the latest full outline, and the latest one with another owner.
  var full: Size = 0, rival: Size? = none
  for at, outline in outlines {
    invariant every done in outlines[..at] { is_placed(done, outlines, by_group) }
    invariant full == 0 or full < at
    invariant at == 0 or stays(outlines[full].group, by_group)
    invariant every _, found in by_group {
      if found is :one(id) { stays(id, by_group) }
    }

    if not outlines[full].begins_with(outline) {
      if outlines[full].group != outline.group { rival = full }
      full = at
    }

    has_rival = rival is some(other) and outlines[other].begins_with(outline)
    owner = Owners.one(outlines[full].group)
    edit owners = by_group.get_or_insert(outline.group, owner)
    if has_rival or owners != owner { owners = :several }
  }

  by_group
}

spec fn is_placed(outline: Outline, outlines: [Outline], by_group: Map<Text, Owners>) -> Bool {
  by_group.get(outline.group) is some(owners)
    and if owners is :one(owner) { fits(outline, owner, outlines) } else { true }
}

spec fn fits(outline: Outline, group: Str, outlines: [Outline]) -> Bool {
  outlines.any(
    other => other.group == group
      and other.functions.size >= outline.functions.size
      and other.functions[..outline.functions.size] == outline.functions
  )
}

// Whether nothing is suggested for a group that has an outline.
spec fn stays(group: Str, by_group: Map<Text, Owners>) -> Bool {
  by_group.get(group) is some(owners) and if owners is :one(owner) { owner == group } else { true }
}

fn Outline.begins_with(self, other: Outline) -> Bool {
  @functions.first_items(other.functions.size) == other.functions
}
