// Checks member names: those that the caller lists, and those in each object.

import json { Member }
import ./halves
import ./parsing { JsonError, path_to }
import ./uuids

// What the strings and numbers in a member are, unless its whole value is ignored.
pub type Role = ordinary | id | time | ignored

pub type Roles { listed: Map<Text, Role> = Map() }

pub fn Roles.new(ids: [Text], times: [Text], ignored: [Text]) -> Roles fails JsonError {
  var roles = Roles {}
  roles.assign(ids, :id)
  roles.assign(times, :time)
  roles.assign(ignored, :ignored)
  roles
}

fn Roles.assign(edit self, names: [Text], role: Role) fails JsonError {
  for name in names {
    if @listed.get_or_insert(halves.hide_in_text(name), role) != role {
      fail JsonError.listed_twice(name)
    }
  }
}

pub fn Roles.role_of(self, name: Str) -> Role { @listed.get(name) else :ordinary }

// The names that one object has had so far, each under its spelling with UUIDs in lower case.
pub type NamesSeen { spellings: Map<Text, Str> }

pub fn NamesSeen.new() -> NamesSeen { NamesSeen { spellings: Map() } }

// Fails if a snapshot would show this member's name as it shows an earlier one. Escaping keeps
// other names apart, so only a UUID's case can be lost.
pub fn NamesSeen.add(edit self, take member: Member) fails JsonError {
  lowered = uuids.lowered(member.name)
  if @spellings.get(lowered) is some(earlier) {
    path = path_to(member.value)
    if earlier == member.name { fail JsonError.repeated_name(path) }
    fail JsonError.names_scrubbed_alike(path)
  }

  @spellings[lowered] = member.name
}
