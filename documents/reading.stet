// Turns parsed JSON into a `Value`.

import json { Members, Node }
import ./identifiers
import ./instants { TimeUnit }
import ./listed_times { TimeReader }
import ./names { NamesSeen, Role, Roles }
import ./parsing { JsonError }
import ./sorting
import ./values { Member, Passage, Spelling, Value }

type Reader { roles: Roles, times: TimeReader }

pub fn read_document(root: Node, take roles: Roles, unit: TimeUnit) -> Value fails JsonError {
  var reader = Reader { roles, times: TimeReader.new(unit) }
  value = reader.read_as(:ordinary, root)
  reader.times.check_unit()
  value
}

fn Reader.read_as(edit self, role: Role, node: Node) -> Value fails JsonError {
  from node

  // allow(may-not-terminate): each call goes a level down, and `parse` limits the levels.
  match (node.value(), role) {
    (_, :ignored) => :ignored(node.json())
    (:null, _) => :keyword("null")
    (:bool(is_true), _) => :keyword(if is_true { "true" } else { "false" })
    (:number(digits), :ordinary) => :number(digits)
    (:number(digits), :id) => :id(Spelling { text: digits, is_number: true })
    (:number(digits), :time) => :time(@times.read(Spelling { text: digits, is_number: true }, node))
    (:text(text), :id) if identifiers.is_whole(text) => :id(Spelling { text })
    (:text(text), :ordinary | :id) => :text(passage_of(text))
    (:text(text), :time) => :time(@times.read(Spelling { text }, node))
    (:list(items), _) => :list(items.map(item => @read_as(role, item)))
    (:object(members), _) => :object(@read_members(members))
    (:missing | :raw, _) => panic("the whole document was parsed")
  }
}

fn Reader.read_members(edit self, given: Members) -> List<Member> fails JsonError {
  from given

  var members = List<Member>(), seen = NamesSeen.new()
  for member in given {
    seen.add(member)
    members.push(Member {
      name: passage_of(member.name),
      value: @read_as(@roles.role_of(member.name), member.value),
    })
  }

  sorting.sort(edit members)
  members
}

fn passage_of(text: Str) -> Passage { Passage { text, key: sorting.key_of(text) } }
