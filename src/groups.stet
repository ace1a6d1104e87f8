// Creases that have been tied together. Each group has a head, and a crease that hasn't been tied
// to any other is its own.
import ./ids { CreaseId }

data Group { head: CreaseId, members: List<CreaseId> }

// A group is kept under the id of one member, which needn't be its head.
pub type Groups { keys: Map<CreaseId, CreaseId> = Map(), groups: Map<CreaseId, Group> = Map() }
  claim every _, group in @groups {
    @keys.has(group.head) and every member in group.members { @keys.has(member) }
  }

pub fn Groups.new() -> Groups { Groups {} }

// Whether the crease has been tied to any other.
pub fn Groups.has(self, id: CreaseId) -> Bool { @keys.has(id) }

pub fn Groups.head(self, id: CreaseId) -> CreaseId {
  claim result == id or (@has(id) and @has(result))

  @groups[@keys.get(id) else return id].head
}

pub fn Groups.members(self, id: CreaseId) -> List<CreaseId> {
  @groups[@keys.get(id) else return [id]].members
}

// Makes their groups one, which keeps the head of `whole`'s.
pub fn Groups.tie(edit self, part: CreaseId, whole: CreaseId) {
  claim every id: CreaseId {
    @has(id) == ((old self).has(id) or id == part or id == whole)
  }

  head = @head(whole)
  var small = @key(part), large = @key(whole)
  if small == large { return }

  // The smaller is added to the larger, or a chain of ties would go through it all at every step.
  if @groups[small].members.size > @groups[large].members.size { swap(edit small, edit large) }
  moved = @groups.swap_remove(small) else panic("each key has a group")
  spec keys = @keys
  for id in moved.members {
    invariant every other: CreaseId { @keys.has(other) == keys.has(other) }

    @keys[id] = large
  }

  @groups[large].members.extend(moved.members)
  @groups[large].head = head
}

fn Groups.key(edit self, id: CreaseId) -> CreaseId {
  if not @has(id) {
    @keys[id] = id
    @groups[id] = Group { head: id, members: [id] }
  }

  @keys[id]
}
