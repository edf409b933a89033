// A secondary index, which finds the records that have some key.

// The user's own name for a record. Panels, circuits and outlets each have their own ids.
pub type Id = Text

// Many ids can have one key, even a key that has to be unique by the end of a transaction.
pub type Index<K: Key + Copy + Owned> { groups: Map<K, Set<Id>> }

pub fn Index.new<K: Key + Copy + Owned>() -> Index<K> {
  claim every key: K, id: Id { not result.has(key, id) }

  Index { groups: Map() }
}

pub spec fn Index.has(self, key: K, id: Id) -> Bool {
  @groups.get(key) is some(group) and group.has(id)
}

pub fn Index.add(edit self, key: K, id: Id) {
  claim every k: K, i: Id {
    @has(k, i) == ((old self).has(k, i) or (k == key and i == id))
  }

  @groups.get_or_insert(key, Set()).add(id)
}

pub fn Index.remove(edit self, key: K, id: Id) {
  claim every k: K, i: Id {
    @has(k, i) == ((old self).has(k, i) and not (k == key and i == id))
  }

  edit group = @groups.get(key) else return
  group.swap_remove(id)
  if group.is_empty() { @groups.swap_remove(key) }
}

// Returns the ids that have this key.
pub fn Index.ids(self, key: K) -> Set<Id> {
  claim every id: Id { result.has(id) == @has(key, id) }

  if @groups.get(key) is some(group) { copy group } else { Set() }
}

// Returns the ids that share one of these keys with another id.
pub fn Index.ids_sharing(self, keys: Set<K>) -> Set<Id> {
  claim every id: Id {
    result.has(id) == any key in keys { @is_shared(key, id) }
  }

  var found = Set<Id>()
  for key in keys {
    invariant every id: Id {
      found.has(id) == any done in keys { not _rest.has(done) and @is_shared(done, id) }
    }

    group = @groups.get(key) else continue
    if has_several(group) { found.add_all(group) }
  }

  found
}

// More than one id has this key.
pub fn Index.is_key_shared(self, key: K) -> Bool {
  claim every id: Id {
    if @has(key, id) { result == @is_shared(key, id) }
  }

  @groups.get(key) is some(group) and has_several(group)
}

pub spec fn Index.is_shared(self, key: K, id: Id) -> Bool {
  @has(key, id) and any other: Id { other != id and @has(key, other) }
}

pub fn has_several(ids: Set<Id>) -> Bool {
  claim every id in ids {
    result == any other: Id { other != id and ids.has(other) }
  }

  ids.size > 1
}

test "an index finds the ids of a key" {
  var index = Index<Int>()
  index.add(1, "a")
  index.add(1, "b")
  index.add(2, "c")
  expect index.ids(1) == Set.of(["a", "b"])
  expect index.ids_sharing(Set.of([1, 2, 3])) == Set.of(["a", "b"])

  index.remove(1, "b")
  index.remove(2, "c")
  expect index.ids(1) == Set.of(["a"]) and index.ids_sharing(Set.of([1])).is_empty()
  expect index.ids(2).is_empty() and index.groups.size == 1
}
