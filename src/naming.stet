// Whose a name is. Histories show people by name alone, so a name stays with one account.
part of state

// An index isn't saved, so it follows `words.key` if that changes.
pub data NameIndexes { by_key: store.Index<Text> }

pub NameIndexes is store.Indexes<(Text, Text), UserName> {
  fn add_keys(edit self, key: (Text, Text), _name: UserName) { @by_key.add(words.key(key.0)) }
}

spec fn State.has_had(self, id: Text, key: Text) -> Bool {
  (any name: Text {
    @former_names.row((name, id)) is not none and has_key(name, key)
  }) or (@names.row(id) is some(name) and has_key(name, key))
}

spec fn has_key(name: Text, key: Text) -> Bool {
  words.key(name) returns _ and words.key(name) == key
}

pub fn State.is_name_free(self, name: Str, except_id: Str) -> Bool {
  claim result == every id: Text { id == except_id or not @has_had(id, words.key(name)) }

  key = words.key(name)
  for row in @names.all() {
    if row.key() != except_id and words.key(row.value()) == key { return false }
  }

  prove every id: Text {
    if id != except_id and @names.row(id) is some(other) { words.key(other) != key }
  }

  former = @former_names.all_with_key(it => it.by_key, key).keys()
  for (_, id) in former {
    if id != except_id { return false }
  }

  prove every id: Text {
    every given_up: Text {
      if @former_names.row((given_up, id)) is not none and has_key(given_up, key) {
        former.has((given_up, id))
      }
    }
  }

  true
}

pub const name_in_use: Literal = "Someone else has that name, or has had it."

// People who shared a name under an earlier release keep it, so only a different one is tested.
pub fn State.set_name(edit self, id: Str, name: UserName) {
  was = @names.get(id)
  if was.map(it => words.key(it)) != words.key(name) {
    if not @is_name_free(name, except_id: id) { fail calls.invalid(name_in_use, field: "name") }
    if was is some(former) { @former_names.put((former, id), former) }
  }

  @names.put(id, name)
}

// Frees every name that an account has had.
pub fn State.forget_names(edit self, id: Str) {
  @names.remove(id)
  for key in @former_names.all().keys() {
    if key.1 == id { @former_names.remove(key) }
  }
}
