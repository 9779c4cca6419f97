// Whose a name is. Histories show people by name alone, so a name stays with one account.
part of state

spec fn State.has_had(self, id: Text, key: Text) -> Bool {
  @former_names.row((key, id)) is not none
    or (@names.row(id) is some(name) and words.key(name) returns _ and words.key(name) == key)
}

pub fn State.is_name_free(self, name: Str, except_id: Str) -> Bool {
  claim result == every id: Text { id == except_id or not @has_had(id, words.key(name)) }

  key = words.key(name)
  for row in @names.all() {
    if row.key() != except_id and words.key(row.value()) == key {
      prove @has_had(row.key(), key)
      return false
    }
  }

  prove every id: Text {
    if id != except_id and @names.row(id) is some(other) { words.key(other) != key }
  }

  former = @former_names.keys_in(:under(key))
  for (_, id) in former {
    if id != except_id {
      prove @has_had(id, key)
      return false
    }
  }

  prove every id: Text {
    if @former_names.row((key, id)) is not none { former.has((key, id)) }
  }

  true
}
