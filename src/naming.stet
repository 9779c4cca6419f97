// Whose a name is. Histories show people by name alone, so a name stays with one account.
part of state

spec fn State.has_had(self, id: Text, key: Text) -> Bool {
  @former_names.row((key, id)) is not none
    or (@names.row(id) is some(name) and words.key(name) returns _ and words.key(name) == key)
}

pub fn State.is_name_free(self, name: Str, except_id: Str) -> Bool {
  claim result == every id: Text { id == except_id or not @has_had(id, words.key(name)) }

  key = words.key(name)
  for row in @names.all() {
    if row.key() != except_id and words.key(row.value()) == key { return false }
  }

  prove every id: Text {
    if id != except_id and @names.row(id) is some(other) { words.key(other) != key }
  }

  former = @former_names.keys_in(:under(key))
  for (_, id) in former {
    if id != except_id { return false }
  }

  prove every id: Text {
    if @former_names.row((key, id)) is not none { former.has((key, id)) }
  }

  true
}

pub const name_in_use: Literal = "Someone else has that name, or has had it."

// People who shared a name under an earlier release keep it, so only a different one is tested.
pub fn State.set_name(edit self, id: Str, name: UserName) {
  was = @names.get(id)
  if was.map(it => words.key(it)) != words.key(name) {
    if not @is_name_free(name, except_id: id) { fail calls.invalid(name_in_use, field: "name") }
    if was is some(former) { @former_names.put((words.key(former), id), former) }
  }

  @names.put(id, name)
}

// Frees every name that an account has had.
pub fn State.forget_names(edit self, id: Str) {
  @names.remove(id)
  for key in @former_names.all().keys() {
    if key.1 == id { @former_names.remove(key) }
  }
}
