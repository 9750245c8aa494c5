// A partnership's names get a new edition whenever they're corrected, and each signature says which
// it was made under. So correcting them never changes whom or what a confirmed statement names.
part of state

pub fn State.edition(self, reader: Reader) -> Int? {
  stored = try @partnerships.get(reader.owner)
  stored.read(reader)?.edition
}

pub fn State.names_in(self, reader: Reader, edition: Int) -> Names? {
  claim result == @names_at(reader.owner, edition)

  latest = try @partnerships.get(reader.owner)
  current = try latest.read(reader)
  if edition > current.edition { return none }
  if edition == current.edition { return current.profile.names() }
  stored = try @earlier_names.get((reader.owner, edition))
  stored.read(reader)
}

pub spec fn State.partnership_at(self, id: Str) -> Partnership? {
  stored = try @partnerships.row(id)
  stored.read(private_rows.read_as(id))
}

pub spec fn State.names_at(self, id: Str, edition: Int) -> Names? {
  current = try @partnership_at(id)
  if edition > current.edition { return none }
  if edition == current.edition { return current.profile.names() }
  stored = try @earlier_names.row((id, edition))
  stored.read(private_rows.read_as(id))
}

// What an entry's statement has to name.
pub spec fn State.names_due(self, id: Str, saved: Entry) -> Names? {
  if saved.status is :confirmed {
    @names_at(id, try saved.closed?.edition)
  } else {
    (try @partnership_at(id)).profile.names()
  }
}

fn keeps_editions(before: State, after: State) -> Bool {
  keeps_latest = after.partnerships.all_changes(before.partnerships, (id, old_row, _) => {
    reader = private_rows.read_as(id)
    stored = old_row else return true
    previous = stored.read(reader) else return true
    after.names_in(reader, previous.edition) == previous.profile.names()
  })

  keeps_latest and after.earlier_names.all_old_rows(before.earlier_names, _ => false)
}

// `State.rules` has the `require` proved of every change.
pub proof fn statements_keep_their_names(before: State, after: State, id: Str, number: Int) {
  require is_lawful(before, after) and keeps_editions(before, after)
  claim if before.entry_at(id, number) is some(saved)
      and saved.status is :confirmed
      and before.names_due(id, saved) is some(names) {
    after.entry_at(id, number) is some(later) and after.names_due(id, later) == names
  }

  prove is_lawful_at(before, after, id, number)
}
