// A partnership's names get a new edition whenever they're corrected, and each signature says which
// it was made under. So correcting them never changes whom or what a confirmed statement names.
part of state

pub fn State.edition(self, reader: Reader) -> Int? {
  stored = try @partnerships.get(reader.owner)
  stored.read(reader)?.edition
}

pub fn State.names_in(self, reader: Reader, edition: Int) -> StatementNames? {
  claim result == @names_at(reader.owner, edition)

  latest = try @partnerships.get(reader.owner)
  current = try latest.read(reader)
  if edition > current.edition { return none }
  if edition == current.edition { return current.profile.names() }
  stored = try @earlier_names.get((reader.owner, edition))
  stored.read(reader)
}

pub spec fn State.partnership_at(self, id: Str) -> Partnership? {
  stored = try @partnerships.row(id)
  stored.read(private_rows.read_as(id))
}

pub spec fn State.names_at(self, id: Str, edition: Int) -> StatementNames? {
  current = try @partnership_at(id)
  if edition > current.edition { return none }
  if edition == current.edition { return current.profile.names() }
  stored = try @earlier_names.row((id, edition))
  stored.read(private_rows.read_as(id))
}

// What an entry's statement has to name.
pub spec fn State.names_due(self, id: Str, saved: Entry) -> StatementNames? {
  if saved.status is :confirmed {
    @names_at(id, try saved.closed?.edition)
  } else {
    (try @partnership_at(id)).profile.names()
  }
}

fn apply_edition_rule(before: State, after: State, edit tx: saved_state.Tx) {
  kept_editions =
    tx.keeps_rule("the names that were signed for never change", keeps_editions(before, after))
  proved require kept_editions
}

fn keeps_editions(before: State, after: State) -> Bool {
  claim if keeps_names(before, after) { result }

  keeps_latest = after.partnerships.all_changes(before.partnerships, (id, _, _) => {
    latest = before.edition(private_rows.read_as(id)) else return true
    keeps_edition(before, after, id, latest)
  })

  keeps_latest and after.earlier_names.all_changes(before.earlier_names, ((id, edition), _, _) => {
    keeps_edition(before, after, id, edition)
  })
}

fn keeps_edition(before: State, after: State, id: Str, edition: Int) -> Bool {
  reader = private_rows.read_as(id)
  names = before.names_in(reader, edition) else return true
  after.names_in(reader, edition) == names
}

pub spec fn keeps_names(before: State, after: State) -> Bool {
  every id: Text {
    every edition: Int {
      if before.names_at(id, edition) is some(names) { after.names_at(id, edition) == names }
    }
  }
}

// The end of `State.rules` has the `require` proved of every change.
pub proof fn statements_keep_their_names(before: State, after: State, id: Str, number: Int) {
  require is_lawful(before, after) and keeps_names(before, after)
  claim if before.entry_at(id, number) is some(saved)
      and saved.status is :confirmed
      and before.names_due(id, saved) is some(names) {
    after.entry_at(id, number) is some(later) and after.names_due(id, later) == names
  }
}
