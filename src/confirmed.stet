// What was confirmed stays as it was. The proofs in finality.stet and settled.stet all start from
// that, and differ only in what they let a change confirm besides.
part of state

// Whether each entry that was confirmed is still there unchanged, and any other that's confirmed in
// `later` `is_allowed`, given its position.
spec fn confirms_only(
  earlier: [Entry],
  later: [Entry],
  is_allowed: fn(Int, Entry) -> Bool,
) -> Bool {
  earlier.size <= later.size and every at, saved in later {
    if at < earlier.size and earlier[at].status is :confirmed {
      identical(saved, earlier[at])
    } else {
      saved.status is not :confirmed or is_allowed(at, saved)
    }
  }
}
