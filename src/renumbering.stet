// An owner can correct the number of a stored check.
part of checks

data NewNumber is Json { number: Number }

// The database moves its parts with it.
fn renumber_check(owner: Owner, edit tx: Tx, number: http.WithSlashes, new: NewNumber) {
  stored = access.all_checks(owner)
  check = error.found(tx.one<Check>("select * from {stored} where number = {number.text}"))
  if new.number == check.number { return }
  if tx.one<Int>("select 1 from {stored} where number = {new.number}") is not none {
    fail number_taken("number")
  }

  tx.must_change("update {stored} set number = {new.number} where number = {check.number}")
}
