// An owner can correct the number of a stored check. A till may still send it under the old one, so
// each number that it has had is remembered for good.
part of checks

data NewNumber is Json { number: Number }

// The database moves its parts with it.
fn renumber_check(owner: Owner, edit tx: Tx, number: http.WithSlashes, new: NewNumber) {
  stored = access.all_checks(owner)
  check = error.found(tx.one<Check>("select * from {stored} where number = {number.text}"))
  if new.number == check.number { return }
  if tx.one<Int>("select 1 from {stored} where number = {new.number}") is not none {
    fail number_taken("number")
  }

  add_alias(owner, edit tx, check, Check { ..check, number: new.number })
  tx.must_change("update {stored} set number = {new.number} where number = {check.number}")
}

fn add_alias(owner: Owner, edit tx: Tx, check: Check, renumbered: Check) {
  aliases = access.edit_check_aliases(owner)
  known =
    tx.all<Alias>("select * from {aliases} where number in ({check.number}, {renumbered.number})")
  check_id = known.first_where(alias => alias.check.is_same_as(check))?.check_id
    else sql_row.required(tx.execute_one<Int>("""
      insert into {aliases} (number, night, shift, lines, discount, total)
      values ({check.number}, {check.night}, {check.shift}, {check.lines}, {check.discount}, {check.total})
      returning check_id
      """))

  // Two tables may have ordered just the same. An alias stands for whichever check had it last.
  for earlier in known.filter(alias => alias.check.is_same_as(renumbered)) {
    tx.must_change(
      "delete from {aliases} where check_id = {earlier.check_id} and number = {renumbered.number}"
    )
  }

  tx.insert(aliases, Alias { check_id, check: renumbered })
}
