// An owner can correct the number of a stored check. A till may still send it under the old one, so
// each number that it has had is remembered for good.
part of checks

data NewNumber is Json { number: Number }

// The database moves its parts with it.
fn renumber_check(owner: Owner, edit tx: Tx, number: http.WithSlashes, new: NewNumber) {
  stored = access.all_checks(owner)
  check = error.found(tx.one<Check>("select * from {stored} where number = {number.text}"))
  if new.number == check.number { return }
  if tx.one<Int>("select 1 from {stored} where number = {new.number}") is not none {
    fail number_taken("number")
  }

  add_alias(owner, edit tx, check, Check { ..check, number: new.number })
  tx.must_change("update {stored} set number = {new.number} where number = {check.number}")
}

// A renumbered check under one of its numbers, past or present. All of those share a `check_id`.
data Alias is Row { check_id: Int, check: Check }

fn add_alias(owner: Owner, edit tx: Tx, check: Check, renumbered: Check) {
  aliases = access.edit_check_aliases(owner)
  known =
    tx.all<Alias>("select * from {aliases} where number in ({check.number}, {renumbered.number})")
  check_id = known.first_where(alias => alias.check.is_same_as(check))?.check_id
    else sql_row.required(tx.execute_one<Int>("""
      insert into {aliases} (number, night, shift, lines, discount, total)
      values ({check.number}, {check.night}, {check.shift}, {check.lines}, {check.discount}, {check.total})
      returning check_id
      """))

  // Two tables may have ordered just the same. An alias stands for whichever check had it last.
  for earlier in known.filter(alias => alias.check.is_same_as(renumbered)) {
    tx.must_change(
      "delete from {aliases} where check_id = {earlier.check_id} and number = {renumbered.number}"
    )
  }

  tx.insert(aliases, Alias { check_id, check: renumbered })
}

// Returns all the aliases of each renumbered check that has had one of `numbers`.
fn load_aliases(cashier: Cashier, edit tx: Tx, numbers: [Number]) -> List<Alias> {
  aliases = access.check_aliases(cashier)
  tx.all<Alias>("""
    select a.* from {aliases} a
    where a.check_id in (select b.check_id from {aliases} b where b.number = any({numbers}))
    """)
}

spec fn are_aliases(one: Check, other: Check, aliases: [Alias]) -> Bool {
  aliases.any(
    a => aliases.any(
      b => a.check_id == b.check_id and are_same(one, a.check) and are_same(other, b.check)
    )
  )
}

// Whether `check` has been renumbered, and is in `checks` under one of its numbers.
fn has_alias_in(checks: [Check], check: Check, aliases: [Alias]) -> Bool {
  claim result == checks.any(other => are_aliases(check, other, aliases))

  aliases.any(
    own => check.is_same_as(own.check)
      and aliases.any(other => other.check_id == own.check_id and other.check.is_in(checks))
  )
}
