// Tells whether a check that a till sends is one that the server already knows.
part of checks

// ## Under the same number

// Two checks are the very same whatever the order of their lines.
spec fn are_same(one: Check, other: Check) -> Bool {
  Check { ..one, lines: other.lines } == other
    and is_permutation(one.lines.value, other.lines.value)
}

spec fn is_among(check: Check, checks: [Check]) -> Bool {
  checks.any(other => are_same(check, other))
}

// Use this to recognize a check, since `==` also compares the order of its lines.
fn Check.is_same_as(self, other: Check) -> Bool {
  claim result == are_same(self, other)

  (own, others) = (@lines.value, other.lines.value)
  @number == other.number
    and @night == other.night
    and @shift == other.shift
    and @discount == other.discount
    and @total == other.total
    and (own == others or (has_as_many(own, others) and has_as_many(others, own)))
}

// Whether each of `lines` is in `others` just as often.
fn has_as_many(lines: [Line], others: [Line]) -> Bool {
  lines.all(line => lines.count(each => each == line) == others.count(each => each == line))
}

fn Check.is_in(self, checks: [Check]) -> Bool {
  claim result == is_among(self, checks)

  checks.any(other => @is_same_as(other))
}

// ## Under another of its numbers

// A renumbered check under one of its numbers, past or present. All of those share a `check_id`.
data Alias is Row { check_id: Int, check: Check }

// Returns all the aliases of each renumbered check that has had one of `numbers`.
fn load_aliases(cashier: Cashier, edit tx: Tx, numbers: [Number]) -> List<Alias> {
  aliases = access.check_aliases(cashier)
  tx.all<Alias>("""
    select a.* from {aliases} a
    where a.check_id in (select b.check_id from {aliases} b where b.number = any({numbers}))
    """)
}

spec fn are_aliases(one: Check, other: Check, aliases: [Alias]) -> Bool {
  aliases.any(
    a => aliases.any(
      b => a.check_id == b.check_id and are_same(one, a.check) and are_same(other, b.check)
    )
  )
}

// Whether `check` has been renumbered, and is in `checks` under one of its numbers.
fn has_alias_in(checks: [Check], check: Check, aliases: [Alias]) -> Bool {
  claim result == checks.any(other => are_aliases(check, other, aliases))

  aliases.any(
    own => check.is_same_as(own.check)
      and aliases.any(other => other.check_id == own.check_id and other.check.is_in(checks))
  )
}

// ## Deleted

// Returns the checks that were deleted under one of `numbers`, and those of `aliases` that have
// been deleted. The first are kept for good, so some of those may since have been restored.
fn load_deleted(
  cashier: Cashier,
  edit tx: Tx,
  numbers: [Number],
  aliases: [Alias],
  stored: [Check],
) -> List<Check> {
  tx.all<Check>("select * from {access.deleted_checks(cashier)} where number = any({numbers})")
    + deleted_aliases(aliases, stored).map(alias => alias.check)
}

// A renumbered check that isn't stored under any of its numbers has been deleted.
fn deleted_aliases(aliases: [Alias], stored: [Check]) -> List<Alias> {
  claim every alias: Alias {
    result.has(alias)
      == (aliases.has(alias)
        and not aliases.any(own => own.check_id == alias.check_id and is_among(own.check, stored)))
  }

  by_number = stored.group_by(check => check.number)
  var kept = Set<Int>()
  for at, alias in aliases {
    invariant every id: Int {
      kept.has(id) == aliases[..at].any(own => own.check_id == id and is_among(own.check, stored))
    }

    if by_number.get(alias.check.number) is some(holders) and alias.check.is_in(holders) {
      kept.add(alias.check_id)
    }
  }

  aliases.filter(alias => not kept.has(alias.check_id))
}
