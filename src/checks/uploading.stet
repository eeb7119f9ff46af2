// Decides which of an upload's checks to add, to skip or to refuse, and saves the new ones with
// their parts.
part of checks

type Checks = List<Check> where 1 <= it.size <= 1_000
data Upload is Json { checks: Checks, restore: Bool = false }
data Receipt is Json { added: Int, already_stored: Int, deleted: Int }

// Platters multiply an upload's rows, so its size in bytes isn't limit enough.
const max_parts = 20_000

// Either all of an upload is saved, or none of it is.
fn upload(cashier: Cashier, edit tx: Tx, sent: Upload) -> Receipt {
  if sent.restore { access.must_be_owner(cashier) }

  numbers = sent.checks.map(check => check.number)
  aliases = load_aliases(cashier, edit tx, numbers)
  wanted = numbers + aliases.map(alias => alias.check.number)
  stored = tx.all<Check>("select * from {access.checks(cashier)} where number = any({wanted})")
  deleted = if sent.restore {
    List<Check>()
  } else {
    load_deleted(cashier, edit tx, numbers, aliases, stored)
  }

  nights = sent.checks.map(check => check.night).sorted()
  menu = load_menu(edit tx, nights[0], nights[nights.size - 1])
  var batch = menu.batch_of(sent.checks, stored, deleted, aliases)

  // In order, so that two uploads that overlap can't deadlock.
  batch.checks.sort_by(check => check.number[..])
  _ = tx.insert_all(access.checks(cashier), batch.checks)
  _ = tx.insert_all(access.sales(cashier), batch.sales)
  Receipt {
    added: batch.checks.size,
    already_stored: sent.checks.size - batch.checks.size - batch.deleted,
    deleted: batch.deleted,
  }
}

// The rows that an upload adds, and how many of its checks it skips because they were deleted.
type Batch { checks: List<Check>, sales: List<SaleRow>, deleted: Int }

spec fn numbered_rows(rows: [SaleRow], number: Str) -> [SaleRow] {
  rows.filter(row => row.check_number == number)
}

fn Menu.batch_of(
  self,
  sent: [Check],
  stored: [Check],
  deleted: [Check],
  aliases: [Alias],
) -> Batch {
  // No check is dropped, unless the very same one is kept, under any of its numbers, or was
  // deleted.
  claim if succeeds {
    every check in sent {
      is_among(check, stored)
        or is_among(check, result.checks)
        or is_among(check, deleted)
        or stored.any(kept => are_aliases(check, kept, aliases))
        or result.checks.any(kept => are_aliases(check, kept, aliases))
    }
  }

  // None that was deleted comes back, and the till is told of each.
  claim if succeeds {
    every check in result.checks { not is_among(check, deleted) }
  }

  claim if succeeds {
    result.deleted == sent.count(
      check => is_among(check, deleted)
        and not is_among(check, stored)
        and not has_alias_in(stored, check, aliases)
    )
  }

  // No check comes to count under two of its numbers.
  claim if succeeds {
    every check in result.checks {
      not stored.any(kept => are_aliases(check, kept, aliases))
        and not result.checks.any(kept => kept != check and are_aliases(check, kept, aliases))
    }
  }

  // None is made up, and no number is counted twice.
  claim if succeeds {
    every check in result.checks {
      sent.has(check)
        and not stored.any(other => other.number == check.number)
        and result.checks.count(other => other.number == check.number) == 1
    }
  }

  // A repeat adds nothing to the takings.
  claim if succeeds {
    result.sales.sum(sale => sale.revenue.units) == result.checks.sum(check => check.total.units)
  }

  // The rows that are saved under a check's number are its own, spread by its own night's menu.
  claim if succeeds {
    every check in result.checks {
      @accepts(check) and @are_sales_of(check, numbered_rows(result.sales, check.number))
    }
  }

  // And there are no others.
  claim if succeeds {
    every row in result.sales { result.checks.any(check => check.number == row.check_number) }
  }

  var seen = Map.of(stored, check => (check.number, check))
  var added = List<Check>(), sales = List<SaleRow>(), skipped = 0
  for at, check in sent {
    invariant every _, kept in seen { stored.has(kept) or added.has(kept) }
    invariant every kept in stored { seen.has(kept.number) }
    invariant every kept in added { seen.has(kept.number) and sent.has(kept) }
    invariant every row in sales { added.any(kept => kept.number == row.check_number) }
    invariant every kept in added {
      @accepts(kept) and @are_sales_of(kept, numbered_rows(sales, kept.number))
    }

    // One that was deleted but is stored, under any of its numbers, has been restored.
    if has_alias_in(stored, check, aliases) { continue }
    if check.is_in(deleted) and not check.is_in(stored) {
      skipped += 1
      continue
    }

    if has_alias_in(added, check, aliases) { continue }

    path = "checks[{at}]"
    if seen.get(check.number) is some(earlier) {
      if check.is_same_as(earlier) { continue }
      fail number_taken("{path}.number")
    }

    calendar.refuse_future("{path}.night", check.night)
    sales.append(@sales_of(check, path))
    if sales.size > max_parts {
      fail error.new(413, "An upload may have {max_parts} parts. Send fewer checks at a time.")
    }

    seen[check.number] = check
    added.push(check)
  }

  Batch { checks: added, sales, deleted: skipped }
}
