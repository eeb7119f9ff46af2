// The times when a dish couldn't be ordered: it ran out, is out of season, is only served at lunch,
// or has been dropped.
import error
import json { Json }
import sql { Row }
import time { Date }
import server/db { Page, Tx }
import server/http { Created }
import server/owned
import server/row
import server/verbs { Verbs }
import ./access { Cook, Employee }
import ./dishes
import ./refusals { bad_field }
import ./services { Absence, Shift }

pub fn add_routes(edit router: http.Router<access.Bearer>) {
  router.read("GET /absences", list_absences)
  router.change("POST /absences", add_absence)
  router.change("PUT /absences/:id", correct_absence)
  router.change("DELETE /absences/:id", delete_absence)
}

data AbsenceRow is Row {
  id: Int,
  dish_id: Int,
  first_night: Date,
  last_night: Date?,
  shift: Shift?,
}

AbsenceRow is Json { writes_null = true }

data Filter is http.Query { dish_id: Int? = none }

fn list_absences(_: Employee, filter: Filter, paging: owned.Wanted<500>) -> Page<AbsenceRow> {
  var rows = access.absences()
  if filter.dish_id is some(id) { rows = rows.where("dish_id = {id}") }
  db.page<AbsenceRow>(rows, "id desc", paging.page())
}

// `last_night` may be null but not left out, so that a cook who means "tonight" can't take a dish
// off the menu for good by accident.
data NewAbsence is Json { dish_id: Int, first_night: Date, last_night: Date??, shift: Shift? }

// Returns the last night.
fn validate(edit tx: Tx, new: NewAbsence) -> Date? {
  last_night = error.check_field("last_night", new.last_night, "is needed, and is null for no end")
  if last_night is some(last) and last < new.first_night {
    fail bad_field("last_night", "is before first_night")
  }

  dishes.must_exist(edit tx, "dish_id", new.dish_id)
  last_night
}

fn add_absence(cook: Cook, edit tx: Tx, new: NewAbsence) -> Created<AbsenceRow> {
  last_night = validate(edit tx, new)
  Created(row.required(tx.execute_one<AbsenceRow>("""
    insert into {access.edit_absences(cook)} (dish_id, first_night, last_night, shift)
    values ({new.dish_id}, {new.first_night}, {last_night}, {new.shift}) returning *
    """)))
}

// This is also how an open absence is ended.
fn correct_absence(cook: Cook, edit tx: Tx, id: Int, new: NewAbsence) -> AbsenceRow {
  last_night = validate(edit tx, new)
  error.found(tx.execute_one<AbsenceRow>("""
    update {access.edit_absences(cook)}
    set dish_id = {new.dish_id}, first_night = {new.first_night}, last_night = {last_night},
      shift = {new.shift}
    where id = {id} returning *
    """))
}

fn delete_absence(cook: Cook, edit tx: Tx, id: Int) {
  tx.must_change("delete from {access.edit_absences(cook)} where id = {id}")
}

// ## For the report and the plan

// Returns the absences that have any night from `first` to `last`, by dish.
pub fn load(edit tx: Tx, first: Date, last: Date) -> Map<Int, List<Absence>> {
  rows = tx.all<AbsenceRow>("""
    select * from {access.absences()}
    where first_night <= {last} and (last_night is null or last_night >= {first})
    """)

  var found = Map<Int, List<Absence>>()
  for each in rows {
    found.get_or_insert(each.dish_id, []).push(Absence {
      first_night: each.first_night,
      last_night: each.last_night,
      shift: each.shift,
    })
  }

  found
}

// Returns the ids of the dishes that have been dropped by `night`. That takes one absence with no
// end and no shift, so an endless one for each shift doesn't drop a dish.
pub fn load_dropped(edit tx: Tx, night: Date) -> Set<Int> {
  Set.of(tx.all<Int>("""
    select dish_id from {access.absences()}
    where first_night <= {night} and last_night is null and shift is null
    """))
}
