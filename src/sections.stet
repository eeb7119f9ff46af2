// The sections of the menu. A dish is only ever compared with the others in its section.
import error
import json { Json }
import sql { Row }
import server/db { Page, Tx }
import server/http { Created }
import server/owned
import server/row
import server/row_ids { Id }
import server/verbs { Verbs }
import ./access { Employee, Owner, Sections }
import ./names { Name }

pub fn add_routes(edit router: http.Router<access.Bearer>) {
  router.read("GET /sections", list_sections)
  router.change("POST /sections", add_section)
  router.change("PUT /sections/:id", rename_section)
}

pub data Section is Json, Row { id: Id<Sections>, name: Text }

fn list_sections(_: Employee, paging: owned.Wanted<500>) -> Page<Section> {
  db.page<Section>(access.sections(), "id", paging.page())
}

data NewSection is Json { name: Name }

// If the name is taken, the unique key makes the reply a 409.
fn add_section(owner: Owner, edit tx: Tx, new: NewSection) -> Created<Section> {
  Created(row.required(tx.execute_one<Section>("""
    insert into {access.edit_sections(owner)} (name, name_key)
    values ({new.name}, {names.key(new.name)}) returning *
    """)))
}

fn rename_section(owner: Owner, edit tx: Tx, id: Int, new: NewSection) -> Section {
  error.found(tx.execute_one<Section>("""
    update {access.edit_sections(owner)} set name = {new.name}, name_key = {names.key(new.name)}
    where id = {id} returning *
    """))
}

// Fails with 400 unless the id that was sent in `field` is a section's.
pub fn must_exist(edit tx: Tx, field: Str, id: Int) {
  _ = error.check_field(field, tx.find<Section>(access.sections(), id), "isn't a section")
}
