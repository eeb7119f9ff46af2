// The sections of the menu. A dish is only ever compared with the others in its section.
import json { Json }
import sql { Row }
import server/db { Tx }
import server/http { Created }
import server/row
import server/row_ids { Id }
import server/verbs { Verbs }
import ./access { Owner, Sections }
import ./names { Name }

pub fn add_routes(edit router: http.Router<Text>) { router.change("POST /sections", add_section) }

pub data Section is Json, Row { id: Id<Sections>, name: Text }
data NewSection is Json { name: Name }

// If the name is taken, the unique key makes the reply a 409.
fn add_section(owner: Owner, edit tx: Tx, new: NewSection) -> Created<Section> {
  Created(row.required(tx.execute_one<Section>("""
    insert into {access.edit_sections(owner)} (name, name_key)
    values ({new.name}, {names.key(new.name)}) returning *
    """)))
}
