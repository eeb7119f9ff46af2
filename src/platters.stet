// Shared platters, which are made of portions of dishes. A platter never changes, so a check that's
// uploaded late is still spread over what was served. A new mix is a new platter.
import json { Json }
import sql { Row }
import server/db { Tx }
import server/http { Created }
import server/row
import server/row_ids { Id }
import server/verbs { Verbs }
import ./access { Employee, Owner, Platters }
import ./amounts { PartPortions }
import ./dishes
import ./names { Name }
import ./refusals { ListedIds }

pub fn add_routes(edit router: http.Router<access.Bearer>) {
  router.query("GET /platters", list_platters)
  router.change("POST /platters", add_platter)
}

pub data Part is Json { dish_id: Int, portions: PartPortions }
data PartRow is Row { platter_id: Int, dish_id: Int, portions: PartPortions }

// Returns each platter's parts, by its id.
pub fn load_parts(edit tx: Tx) -> Map<Int, List<Part>> {
  var parts = Map<Int, List<Part>>()
  for each in tx.all<PartRow>(
    "select * from {access.platter_parts()} order by platter_id, dish_id"
  ) {
    parts.get_or_insert(each.platter_id, [])
      .push(Part { dish_id: each.dish_id, portions: each.portions })
  }

  parts
}

pub data PlatterRow is Row { id: Id<Platters>, name: Text }
data Platter is Json { id: Id<Platters>, name: Text, parts: List<Part> }
data Listing is Json { items: List<Platter> }

fn list_platters(_: Employee, edit tx: Tx) -> Listing {
  parts = load_parts(edit tx)
  rows = tx.all<PlatterRow>("select * from {access.platters()} order by id")
  Listing {
    items: rows.map(each => Platter {
      id: each.id,
      name: each.name,
      parts: parts.get(each.id.value) else panic("a platter is saved with its parts"),
    }),
  }
}

type Parts = List<Part> where 1 <= it.size <= 30
data NewPlatter is Json { name: Name, parts: Parts }

fn add_platter(owner: Owner, edit tx: Tx, new: NewPlatter) -> Created<Platter> {
  var listed = ListedIds()
  for at, part in new.parts {
    field = "parts[{at}].dish_id"
    dishes.must_exist(edit tx, field, part.dish_id)
    listed.add(field, part.dish_id)
  }

  added = row.required(
    tx.execute_one<PlatterRow>(
      "insert into {access.edit_platters(owner)} (name) values ({new.name}) returning *"
    )
  )
  parts = new.parts.sorted_by(part => part.dish_id)
  _ = tx.insert_all(
    access.edit_platter_parts(owner),
    parts.map(part => PartRow {
      platter_id: added.id.value,
      dish_id: part.dish_id,
      portions: part.portions,
    }),
  )
  Created(Platter { id: added.id, name: added.name, parts })
}
