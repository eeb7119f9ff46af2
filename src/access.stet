// Who is calling, and which tables they may reach. A statement takes each table from one of these
// functions, which asks for the caller who may use it, so a handler can't forget the check.

import keys
import sql
import server/auth
import server/http { Staff }
import server/row_ids { Id }
import server/tables

// ## Callers

// The library knows a role by its number, and only lets the last one through as `Staff`.
pub type Role = cashier | cook | buyer | owner

pub type Owner = Staff<Text>

const first_owner_id: Str = "1"

pub fn sign_in(request: http.SignInRequest, owner_token: keys.Key) -> auth.SignIn<Text> {
  proof = auth.verify_key("OWNER_TOKEN", request.bearer(), owner_token) catch e {
    return auth.key_unavailable(e)
  }

  auth.by_proof_lookup(proof, _ => :found(copy first_owner_id, Int(Role.owner)))
}

// ## The menu

pub type Sections {}
Sections is tables.Shared { name = "section" }

pub Sections is row_ids.Table {
  Key = Int
  fn column() -> row_ids.Column { Sections.whole().ids_in("id") }
}

pub fn edit_sections(_: Owner) -> sql.Writable<Sections, sql.Everyone> { Sections.rows() }
