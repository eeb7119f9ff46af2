// Who is calling, and which tables they may reach. A statement takes each table from one of these
// functions, which asks for the caller who may use it, so a handler can't forget the check.

import error
import json { Json }
import keys
import sql { Row }
import server/auth
import server/db { Tx }
import server/http { SignedIn, Staff }
import server/row_ids { Id }
import server/tables
import server/verbs

// ## Callers

// The library knows a role by its number, and only lets the last one through as `Staff`.
pub type Role = cashier | cook | buyer | owner
pub Role is Json
pub Role is Row

// Who signed in, and with which stored token. `OWNER_TOKEN` isn't stored, so it has no hash.
pub type Bearer { account_id: Int, token_hash: [u8; 32]? }

pub type Employee = OnDuty<Working>
pub type Buyer = OnDuty<Buying>
pub type Cook = OnDuty<Cooking>
pub type Cashier = OnDuty<Cashing>
pub type Kitchen = OnDuty<Stocking>

// A job that some roles may do. The owner may do them all.
pub trait Duty { const roles: List<Role> }

pub type Working {}
pub Working is Duty { roles = [:buyer, :cook, :cashier] }

pub type Buying {}
pub Buying is Duty { roles = [:buyer] }

pub type Cooking {}
pub Cooking is Duty { roles = [:cook] }

pub type Cashing {}
pub Cashing is Duty { roles = [:cashier] }

pub type Stocking {}
pub Stocking is Duty { roles = [:buyer, :cook] }

// A caller who may do the duty `D`.
pub check OnDuty<D> { role: Role }

pub OnDuty<D: Duty> is verbs.Caller<Bearer> {
  // These are the roles that it refuses.
  checks = Role.all.filter(role => not may_do(role, D.roles)).map(role => role.name)

  fn admit(take by: SignedIn<Bearer>, _given: (), edit tx: Tx) -> OnDuty<D> {
    confirm_token(edit tx, by)
    role = Role.all[by.role]
    if not may_do(role, D.roles) { fail error.forbidden() }
    OnDuty { role }
  }
}

fn may_do(role: Role, roles: [Role]) -> Bool { role == :owner or roles.has(role) }

// For the part of a duty that's the owner's alone. Anyone else gets 403.
pub fn must_be_owner<D>(caller: OnDuty<D>) {
  claim succeeds == (caller.role is :owner)

  if caller.role != :owner { fail error.forbidden() }
}

pub check Owner { staff: Staff<Bearer> }

pub Owner is verbs.Caller<Bearer> {
  checks = ["owner"]

  fn admit(take by: Staff<Bearer>, _given: (), edit tx: Tx) -> Owner {
    confirm_token(edit tx, http.caller_of_staff(by))
    Owner { staff: by }
  }
}

// A caller is signed in before their body arrives, and may have lost their token since. This runs
// in a change's own transaction.
fn confirm_token(edit tx: Tx, by: SignedIn<Bearer>) {
  hash = by.id.token_hash else return
  own = Accounts.readable(by.owner())
  if tx.one<Int>("select id from {own} where token_hash = {hash}") is none { fail error.new(401) }
}

// The migration that makes the table adds this account, which is an owner.
pub const first_owner_id = 1

data TokenOwner is Row { id: Int, role: Role }

// The first owner's token is a setting. Every other is stored, as its hash.
pub fn sign_in(request: http.SignInRequest, owner_token: keys.Key) -> auth.SignIn<Bearer> {
  proof = auth.verify_key("OWNER_TOKEN", request.bearer(), owner_token) catch e {
    return auth.key_unavailable(e)
  }

  if proof is not none {
    first_owner = Bearer { account_id: first_owner_id, token_hash: none }
    return auth.by_proof_lookup_with_id(proof, _ => :found(first_owner, Int(Role.owner)), id_of)
  }

  auth.by_hash_with_id(request.bearer(), find_bearer, id_of)
}

fn find_bearer(take hash: [u8; 32]) -> auth.LookupResult<Bearer> {
  found = Accounts.whole().find_by_token<TokenOwner>("token_hash", hash) else return :unknown
  :found(Bearer { account_id: found.id, token_hash: hash }, Int(found.role))
}

fn id_of(bearer: Bearer) -> Text { "{bearer.account_id}" }

type Editable<T> = sql.Writable<T, sql.Everyone>

// ## Accounts

pub type Accounts {}

Accounts is tables.OfMember {
  name = "account"
  member_column = "id"
}

pub fn accounts(owner: Owner) -> Editable<Accounts> { Accounts.whole().for_staff(owner.staff) }

// ## The menu

pub type Sections {}
Sections is tables.Shared { name = "section" }

pub Sections is row_ids.Table {
  Key = Int
  fn column() -> row_ids.Column { Sections.whole().ids_in("id") }
}

pub fn sections() -> sql.Rows<Sections> { Sections.rows().read_only() }
pub fn edit_sections(_: Owner) -> Editable<Sections> { Sections.rows() }

pub type Dishes {}
Dishes is tables.Shared { name = "dish" }

pub Dishes is row_ids.Table {
  Key = Int
  fn column() -> row_ids.Column { Dishes.whole().ids_in("id") }
}

pub fn dishes() -> sql.Rows<Dishes> { Dishes.rows().read_only() }
pub fn edit_dishes(_: Owner) -> Editable<Dishes> { Dishes.rows() }

pub type MenuPrices {}
MenuPrices is tables.Shared { name = "menu_price" }

pub fn menu_prices() -> sql.Rows<MenuPrices> { MenuPrices.rows().read_only() }
pub fn edit_menu_prices(_: Owner) -> Editable<MenuPrices> { MenuPrices.rows() }

pub type Platters {}
Platters is tables.Shared { name = "platter" }

pub Platters is row_ids.Table {
  Key = Int
  fn column() -> row_ids.Column { Platters.whole().ids_in("id") }
}

pub fn platters() -> sql.Rows<Platters> { Platters.rows().read_only() }
pub fn edit_platters(_: Owner) -> Editable<Platters> { Platters.rows() }

pub type PlatterParts {}
PlatterParts is tables.Shared { name = "platter_part" }

pub fn platter_parts() -> sql.Rows<PlatterParts> { PlatterParts.rows().read_only() }
pub fn edit_platter_parts(_: Owner) -> Editable<PlatterParts> { PlatterParts.rows() }

// ## The kitchen

pub type Ingredients {}
Ingredients is tables.Shared { name = "ingredient" }

pub Ingredients is row_ids.Table {
  Key = Int
  fn column() -> row_ids.Column { Ingredients.whole().ids_in("id") }
}

pub fn ingredients() -> sql.Rows<Ingredients> { Ingredients.rows().read_only() }
pub fn edit_ingredients(_: Kitchen) -> Editable<Ingredients> { Ingredients.rows() }

pub type Purchases {}
Purchases is tables.Shared { name = "purchase" }

pub fn purchases(_: Buyer) -> Editable<Purchases> { Purchases.rows() }
pub fn all_purchases(_: Owner) -> sql.Rows<Purchases> { Purchases.rows().read_only() }

pub type Yields {}
Yields is tables.Shared { name = "yield" }

pub fn yields(_: Cook) -> Editable<Yields> { Yields.rows() }
pub fn all_yields(_: Owner) -> sql.Rows<Yields> { Yields.rows().read_only() }

pub type RecipeLines {}
RecipeLines is tables.Shared { name = "recipe_line" }

pub fn recipe_lines(_: Cook) -> Editable<RecipeLines> { RecipeLines.rows() }
pub fn all_recipe_lines(_: Owner) -> sql.Rows<RecipeLines> { RecipeLines.rows().read_only() }

pub type Absences {}
Absences is tables.Shared { name = "absence" }

pub fn absences() -> sql.Rows<Absences> { Absences.rows().read_only() }
pub fn edit_absences(_: Cook) -> Editable<Absences> { Absences.rows() }

// ## The till

pub type Checks {}
Checks is tables.Shared { name = "guest_check" }

pub fn checks(_: Cashier) -> Editable<Checks> { Checks.rows() }
pub fn all_checks(_: Owner) -> Editable<Checks> { Checks.rows() }

pub type DeletedChecks {}
DeletedChecks is tables.Shared { name = "deleted_check" }

pub fn deleted_checks(_: Cashier) -> sql.Rows<DeletedChecks> { DeletedChecks.rows().read_only() }
pub fn edit_deleted_checks(_: Owner) -> Editable<DeletedChecks> { DeletedChecks.rows() }

pub type CheckAliases {}
CheckAliases is tables.Shared { name = "check_alias" }

pub fn check_aliases(_: Cashier) -> sql.Rows<CheckAliases> { CheckAliases.rows().read_only() }
pub fn edit_check_aliases(_: Owner) -> Editable<CheckAliases> { CheckAliases.rows() }

pub type Sales {}
Sales is tables.Shared { name = "sale" }

pub fn sales(_: Cashier) -> Editable<Sales> { Sales.rows() }
pub fn all_sales(_: Owner) -> sql.Rows<Sales> { Sales.rows().read_only() }
