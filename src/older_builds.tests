// Helpers for the tests that upgrade a database which an older build wrote.
import sql
import server/db { Schema }
import server/test_db
import ./database
import ./main

// Each is named for what it was the last to do, and had run that many of the migrations. The
// comment is the first one that it hadn't run.
pub table OlderBuild        | migrations: Int {
  stored_first_owners_token | 13  // first_owner_has_no_stored_token
  took_unreachable_numbers  | 14  // renumber_unreachable_checks
  forgot_deleted_checks     | 15  // create_deleted_check
  had_no_renumbering        | 17  // sale_follows_its_check
  compared_line_order       | 22  // alias_is_its_last_holders
}

// Runs today's server on that build's database, which has the rows that `stored` adds.
pub fn with_upgrade_from(build: OlderBuild, stored: Sql, scene: fn()) {
  test_db.run(main.main, database.Migrations.steps[..build.migrations], inserts: [stored], scene)
}
