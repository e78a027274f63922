// Headquarters adds accounts, and hands out their tokens.
import error
import json { Json }
import sql { Row }
import server/auth
import server/db { Page, Tx }
import server/http { Created }
import server/row
import server/row_ids { Id }
import server/verbs { Verbs }
import ./access { Accounts, Headquarters, Role }
import ./fields { Name, Paging }
import ./restaurants

pub fn add_routes(edit router: http.Router<access.Credential>) {
  router.change("POST /accounts", add_account)
  router.query("GET /accounts", list_accounts)

  // A token is never stored, so a retry can't be sent the same one. It gets a new one.
  router.change("POST /accounts/:id/token", replace_token, key: :ignored)
  router.change("DELETE /accounts/:id/token", revoke_token)
}

data Account is Json, Row {
  id: Id<Accounts>,
  name: Text,
  role: Role,
  restaurant_id: Int?,
  region_id: Int?,
}

data NewAccount is Json { name: Name, role: Role, restaurant_id: Int?, region_id: Int? }

fn add_account(staff: Headquarters, edit tx: Tx, new: NewAccount) -> Created<Account> {
  error.check(
    (new.role == :manager) == (new.restaurant_id is not none),
    "a manager needs a restaurant_id, and nobody else has one",
  )
  error.check(
    (new.role == :inspector) == (new.region_id is not none),
    "an inspector needs a region_id, and nobody else has one",
  )
  if new.restaurant_id is some(id) {
    found = tx.one<Int>("select id from {access.restaurants_to_edit(staff)} where id = {id}")
    _ = error.check_field("restaurant_id", found, "isn't a restaurant")
  }

  if new.region_id is some(id) { restaurants.check_region(staff, edit tx, id) }

  Created(row.required(tx.execute_one<Account>("""
    insert into {access.accounts_to_edit(staff)} (name, role, restaurant_id, region_id)
    values ({new.name}, {new.role}, {new.restaurant_id}, {new.region_id}) returning *
    """)))
}

fn list_accounts(staff: Headquarters, edit tx: Tx, paging: Paging) -> Page<Account> {
  tx.page<Account>(access.accounts_to_edit(staff), "id", paging.page())
}

// The account's last token stops working.
fn replace_token(staff: Headquarters, edit tx: Tx, id: Int) -> http.Response {
  check_not_admin(id)
  token = auth.new_token()
  tx.must_change(
    "update {access.accounts_to_edit(staff)} set token_hash = {token.hash} where id = {id}"
  )
  http.json_with_token(201, "token", token)
}

// The account itself stays, since records name it.
fn revoke_token(staff: Headquarters, edit tx: Tx, id: Int) {
  accounts = access.accounts_to_edit(staff)

  // An older build may have issued the admin a second token, which can be revoked.
  issued = tx.one<Int>("select id from {accounts} where id = {id} and token_hash is not null")
  if issued is none { check_not_admin(id) }
  tx.must_change("update {accounts} set token_hash = null where id = {id}")
}

fn check_not_admin(id: Int) {
  if id == access.admin_id {
    fail error.conflict(
      "to end that token, change ADMIN_TOKEN and restart",
      code: "token_is_a_setting",
    )
  }
}
