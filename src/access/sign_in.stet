// Finds the account that a request's token belongs to.
part of access

// In order of rank, since the library knows a role by its number.
pub type Role = manager | inspector | headquarters
pub Role is Json
pub Role is Row

// The migrations add this account, which is headquarters.
pub const admin_id = 1

// A manager has a restaurant, and an inspector has a region.
data Account is Row { id: Int, role: Role, restaurant_id: Int?, region_id: Int? }

// What a request signed in with. It has no hash if that was the admin's token.
pub type Credential { account_id: Int, token_hash: [u8; 32]? }

fn Credential.name(self) -> Text { "{@account_id}" }

// The admin's token is a setting. Every other is stored, as its hash.
pub fn sign_in(request: http.SignInRequest, admin_token: keys.Key) -> auth.SignIn<Credential> {
  proof = auth.verify_key("ADMIN_TOKEN", request.bearer(), admin_token) catch e {
    return auth.key_unavailable(e)
  }

  if proof is not none {
    admin = Credential { account_id: admin_id, token_hash: none }
    return auth.by_proof_lookup_with_id(
      proof,
      _ => :found(admin, Int(Role.headquarters)),
      Credential.name,
    )
  }

  auth.by_hash_with_id(request.bearer(), hash => {
    account = Accounts.whole().find_by_token<Account>("token_hash", hash) else return :unknown
    :found(Credential { account_id: account.id, token_hash: hash }, Int(account.role))
  }, Credential.name)
}
