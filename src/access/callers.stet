// The kinds of caller. A handler takes one as its first parameter, which says who may call it.
part of access

// Anyone who has an account.
pub check User { account: Account }

pub User is verbs.Caller<Credential> {
  checks = ["account"]
  fn admit(take by: SignedIn<Credential>, _given: (), edit tx: Tx) -> User {
    find_user(edit tx, by.id)
  }
}

// Every caller comes through here. A request signs in before its body comes, so its token may have
// been revoked or replaced since.
fn find_user(edit tx: Tx, credential: Credential) -> User {
  var accounts = Accounts.rows()
  if credential.token_hash is some(hash) { accounts = accounts.where("token_hash = {hash}") }
  account = tx.find<Account>(accounts, credential.account_id)
    else fail error.new(401, code: "token_revoked")
  User { account }
}

pub fn User.id(self) -> Int { @account.id }

pub check Headquarters {}

pub Headquarters is verbs.Caller<Credential> {
  checks = ["account"]
  fn admit(take by: Staff<Credential>, _given: (), edit tx: Tx) -> Headquarters {
    _ = find_user(edit tx, by.id)
    Headquarters {}
  }
}

// Someone who may see the restaurant in the path. Anyone else gets 404, as if it didn't exist.
pub check Viewer {
  pub readonly user: User,
  pub readonly restaurant_id: Int,
  pub readonly first_day: Date,
  pub readonly today: Date,  // In the restaurant's time zone.
}

data AtRestaurant { restaurant_id: Int }
data Site is Row { id: Int, time_zone: Text, first_day: Date }

pub Viewer is verbs.Caller<Credential> {
  checks = ["sees the restaurant"]
  fn admit(take by: SignedIn<Credential>, given: AtRestaurant, edit tx: Tx) -> Viewer {
    find_viewer(edit tx, by, given)
  }
}

fn find_viewer(edit tx: Tx, by: SignedIn<Credential>, at: AtRestaurant) -> Viewer {
  user = find_user(edit tx, by.id)
  site = error.found(tx.find<Site>(restaurants(user), at.restaurant_id))
  today = days.date_in_saved_zone(site.time_zone, Clock.now())
  Viewer { user, restaurant_id: site.id, first_day: site.first_day, today }
}

// A list or a report is read in a later snapshot than its caller was admitted in, and the
// restaurant may have moved in between.
pub fn Viewer.check_still_sees(self, edit tx: Tx) {
  _ = error.found(tx.find<Site>(restaurants(@user), @restaurant_id))
}

// The manager of the restaurant in the path, or headquarters on their behalf.
pub check Manager { pub readonly viewer: Viewer }

pub Manager is verbs.Caller<Credential> {
  checks = ["sees the restaurant", "not an inspector"]
  fn admit(take by: SignedIn<Credential>, given: AtRestaurant, edit tx: Tx) -> Manager {
    viewer = find_viewer(edit tx, by, given)
    if viewer.user.account.role == :inspector { fail error.forbidden() }
    Manager { viewer }
  }
}

// A manager may not, since they could erase their own misses.
pub fn Manager.may_close_past_days(self) -> Bool { @viewer.user.account.role == :headquarters }

// An inspector for the region of the restaurant in the path.
pub check Inspector { pub readonly viewer: Viewer }

pub Inspector is verbs.Caller<Credential> {
  checks = ["sees the restaurant", "inspector"]
  fn admit(take by: SignedIn<Credential>, given: AtRestaurant, edit tx: Tx) -> Inspector {
    viewer = find_viewer(edit tx, by, given)
    if viewer.user.account.role != :inspector { fail error.forbidden() }
    hold_off_moves(viewer, edit tx)
    Inspector { viewer }
  }
}

// Headquarters, or an inspector for the region of the restaurant in the path.
pub check Overseer { pub readonly viewer: Viewer }

pub Overseer is verbs.Caller<Credential> {
  checks = ["sees the restaurant", "not a manager"]
  fn admit(take by: SignedIn<Credential>, given: AtRestaurant, edit tx: Tx) -> Overseer {
    viewer = find_viewer(edit tx, by, given)
    if viewer.user.account.role == :manager { fail error.forbidden() }
    hold_off_moves(viewer, edit tx)
    Overseer { viewer }
  }
}

// Without this lock, an inspector's write could be saved after a move had been answered.
fn hold_off_moves(viewer: Viewer, edit tx: Tx) {
  _ = tx.one<Int>("select id from {Restaurants.rows()} where id = {viewer.restaurant_id} for share")
}

// Headquarters, at the restaurant in the path. Others only get 403 if they can see it.
pub check Mover { pub readonly staff: Headquarters, pub readonly viewer: Viewer }

pub Mover is verbs.Caller<Credential> {
  checks = ["sees the restaurant", "headquarters"]
  fn admit(take by: SignedIn<Credential>, given: AtRestaurant, edit tx: Tx) -> Mover {
    viewer = find_viewer(edit tx, by, given)
    if viewer.user.account.role != :headquarters { fail error.forbidden() }
    Mover { staff: Headquarters {}, viewer }
  }
}
