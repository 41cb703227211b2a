// Signing up, logging in, resetting a login and appointing staff. A new member can do nothing until
// they're given a part to play. Nobody is ever removed, since cases name those who acted in them.
import error
import json { Json }
import unicode
import server/account
import server/http { Anyone, NoLimit, Request, Response, SignedIn, Staff }
import server/members { Member, Members, PasswordHash, Permission }
import server/saved_state { Draft, Tx }
import server/store
import server/verbs { Verbs }
import ./access
import ./fields { Statement }
import ./history { Entry }
import ./paging { Wanted }
import ./state { State, database }
import ./staff

pub fn add_routes(edit router: http.Router<Text>) {
  router.write("POST /logout", log_out)
  router.read("GET /members", list)
  router.write("PUT /members/:id/role", set_role)

  // These hash a password, so they get a longer time limit.
  router.with(members.slow, group => {
    group.write("POST /join", join)
    group.write("POST /login", log_in)
    group.write("POST /password", change_password)
    group.write("POST /members/:id/password", reset_login)
  })
}

// server/members limits the rate of these two itself.
fn join(_: Anyone<NoLimit>, request: Request) -> Response {
  members.sign_up_by_name(request, database)
}

fn log_in(_: Anyone<NoLimit>, request: Request) -> Response {
  members.log_in_by_name(request, database)
}

fn log_out(caller: SignedIn<Text>, request: Request) -> Response {
  members.log_out(request, caller, database)
}

data PasswordChange is Json { password: account.Password, new_password: account.Password }

fn change_password(caller: SignedIn<Text>, request: Request, change: PasswordChange) -> Response {
  members.new_password(
    request,
    caller,
    change.password,
    change.new_password,
    database,
    (_, member) => member.to_response(),
  )
}

data Reset is Json { new_password: Text, text: Statement }

fn reset_login(caller: Staff<Text>, request: Request, id: Str, reset: Reset) -> Response {
  access.permit_admin(caller, "only an admin resets a login")
  password = hash_for(member_to_reset(database.members(), id), reset.new_password)
  database.write(request, caller, (state, tx) => {
    take_reset(edit state, edit tx, members.as_staff(caller), id, password, reset.text)
  })
}

// This is the route's whole change, so that the claim covers all that it does.
fn take_reset(
  edit state: State,
  edit tx: Tx,
  permission: Permission,
  id: Str,
  password: PasswordHash,
  reason: Str,
) -> Response {
  claim identical(state, State { ..old state, history: state.history })

  _ = member_to_reset(tx.members, id)  // They may have been appointed during the hashing.
  members.set_password(edit tx, id, password, permission, database)
  for case_id in state.cases.all_with_key(it => it.open_for, id).keys() {
    entry = Entry { event: :login_reset, party: id, text: reason }
    history.record(edit state.history, edit tx, case_id, entry)
  }

  http.empty(204)
}

// With a second login on the staff, the admin could give both approvals.
fn member_to_reset(people: Members, id: Str) -> Member {
  member = error.found(people.get(id))
  if staff.is_staff(people, id) {
    fail error.conflict("that member is staff", code: "is_staff")
  }

  member
}

// `hash_password` refuses all that joining does, except for the member's name.
fn hash_for(member: Member, password: Str) -> PasswordHash {
  is_name = unicode.name_key(password) == unicode.name_key(member.name)
  error.check(not is_name, "the password can't be the member's name", code: "bad_password")
  members.hash_password(password, database)
}

data MemberView is Json { id: Text, name: Text, is_staff: Bool }

fn list(_: Staff<Text>, wanted: Wanted) -> Response {
  page = database.members().list(wanted.from, wanted.limit)
  items = page.items.map(member => MemberView {
    id: member.id,
    name: member.name,
    is_staff: member.role >= staff.staff_role,
  })

  paging.respond(store.Page { items, next: page.next })
}

data Appointment is Json { is_staff: Bool }

// Only an admin appoints staff, or any approver could make up a second one.
fn set_role(caller: Staff<Text>, request: Request, id: Str, appointment: Appointment) -> Response {
  access.permit_admin(caller, "only an admin appoints staff")
  role = if appointment.is_staff { staff.staff_role } else { 0 }
  database.write(request, caller, (_, tx) => {
    members.set_role(edit tx, id, role, members.as_staff(caller), database)
    http.empty(204)
  })
}

// For `main`. A new admin takes the place of every earlier one, which is how a stolen admin login
// is taken back. No admin outranks another, so this needs the app's own permission.
pub fn add_admin() {
  members.add_admin_from_env_with(
    "ADMIN_NAME",
    "ADMIN_PASSWORD",
    database,
    role: staff.admin_role,
    (Draft { tx, .. }, admin) => {
      tx.allow_when_full()  // Whoever stole the login could have filled the store with it.
      for member in tx.members.list().items {
        if member.role >= staff.admin_role and member.id != admin.id {
          members.set_role(edit tx, member.id, 0, members.allowed_by_app(), database)
        }
      }
    },
  )
}
