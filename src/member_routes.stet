// Signing up, logging in and appointing staff. A new member can do nothing until they're given a
// part to play. Nobody is ever removed, since cases name those who acted in them.
import error
import json { Json }
import server/account
import server/http { Anyone, NoLimit, Request, Response, SignedIn, Staff }
import server/members
import server/store
import server/verbs { Verbs }
import ./paging { Wanted }
import ./state { database }
import ./staff

pub fn add_routes(edit router: http.Router<Text>) {
  router.write("POST /logout", log_out)
  router.read("GET /members", list)
  router.write("PUT /members/:id/role", set_role)

  // These hash a password, so they get a longer time limit.
  router.with(members.slow, group => {
    group.write("POST /join", join)
    group.write("POST /login", log_in)
    group.write("POST /password", change_password)
  })
}

// server/members limits the rate of these two itself.
fn join(_: Anyone<NoLimit>, request: Request) -> Response {
  members.sign_up_by_name(request, database)
}

fn log_in(_: Anyone<NoLimit>, request: Request) -> Response {
  members.log_in_by_name(request, database)
}

fn log_out(caller: SignedIn<Text>, request: Request) -> Response {
  members.log_out(request, caller, database)
}

data PasswordChange is Json { password: account.Password, new_password: account.Password }

fn change_password(caller: SignedIn<Text>, request: Request, change: PasswordChange) -> Response {
  members.new_password(
    request,
    caller,
    change.password,
    change.new_password,
    database,
    (_, member) => member.to_response(),
  )
}

data MemberView is Json { id: Text, name: Text, is_staff: Bool }

fn list(_: Staff<Text>, wanted: Wanted) -> Response {
  page = database.members().list(wanted.from, wanted.limit)
  items = page.items.map(member => MemberView {
    id: member.id,
    name: member.name,
    is_staff: member.role >= staff.staff_role,
  })

  paging.respond(store.Page { items, next: page.next })
}

data Appointment is Json { is_staff: Bool }

// Only an admin appoints staff, or any approver could make up a second one.
fn set_role(caller: Staff<Text>, request: Request, id: Str, appointment: Appointment) -> Response {
  if caller.role < staff.admin_role { fail error.forbidden("only an admin appoints staff") }
  role = if appointment.is_staff { staff.staff_role } else { 0 }
  database.write(request, caller, (_, tx) => {
    members.set_role(edit tx, id, role, members.as_staff(caller), database)
    http.empty(204)
  })
}
