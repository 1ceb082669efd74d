// The logins of agents and staff. Nobody can sign up by themselves.
import json { Json }
import server/account
import server/http { Anyone, NoLimit, Request, Response, SignedIn, Staff }
import server/members { Member }
import server/verbs { Verbs }
import ./access
import ./listing { Listing, Wanted }
import ./state { database }

pub fn add_routes(edit router: http.Router<Text>) {
  router.write("POST /logout", log_out)
  router.read("GET /people", list)
  router.write("POST /people/:id/disable", disable)
  router.write("POST /people/:id/enable", enable)

  // Hashing a password needs a longer time limit.
  router.with(members.slow, group => {
    group.write("POST /login", log_in)
    group.write("PUT /me/password", change_password)
    group.write("POST /people", add)
    group.write("PUT /people/:id/password", reset_password)
  })
}

// server/members limits the rate of this itself.
fn log_in(_: Anyone<NoLimit>, request: Request) -> Response {
  members.log_in_by_name(request, database)
}

fn log_out(caller: SignedIn<Text>, request: Request) -> Response {
  members.log_out(request, caller, database)
}

data PasswordChange is Json { old_password: account.Password, password: account.Password }

fn change_password(caller: SignedIn<Text>, request: Request, given: PasswordChange) -> Response {
  PasswordChange { old_password, password } = given
  members.new_password(request, caller, old_password, password, database, (_, member) => {
    member.to_response()
  })
}

fn list(_: Staff<Text>, wanted: Wanted) -> Listing<Member> {
  listing.of(database.members().list(wanted.from, wanted.limit))
}

data NewPerson is Json { name: Text, password: Text, is_staff: Bool = false }

fn add(staff: Staff<Text>, request: Request, new: NewPerson) -> Response {
  if new.is_staff { access.require_admin(staff) }
  hash = members.hash_password(new.password, database)
  database.write(request, staff, (_, tx) => {
    var member = members.add_account(edit tx, new.name, hash, database).to_member()
    if new.is_staff {
      member.role = access.staff_role
      members.set_role(edit tx, member.id, member.role, members.as_staff(staff), database)
    }

    member.to_response(201)
  })
}

data PasswordReset is Json { password: Text }

fn reset_password(staff: Staff<Text>, request: Request, id: Str, given: PasswordReset) -> Response {
  hash = members.hash_password(given.password, database)
  database.write(request, staff, (_, tx) => {
    members.set_password(edit tx, id, hash, members.as_staff(staff), database)
    http.empty(204)
  })
}

fn disable(staff: Staff<Text>, request: Request, id: Str) -> Response {
  database.write(request, staff, (_, tx) => {
    members.disable(edit tx, id, members.as_staff(staff), database)
    http.empty(204)
  })
}

fn enable(staff: Staff<Text>, request: Request, id: Str) -> Response {
  database.write(request, staff, (_, tx) => {
    members.enable(edit tx, id, members.as_staff(staff), database)
    http.empty(204)
  })
}
