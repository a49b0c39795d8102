// The crew's accounts. Nobody signs up by themselves: an admin adds each member.
import error
import json { Json }
import server/account
import server/db { Tx }
import server/http { Anyone, Created, NoLimit, Request, Response, SignedIn, Staff }
import server/members
import server/members_sql
import server/verbs { Verbs }
import ./access { Role }
import ./database { accounts }

pub fn add_routes(edit router: http.Router<Text>) {
  router.write("POST /logout", log_out)
  router.read("GET /crew", list_members)
  router.change("PATCH /crew/:id", change_member)

  // These hash a password, so they get a longer time limit.
  router.with(members.slow, group => {
    group.write("POST /login", log_in)
    group.write("PUT /password", change_own_password)
    group.write("POST /crew", add_member)
    group.write("PUT /crew/:id/password", reset_password)
  })
}

// Adds the admin that ADMIN_NAME names, if they're new. Each such admin outranks those who are
// added by a route, and so can demote or disable them. Nobody outranks one, so they're permanent.
pub fn add_permanent_admin() {
  members.add_admin_from_env("ADMIN_NAME", "ADMIN_PASSWORD", accounts, Role.admin.rank + 1)
}

// ## A member's own account

// server/members limits the guesses itself.
fn log_in(_: Anyone<NoLimit>, request: Request) -> Response {
  members.log_in(request, members.login_in(request, "name"), accounts, (_, member) => reply(member))
}

fn log_out(caller: SignedIn<Text>, request: Request) -> Response {
  members.log_out(request, caller, accounts)
}

data PasswordChange is Json { old_password: account.Password, password: account.Password }

fn change_own_password(
  caller: SignedIn<Text>,
  request: Request,
  change: PasswordChange,
) -> Response {
  members.new_password(
    request,
    caller,
    change.old_password,
    change.password,
    accounts,
    (_, member) => reply(member),
  )
}

data Member is Json { id: Text, name: Text, role: Role, is_disabled: Bool }

fn view(member: members.Member) -> Member {
  Member {
    id: member.id,
    name: member.name,
    role: access.role_of(member.role),
    is_disabled: member.disabled,
  }
}

// The library adds the new session's token to this.
fn reply(member: members.Member) -> Response { http.json(200, json.encode(view(member))) }

// ## What admins do
// The library lets each change only the members whom they outrank.

data Crew is Json { members: List<Member> }

fn list_members(_: Staff<Text>) -> Crew {
  Crew { members: members_sql.list().items.map(member => view(member)) }
}

data NewMember is Json { name: Text, password: Text, role: Role }

fn add_member(admin: Staff<Text>, new: NewMember) -> Created<Member> {
  hash = members.hash_password(new.password, accounts)
  Created(db.transaction(tx => {
    added = members.add_account(edit tx, new.name, hash, accounts)
    members.set_role(edit tx, added.id, new.role.rank, members.as_staff(admin), accounts)
    Member { id: added.id, name: added.name, role: new.role, is_disabled: false }
  }))
}

data MemberChange is Json { role: Role? = none, is_disabled: Bool? = none }

// Someone who leaves is disabled and never removed, so their notes and queries keep their name.
fn change_member(admin: Staff<Text>, edit tx: Tx, id: Text, change: MemberChange) {
  // The calls below look the member up, but an empty change makes none of them.
  _ = error.found(
    tx.one<Text>("select id from {members_sql.member_names()} member where id = {id}")
  )

  permission = members.as_staff(admin)
  match change.is_disabled {
    some(true) => members.disable(edit tx, id, permission, accounts)
    some(false) => members.enable(edit tx, id, permission, accounts)
    none => {}
  }

  // This comes last, since a member who is made an admin is no longer outranked.
  if change.role is some(role) {
    members.set_role(edit tx, id, role.rank, permission, accounts)
  }
}

data NewPassword is Json { password: Text }

fn reset_password(admin: Staff<Text>, id: Text, new: NewPassword) {
  hash = members.hash_password(new.password, accounts)
  db.transaction(tx => members.set_password(edit tx, id, hash, members.as_staff(admin), accounts))
}
