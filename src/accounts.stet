// Staff accounts. Nobody can sign up, so whoever has a session works at the library.
import error
import json { Json }
import settings
import server/account
import server/http { Anyone, NoLimit, Request, Response, SignedIn, Staff }
import server/members
import server/verbs { Verbs }
import ./state { database }

// Any member of staff.
pub type Clerk = SignedIn<Text>

// The role of those who also manage accounts and kiosks.
pub const admin_role = 1

// What ADMIN_NAME is at this start. Whoever sets that controls the server, so only the admin whom
// it names can remove the others.
pub type HeadAdmin { name: Text? }

pub fn HeadAdmin.from_settings() -> HeadAdmin {
  HeadAdmin { name: settings.text("ADMIN_NAME").map(name => "{name}") }
}

fn HeadAdmin.id(self, accounts: members.Members) -> Text? { accounts.by_name(try @name)?.id }

pub fn add_routes(edit router: http.Router<Text>) {
  router.write("POST /logout", end_session)
  router.read("GET /staff", list_staff)
  router.write("DELETE /staff/:id", remove_staff)

  // These hash a password, so they get a longer time limit.
  router.with(members.slow, group => {
    group.write("POST /login", start_session)
    group.write("POST /password", change_password)
    group.write("POST /staff", add_clerk)
  })
}

// server/members limits wrong guesses itself.
fn start_session(_: Anyone<NoLimit>, request: Request) -> Response {
  members.log_in_by_name(request, database)
}

fn end_session(clerk: Clerk, request: Request) -> Response {
  members.log_out(request, clerk, database)
}

data Passwords is Json { old_password: account.Password, password: account.Password }

fn change_password(clerk: Clerk, request: Request, sent: Passwords) -> Response {
  members.new_password(request, clerk, sent.old_password, sent.password, database, (_, member) => {
    member.to_response()
  })
}

data NewClerk is Json { name: Text, password: Text }

fn add_clerk(admin: Staff<Text>, request: Request, new: NewClerk) -> Response {
  hash = members.hash_password(new.password, database)
  database.write(request, admin, (_, tx) => {
    members.add_account(edit tx, new.name, hash, database).to_member().to_response(201)
  })
}

data StaffList is Json { staff: List<members.Member> }

fn list_staff(_: Staff<Text>) -> StaffList { StaffList { staff: database.members().list().items } }

fn remove_staff(admin: Staff<Text>, request: Request, id: Str) -> Response {
  head = settings.Given<HeadAdmin>.get()
  database.write(request, admin, (_, tx) => {
    _ = error.found(tx.members.get(id))
    permission = if head.id(tx.members) == tx.user_id and id != tx.user_id {
      members.allowed_by_app()
    } else {
      members.as_staff(admin)  // This only covers clerks.
    }

    members.remove_account(edit tx, id, permission, database)
    http.empty(204)
  })
}
