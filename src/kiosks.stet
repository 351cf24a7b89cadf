// The return kiosks and their keys. Each kiosk is a team of its own to server/api_keys, so its key
// outlasts the account of the admin who issued it.
import error
import json { Json }
import server/account
import server/api_keys
import server/http { Request, Response, Staff }
import server/members
import server/verbs { HasRole, Verbs }
import ./accounts { admin_role, Clerk }
import ./state { Code, database, Kiosk, Name }

pub fn add_routes(edit router: http.Router<Text>) {
  router.read("GET /kiosks", list_kiosks)
  router.write("PUT /kiosks/:id", put_kiosk)
  router.with(members.slow, group => group.write("POST /kiosks/:id/key", issue_key))
  router.write("DELETE /kiosks/:id/key", revoke_key)
}

data KioskView is Json { id: Text, name: Text, key: api_keys.Key? }
data KioskList is Json { kiosks: List<KioskView> }

fn list_kiosks(_: Clerk, request: Request) -> KioskList {
  rows = database.read(request, state => state.kiosks.all().to_list())
  accounts = database.members()
  kiosks = rows.map(((id, kiosk)) => {
    KioskView { id, name: kiosk.name, key: api_keys.list(accounts, :team(id)).last() }
  })

  KioskList { kiosks }
}

data KioskBody is Json { name: Name }

fn put_kiosk(admin: Staff<Text>, request: Request, id: Code, body: KioskBody) -> Response {
  database.write(request, admin, (state, _) => {
    state.kiosks.put(id, Kiosk { name: body.name })
    http.json_of(200, body)
  })
}

// A kiosk has one key at a time, so this ends the one that it had.
fn issue_key(admin: HasRole<Text, admin_role>, request: Request, id: Code) -> Response {
  api_keys.create(
    request,
    admin.caller,
    account.password_if_sent(request),
    id,
    database,
    password_grace: 10m,
    (state, tx, key) => {
      _ = error.found(state.kiosks.get(id))
      for other in api_keys.list(tx.members, :team(id)) {
        if other.id != key.id { api_keys.revoke(edit tx, :team(id), other.id) }
      }

      http.json_of(201, key)
    },
    rights: :team(id),
    prefix: "kiosk_",
  )
}

fn revoke_key(admin: Staff<Text>, request: Request, id: Code) -> Response {
  database.write(request, admin, (state, tx) => {
    _ = error.found(state.kiosks.get(id))
    api_keys.revoke_team_keys(edit tx, id)
    http.empty(204)
  })
}
