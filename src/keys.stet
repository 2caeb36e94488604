// The keys that technicians issue to stations and researchers.
import codec
import error
import json { Json }
import server/auth
import server/http { Request, Response }
import server/verbs { Verbs }
import ./access { Holder, Technician }
import ./paging { Page, PageWanted }
import ./state { database, Key }

pub fn add_routes(edit router: http.Router<Text>) {
  router.write("POST /keys", issue)
  router.read("GET /keys", list)
  router.write("DELETE /keys/:id", revoke)
}

data NewKey is Json { holder: Holder }
data KeyJson is Json { id: Text, holder: Holder, issued_by: Text, issued_at: Moment }

fn key_json(id: Str, key: Key) -> KeyJson {
  KeyJson { id, holder: key.holder, issued_by: key.issued_by, issued_at: key.issued_at }
}

// Only the key's hash is stored, so this reply is the one time that it's shown.
fn issue(caller: Technician, request: Request, new: NewKey) -> Response {
  token = auth.new_token()
  hash = codec.hex(token.hash)
  database.write(request, caller, (state, tx) => {
    if new.holder is :station(code) { state.check_registered(code) }
    id = tx.new_id()
    key = Key { hash, holder: new.holder, issued_by: tx.user_id, issued_at: tx.now }
    state.keys.insert(id, key)
    http.json_of(201, key_json(id, key)).with_token("key", token)
  })
}

fn list(_: Technician, request: Request, wanted: PageWanted) -> Page<KeyJson> {
  database.read(request, state => {
    page = state.keys.all().page(wanted.from, wanted.limit, (id, key) => key_json(id, key))
    Page { items: page.items, next: page.next }
  })
}

fn revoke(caller: Technician, request: Request, id: Str) -> Response {
  database.write(request, caller, (state, _) => {
    if not state.keys.has(id) { fail error.not_found("there's no such key") }
    state.keys.remove(id)
    http.empty(204)
  })
}
