// Who may call the server. Technicians are named in a setting, and they issue keys to stations and
// researchers.
import codec
import error
import json { Json }
import server/auth
import server/config
import server/http
import server/verbs
import ./codes { Code }
import ./state { database }

// A higher role may do what a lower one may, except that only a station uploads.
const station_role = 0
const researcher_role = 1
pub const technician_role = 2

pub type Reader = verbs.HasRole<Text, researcher_role>
pub type Technician = http.Staff<Text>

pub type ResearcherName = Text where 1 <= it.size <= 200

// Whom a key signs in.
pub type Holder = station(Code) | researcher(ResearcherName)
pub Holder is Json

// Callers of every kind share one set of ids, so each kind of holder has a prefix.
pub fn station_id(station: Str) -> Text { "station:{station}" }

pub fn sign_in(technicians: config.Tokens, request: http.SignInRequest) -> auth.SignIn<Text> {
  if auth.verify_token(request.bearer(), technicians) is some(proof) {
    return auth.by_proof(proof, technician_role)
  }

  auth.by_hash(request.bearer(), hash => {
    (_, key) = database.state().keys.find(it => it.hash, codec.hex(hash)) else return :unknown
    match key.holder {
      :station(code) => :found(station_id(code), station_role)
      :researcher(name) => :found("researcher:{name}", researcher_role)
    }
  })
}

// A station that's calling a route under its own code.
pub check Uploader { pub caller: http.SignedIn<Text>, pub station: Code }

pub data InStation { station: Code }

pub Uploader is verbs.Caller<Text> {
  checks = ["own station"]
  fn admit(take by: http.SignedIn<Text>, given: InStation, edit _tx: verbs.NoDatabase) -> Uploader {
    if by.id != station_id(given.station) {
      fail error.forbidden("only a station's own key uploads its files", code: "wrong_station")
    }

    Uploader { caller: by, station: given.station }
  }
}
