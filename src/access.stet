// Who may call the server.
import server/auth
import server/config
import server/http

pub const technician_role = 2

pub type Technician = http.Staff<Text>

pub fn sign_in(technicians: config.Tokens, request: http.SignInRequest) -> auth.SignIn<Text> {
  auth.by_proof(auth.verify_token(request.bearer(), technicians), technician_role)
}
