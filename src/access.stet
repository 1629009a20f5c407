// Who is calling. The design system team are the staff, and their tokens are in a setting.
import server/auth
import server/config
import server/http

pub const staff_role = 1

pub fn sign_in(team: config.Tokens, request: http.SignInRequest) -> auth.SignIn<Text> {
  auth.by_proof(auth.verify_token(request.bearer(), team), staff_role)
}
