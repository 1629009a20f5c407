// Who is calling. The design system team are the staff, and their tokens are in a setting. Anyone
// else has a key that the team issued, which reaches only their own license.
import codec
import error
import server/auth
import server/config
import server/http
import ./calendar { day_at }
import ./pool { PersonId }
import ./state { database }

pub const staff_role = 1

// This keeps a person's id apart from the name of a team's token.
const person_prefix = "person:"

pub fn sign_in(team: config.Tokens, request: http.SignInRequest) -> auth.SignIn<Text> {
  if auth.verify_token(request.bearer(), team) is some(proof) {
    return auth.by_proof(proof, staff_role)
  }

  auth.by_hash(request.bearer(), hash => {
    person = database.state().key_holder(codec.hex(hash), day_at(Clock.now())) else return :unknown
    :found("{person_prefix}{person}", 0)
  })
}

// Returns whose key the caller has. A team's token is nobody's.
pub fn person_of(caller_id: Str) -> PersonId {
  person_signed_in_as(caller_id) else fail error.forbidden(code: "not_a_person")
}

pub fn person_signed_in_as(caller_id: Str) -> PersonId? {
  PersonId.of(try caller_id.strip_prefix(person_prefix))
}
