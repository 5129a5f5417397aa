// Who may do what. Customers don't sign in. Writers and editors send a bearer token, and an editor
// may do all that a writer may.
import settings
import server/auth
import server/config
import server/http

const writer_role = 0
pub const editor_role = 1

pub type Writer = http.SignedIn<Text>
pub type Editor = http.Staff<Text>

pub type Team { writers: config.Tokens, editors: config.Tokens }

pub fn Team.from_settings() -> Team {
  writers = if settings.has("WRITER_TOKENS") {
    config.tokens_from_env("WRITER_TOKENS")
  } else {
    config.empty_tokens()
  }

  Team { writers, editors: config.tokens_from_env("EDITOR_TOKENS") }
}

pub fn Team.sign_in(self, request: http.SignInRequest) -> auth.SignIn<Text> {
  if auth.verify_token(request.bearer(), @editors) is some(editor) {
    return auth.by_proof(editor, editor_role)
  }

  auth.by_proof(auth.verify_token(request.bearer(), @writers), writer_role)
}
