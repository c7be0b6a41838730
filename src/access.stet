// Who may call. The billing system posts and reads, and analysts only read.
import settings
import server/auth
import server/config
import server/http

const analyst_role = 0

// This is the server's staff role, so a route that takes `Staff` is for the billing system alone.
pub const billing_role = 1

pub type Callers { billing: config.Tokens, analysts: config.Tokens }
  // Otherwise an analyst's token would sign in as the billing system.
  claim not @analysts.overlaps(@billing)

pub fn Callers.from_env() -> Callers {
  billing = config.tokens_from_env("BILLING_TOKENS")
  analysts = config.tokens_from_env("ANALYST_TOKENS")
  if analysts.overlaps(billing) {
    fail settings.invalid("ANALYST_TOKENS", "can't share a token with BILLING_TOKENS")
  }

  Callers { billing, analysts }
}

pub fn Callers.sign_in(self, request: http.SignInRequest) -> auth.SignIn<Text> {
  // Only a listed token signs in, and only one of billing's gets billing's role.
  claim if result is :known(caller) {
    any auth.verify_token(_, tokens) returned proof {
      proof is not none
        and identical(tokens, if caller.role >= billing_role { @billing } else { @analysts })
    }
  }

  if auth.verify_token(request.bearer(), @billing) is some(proof) {
    return auth.by_proof(proof, billing_role)
  }

  auth.by_proof(auth.verify_token(request.bearer(), @analysts), analyst_role)
}
