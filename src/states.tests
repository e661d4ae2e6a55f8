// Helpers for the tests that build a State by hand, with no server.
import ./profiles { Logins }

// Such a State has no accounts.
pub data IdsAsLogins {}

pub IdsAsLogins is Logins {
  fn login_of(self, id: Str) -> Text { copy id }
}
