// The key that an operator may ask of whoever starts a prize, so that a stranger can't fill the
// server with books.
import error
import settings
import sha256

// It holds a hash, so that a comparison's time says nothing even of the key's length.
pub type PrizeKey { hash: [u8; 32]? }

pub fn from_settings() -> PrizeKey {
  PrizeKey { hash: settings.secret("PRIZE_KEY").map(key => sha256.sha256(key.expose())) }
}

// Accepts anything if the operator has set no key.
pub fn PrizeKey.check(self, sent: Str?) {
  hash = @hash else return
  if sent is some(key) and sha256.constant_time_eq(sha256.sha256(key), hash) { return }
  fail error.forbidden("starting a prize needs this server's key", code: "key_needed")
}
