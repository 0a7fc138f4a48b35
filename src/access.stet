// Who may use the desk. It holds names and passport numbers, so it's never open to a whole network.
import addr
import net
import settings
import server/auth_throttle
import server/config
import ./reply { Refusal }

pub type Access = this_machine_only | by_token(config.Tokens)

pub fn from_settings() -> Access {
  if settings.has("TOKENS") {
    :by_token(config.tokens_from_env("TOKENS"))
  } else {
    :this_machine_only
  }
}

pub fn Access.admits_without_login(self, client: addr.Addr?) -> Bool {
  self is :this_machine_only and client is some(address) and address.scope() is :loopback
}

// Returns the name of the token's owner.
pub fn Access.log_in(self, socket: net.Conn, token: Str) -> Text {
  :by_token(tokens) =
    self else fail Refusal(:denied, "this desk has no tokens, and serves only its own machine")
  match auth_throttle.verify_token_text(socket, token, tokens) {
    :valid(name) => name
    :invalid => fail Refusal(:denied, "that token is wrong")
    :try_later => fail Refusal(:denied, "there have been too many wrong tokens, try later")
  }
}
