// Who may do what. A client's role is the name of the token that it signed in with.
import net
import server/auth_throttle
import server/config
import ./protocol { Request }
import ./refusal { Refusal }

pub type Role = museum | desk

// Reads TOKENS, which holds `role:token` pairs.
pub fn read_tokens() -> config.Tokens {
  tokens = config.tokens_from_env("TOKENS")
  if tokens.names().any(name => Role.from_name(name) is none) {
    fail config.exit_error(2, "each name in TOKENS has to be museum or desk")
  }

  tokens
}

pub fn sign_in(socket: net.Conn, token: Str, tokens: config.Tokens) -> Role {
  match auth_throttle.verify_token_text(socket, token, tokens) {
    :valid(name) => Role.from_name(name) else panic("read_tokens allows only the names of roles")
    :invalid => fail Refusal.denied
    :try_later => fail Refusal.busy
  }
}

pub fn Role.may_send(self, request: Request) -> Bool {
  match request {
    :query(_) | :watch(_) | :news(_, :closed) => true
    :scan(..) | :put(_) | :offer(..) | :plan(_) | :rescue(_) | :news(_, :shipped) => self is :museum
    :read(..) | :news(_, :arrived | :unreadable(_)) => self is :desk
  }
}
