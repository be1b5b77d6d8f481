// Finds out who is on a connection, from the token in its first line.
import net
import server/auth_throttle
import server/config
import ./protocol { Greeting }
import ./refusal { Refusal }

pub type Tokens { coordinators: config.Tokens, teams: config.Tokens }

pub fn Tokens.from_env() -> Tokens {
  Tokens {
    coordinators: config.tokens_from_env("COORDINATORS"),
    teams: config.tokens_from_env("TEAMS"),
  }
}

// Returns the name of the token's owner.
pub fn Tokens.verify(self, socket: net.Conn, greeting: Greeting) -> Text {
  claim before auth_throttle.verify_token_text(_, _, known) {
    identical(known, if greeting.role is :team { @teams } else { @coordinators })
  }

  claim if succeeds {
    auth_throttle.verify_token_text(token: greeting.token) returned :valid(result)
  }

  tokens = match greeting.role {
    :coordinator => @coordinators
    :team => @teams
  }

  match auth_throttle.verify_token_text(socket, greeting.token, tokens) {
    :valid(name) => name
    :invalid => fail Refusal.token
    :try_later => fail Refusal.later
  }
}
