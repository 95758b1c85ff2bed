// The researchers' names and tokens, and how one signs in.
import server/auth_throttle
import server/config
import server/listener { Connection }

const max_greeting_size = 1 << 10

pub fn read_tokens() -> config.Tokens {
  tokens = config.tokens_from_env("RESEARCHERS")

  // Replies include these names, and are divided at spaces, commas and colons.
  if not tokens.names().all(name => is_name(name)) {
    fail config.exit_error(2, "a researcher's name may have only ASCII letters, digits and . - _ @")
  }

  tokens
}

fn is_name(name: Str) -> Bool {
  name != "" and name.bytes.all(c => c.is_letter() or c.is_digit() or c is '.' | '-' | '_' | '@')
}

// Reads the first line, and returns the researcher's name if it has a valid token.
pub fn sign_in(edit connection: Connection, tokens: config.Tokens) -> Text? {
  connection.mark_idle()
  line = connection.read_line(max_greeting_size).utf8_lossy()
  match auth_throttle.verify_token_text(
    connection.socket,
    try line.strip_prefix("HELLO "),
    tokens,
  ) {
    :valid(name) => name
    :invalid | :try_later => none
  }
}
