// Who may sign in, and who may publish. The operator lists them in a file of tokens.
import net
import server/auth
import server/auth_throttle
import server/config
import server/credentials

const learner_role = 1
const author_role = 2

const min_token_size = 16

pub type People { tokens: config.Tokens }

// Only this module can make these, so code that takes one can't skip the sign-in.
pub check Person { pub name: Text, pub is_author: Bool }
pub check Author { pub name: Text }

pub table SignInError | code: Str   | message: Str {
  short_token         | "bad_token" | "a token needs 16 bytes or more"
  bad_token           | "bad_token" | "that token isn't known"
  try_later           | "try_later" | "there have been too many wrong tokens from your address"
}

pub fn load(file: Path) -> People {
  tokens = config.tokens_from_file(file)
  learners = Set.of(tokens.names_with(learner_role))
  authors = Set.of(tokens.names_with(author_role))

  // Two people who were given one name by mistake would share a subscription.
  if tokens.names().any(name => learners.has(name) == authors.has(name)) {
    fail config.exit_error(2, "each name in the file of people needs one role, either 1 or 2")
  }

  People { tokens }
}

pub fn People.sign_in(self, socket: net.Conn, token: Str) -> Person {
  // **The harm:** no token that's short enough to guess signs anyone in, or is even looked up.
  claim if succeeds { token.size >= 16 }
  claim if token.size < 16 {
    fails SignInError.short_token and auth_throttle.verify_token_text never called
  }

  if token.size < min_token_size { fail SignInError.short_token }
  match auth_throttle.verify_token_text(socket, token, @tokens) {
    :valid(name) => match @role_of(token) {
      people.learner_role => Person { name, is_author: false }
      people.author_role => Person { name, is_author: true }
      else => fail SignInError.bad_token
    }
    :invalid => fail SignInError.bad_token
    :try_later => fail SignInError.try_later
  }
}

// A name may have several tokens, each with a role of its own. Nothing here slows down guesses, so
// it's only for a token that has been verified.
fn People.role_of(self, token: Str) -> Int {
  :known(caller) = auth.by_token(credentials.any_from_text(token), @tokens)
    else panic("the token has been verified")
  caller.role
}

pub fn Person.as_author(self) -> Author? {
  if @is_author { Author { name: @name } } else { none }
}
