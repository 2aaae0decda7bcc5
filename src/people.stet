// Who may sign in, and who may publish. The operator lists them in a file of tokens.
import net
import server/auth_throttle
import server/config

const learner_role = 1
const author_role = 2

pub type People { tokens: config.Tokens, authors: Set<Text> }

// Only this module can make these, so code that takes one can't skip the sign-in.
pub check Person { pub name: Text, pub is_author: Bool }
pub check Author { pub name: Text }

pub table SignInError | message: Str {
  bad_token           | "that token isn't known"
  try_later           | "there have been too many wrong tokens from your address"
}

pub fn load(file: Path) -> People {
  tokens = config.tokens_from_file(file)
  learners = Set.of(tokens.names_with(learner_role))
  authors = Set.of(tokens.names_with(author_role))

  // A sign-in only gives a name, so with two roles a learner's token would be able to publish.
  if tokens.names().any(name => learners.has(name) == authors.has(name)) {
    fail config.exit_error(2, "each name in the file of people needs one role, either 1 or 2")
  }

  People { tokens, authors }
}

pub fn People.sign_in(self, socket: net.Conn, token: Str) -> Person {
  match auth_throttle.verify_token_text(socket, token, @tokens) {
    :valid(name) => Person { name, is_author: @authors.has(name) }
    :invalid => fail SignInError.bad_token
    :try_later => fail SignInError.try_later
  }
}

pub fn Person.as_author(self) -> Author? {
  if @is_author { Author { name: @name } } else { none }
}
