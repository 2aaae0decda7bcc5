// Who may sign in, and as what.
import codec
import sha256
import server/scenarios
import ../main { people_file, token_of, with_server }
import ./helpers/clients { is_cut_off, send, sign_in }
import ./helpers/replies { gists, is_error, published }
import ./helpers/requests { publish_line, sign_in_line }

with scenarios

test "nothing is done for a client that hasn't signed in" {
  (line, code) = each(
    (publish_line("a"), "bad_request"),
    (sign_in_line("a guess"), "bad_token"),
    (sign_in_line(token_of("a guess")), "bad_token"),
  )
  with_server(() => {
    expect is_cut_off("stranger", "{line}\n{publish_line("b")}", code)

    sign_in("ada")
    expect send("ada", publish_line("c")) == published(1)
  })
}

test "a sign-in may have 1 KiB and no more" {
  with_server(() => {
    line = sign_in_line(token_of("bo"))
    expect send("bo", line.pad_end(1_024)) == `{"type":"signed_in","name":"bo"}`
    expect is_error(send("bo-phone", line.pad_end(1_025)), "too_long")
  })
}

test "a token with role 0 doesn't sign in as the author whose name it has" {
  with_server(staff: people_file() + "ada 0 {token_of("lost")}\n", () => {
    expect is_error(send("finder", sign_in_line(token_of("lost"))), "bad_token")
    sign_in("ada")
  })
}

test "a short token is refused in the same words, whether or not it's listed" {
  with_server(staff: "ada 2 1234\nada 2 0123456789abcde\nada 2 0123456789abcdef\n", () => {
    refusal = send("unlisted", sign_in_line("9999"))
    for token in ["1234", "0123456789abcde"] { expect send(token, sign_in_line(token)) == refusal }
    expect is_error(refusal, "bad_token") and refusal.contains("16 bytes")
    expect send("ada", sign_in_line("0123456789abcdef")) == `{"type":"signed_in","name":"ada"}`
  })
}

type Length = Int where 1 <= it <= 20

test "a token signs in just when it has 16 bytes of its own" (length: Length, is_hashed: Bool) {
  token = each("7", "é").repeat(length)
  listed = if is_hashed { "sha256:{codec.hex(sha256.sha256(token))}" } else { token }
  with_server(staff: "ada 2 {listed}\n", () => {
    reply = send("ada", sign_in_line(token))
    expect gists(reply) == [if token.size >= 16 { "signed_in" } else { "bad_token" }]

    // Padding doesn't make it long enough.
    for at, padding in [" ", `\t`, `\n`, `\u0000`].map(it => it.repeat(16)) {
      expect is_error(send("before-{at}", sign_in_line(padding + token)), "bad_token")
      expect is_error(send("after-{at}", sign_in_line(token + padding)), "bad_token")
    }
  })
}

type Role = Int where 0 <= it <= 3
type Roles = List<Role> where it.size <= 3

test "a token may do just what its own line allows" (is_author: Bool, others: Roles) {
  // The broker doesn't start if a name has both of these roles.
  (own, clashing) = if is_author { (2, 1) } else { (1, 2) }
  roles = others.filter(role => role != clashing) + [own]
  lines = List.filled_by(roles.size, at => "di {roles[at]} {token_of("{at}")}\n")
  with_server(staff: lines.join(""), () => {
    for at, role in roles {
      replies = send("{at}", "{sign_in_line(token_of("{at}"))}\n{publish_line("a")}")
      expect gists(replies).join(" ") == match role {
        1 => "signed_in not_an_author"
        2 => "signed_in published"
        else => "bad_token"
      }
    }
  })
}
