// Publishing a notice, and retrying it.
import server/scenarios { power_loss, set_disk_fault, start }
import ../main { with_server }
import ./helpers/clients { send, sign_in }
import ./helpers/replies { is_error, published }
import ./helpers/requests { german, publish_line }

with scenarios

test "only an author can publish, and each has keys of their own" {
  with_server(() => {
    for name in ["ada", "max", "bo"] { sign_in(name) }
    expect is_error(send("bo", publish_line("a")), "not_an_author")
    expect send("ada", publish_line("a")) == published(1)
    expect send("max", publish_line("a")) == published(2)
  })
}

test "publishing a notice again returns its id, even after a power failure" {
  with_server(() => {
    sign_in("ada")
    expect send("ada", publish_line("a")) == published(1)
    expect send("ada", publish_line("b")) == published(2)

    power_loss()
    start([])
    sign_in("ada-later")
    expect send("ada-later", publish_line("a")) == published(1)
    expect is_error(send("ada-later", publish_line("a", urgent: true)), "key_in_use")
    expect send("ada-later", publish_line("c")) == published(3)
  })
}

test "a version needs a word" {
  with_server(() => {
    sign_in("ada")
    line = publish_line("a").replace("Die Küche ist heute zu.", "12:30!")
    expect is_error(send("ada", line), "no_words")
    expect send("ada", publish_line("a")) == published(1)
  })
}

test "a key may have 128 bytes and no more" {
  key = "é".repeat(64)
  with_server(() => {
    sign_in("ada")
    expect send("ada", publish_line(key)) == published(1)
    expect is_error(send("ada", publish_line(key + "k")), "bad_request")
  })
}

test "a draft with no word is refused as such, even after a disk error has stopped the store" {
  with_server(() => {
    for name in ["ada", "ada-desk"] { sign_in(name) }
    set_disk_fault(:error)
    expect is_error(send("ada", publish_line("k")), "unavailable")
    expect is_error(send("ada-desk", publish_line("m", versions: german(["12:30"]))), "no_words")
  })
}
