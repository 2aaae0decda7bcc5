// These tests break each rule in `State.rules` on purpose, which no request does.
import ./notice { IndexedVersion }

fn sample_notice(key: notice.NoticeKey) -> Notice {
  version = Version { language: "en", level: :a1, text: "Hello" }
  Notice {
    author: "ada",
    key,
    urgent: false,
    versions: [IndexedVersion { version, words: ["hello"] }],
  }
}

fn sample_delivery(index: Size) -> Delivery {
  Delivery { index, reason: :fallback, unfamiliar: none, glossary: [] }
}

// Returns whether the rules allow an edit. There are three notices, and Bo has acknowledged the
// first and been sent the second.
fn is_allowed(make_edit: fn(edit State)) -> Bool {
  var before = State {}
  for id in 1..=3 { before.notices.insert(id, sample_notice("{id}")) }
  before.progress.insert("bo", Progress { acked: 1, chosen: 2 })
  before.deliveries.insert(("bo", 2), sample_delivery(0))

  var after = copy before, tx = saved_state.fake_tx("", Moment.epoch())
  make_edit(edit after)
  saved_state.run_rules(before, after, edit tx)
  tx.broken_rule is none
}

test "a notice can't be changed or removed" {
  expect is_allowed(state => state.notices.put(4, sample_notice("new")))
  expect not is_allowed(state => state.notices.put(1, sample_notice("new")))
  expect not is_allowed(state => state.notices.remove(1))
}

test "a chosen version can't be changed or dropped" {
  expect not is_allowed(state => state.deliveries.put(("bo", 2), sample_delivery(1)))
  expect not is_allowed(state => state.deliveries.remove(("bo", 2)))
}

test "a version can't be chosen again after its ack" {
  expect not is_allowed(state => state.deliveries.put(("bo", 1), sample_delivery(1)))
  expect not is_allowed(state => {
    state.deliveries.put(("bo", 1), sample_delivery(1))
    state.progress.put("bo", Progress { acked: 0, chosen: 2 })
  })
}

test "a new subscription can't begin with an old notice" {
  expect is_allowed(state => state.progress.put("cy", Progress { acked: 3, chosen: 3 }))
  expect not is_allowed(state => state.progress.put("cy", Progress { acked: 2, chosen: 2 }))
}

test "a learner can't be moved past a notice that has no version" {
  expect not is_allowed(state => state.progress.put("bo", Progress { acked: 1, chosen: 3 }))
  expect not is_allowed(state => {
    state.deliveries.remove(("bo", 2))
    state.progress.put("bo", Progress { acked: 3, chosen: 3 })
  })

  expect is_allowed(state => {
    state.deliveries.put(("bo", 3), sample_delivery(0))
    state.progress.put("bo", Progress { acked: 1, chosen: 3 })
  })
}
