// These tests break each rule in `State.rules` on purpose, which no request does.
import ./choice { Reason }
import ./language { Language }

// Its versions are in English, English again, French and German, and each has two words.
fn sample_notice(key: notice.NoticeKey, urgent: Bool = false) -> Notice {
  versions = ["en", "en", "fr", "de"].map(tag => IndexedVersion {
    version: Version { language: tag, level: :a1, text: "Hello, Bo" },
    words: ["hello", "bo"],
  })

  Notice { author: "ada", key, urgent, versions }
}

// Its versions are in German and French.
fn sample_revision() -> Revision {
  Revision { versions: sample_notice("any").versions[2..].reversed(), names: [] }
}

fn sample_delivery(index: Size, reason: Reason = :fallback, unfamiliar: Size? = none) -> Delivery {
  Delivery { index, reason, unfamiliar, glossary: [] }
}

fn sample_profile() -> Profile {
  word_lists = Map.of_pairs<Language, Set<Text>>([("de", Set())])
  Profile { practice: ["de"], preferred: ["sv", "en", "fr"], max_unfamiliar: 1, word_lists }
}

// Returns whether the rules allow an edit. There are three notices, and Bo has acknowledged the
// first and been sent the second. The first has been corrected.
fn is_allowed(make_edit: fn(edit State), third_is_urgent: Bool = false) -> Bool {
  var before = State {}
  for id in 1..=3 {
    before.notices.insert(id, sample_notice("{id}", id == 3 and third_is_urgent))
  }

  before.revisions.insert((1, 1), sample_revision())
  before.profiles.insert("bo", sample_profile())
  before.progress.insert("bo", Progress { acked: 1, chosen: 2 })
  before.deliveries.insert(("bo", 2), sample_delivery(0))

  var after = copy before, tx = saved_state.fake_tx("", Moment.epoch())
  make_edit(edit after)
  saved_state.run_rules(before, after, edit tx)
  tx.broken_rule is none
}

test "a notice can't be changed or removed" {
  expect is_allowed(state => state.notices.put(4, sample_notice("new")))
  expect not is_allowed(state => state.notices.put(1, sample_notice("new")))
  expect not is_allowed(state => state.notices.remove(1))
}

test "a correction can't be changed or removed" {
  expect is_allowed(state => state.revisions.put((1, 2), sample_revision()))
  expect not is_allowed(state => {
    state.revisions.put((1, 1), Revision { ..sample_revision(), names: ["Bo"] })
  })

  expect not is_allowed(state => state.revisions.remove((1, 1)))
}

test "a chosen version can't be changed or dropped" {
  expect not is_allowed(state => state.deliveries.put(("bo", 2), sample_delivery(1)))
  expect not is_allowed(state => state.deliveries.remove(("bo", 2)))
}

test "a version can't be chosen again after its ack" {
  expect not is_allowed(state => state.deliveries.put(("bo", 1), sample_delivery(1)))
  expect not is_allowed(state => {
    state.deliveries.put(("bo", 1), sample_delivery(1))
    state.progress.put("bo", Progress { acked: 0, chosen: 2 })
  })
}

test "a new subscription can't begin with an old notice" {
  expect is_allowed(state => state.progress.put("cy", Progress { acked: 3, chosen: 3 }))
  expect not is_allowed(state => state.progress.put("cy", Progress { acked: 2, chosen: 2 }))
}

test "a learner can't be moved past a notice that has no version" {
  expect not is_allowed(state => state.progress.put("bo", Progress { acked: 1, chosen: 3 }))
  expect not is_allowed(state => {
    state.deliveries.remove(("bo", 2))
    state.progress.put("bo", Progress { acked: 3, chosen: 3 })
  })

  expect is_allowed(state => {
    state.deliveries.put(("bo", 3), sample_delivery(0))
    state.progress.put("bo", Progress { acked: 1, chosen: 3 })
  })
}

fn may_choose(chosen: Delivery, urgent: Bool = false) -> Bool {
  is_allowed(state => {
    state.deliveries.put(("bo", 3), chosen)
    state.progress.put("bo", Progress { acked: 1, chosen: 3 })
  }, urgent)
}

test "practice has to be in a practice language, within the limit and not urgent" {
  expect may_choose(sample_delivery(3, :practice, 1))
  expect not may_choose(sample_delivery(3, :practice, each<Size?>(2, none)))
  expect not may_choose(sample_delivery(0, :practice, 1))
  expect not may_choose(sample_delivery(3, :practice, 1), urgent: true)
}

test "a version has to be chosen from the latest correction, and to fit as it is there" {
  (index, revision) = (each<Size>(0, 1), each<Size>(0, 1, 2, 3))
  is_chosen = is_allowed(state => {
    for number in 1..=2 { state.revisions.put((3, number), sample_revision()) }
    state.deliveries.put(("bo", 3), Delivery { ..sample_delivery(index), revision })
    state.progress.put("bo", Progress { acked: 1, chosen: 3 })
  })

  expect is_chosen == (index == 1 and revision == 2)
}

test "anything else has to be in the best language that the notice has" {
  (reason, urgent) = each((Reason.fallback, false), (Reason.urgent, true))
  expect may_choose(sample_delivery(each(0, 1), reason), urgent)
  expect not may_choose(sample_delivery(each(2, 3, 4), reason), urgent)
  expect not may_choose(sample_delivery(0, reason), not urgent)
}
