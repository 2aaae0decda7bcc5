// The saved state, and the rules that every change to it has to follow.
part privacy, state_terms

import server/saved_state
import server/store
import ./delivery { Delivery }
import ./notice { as_published, Correction, Draft, IndexedVersion, Notice, Revision, Version }
import ./people { Author, Person }
import ./profile { Profile }
import ./refusal { Refusal }
import ./word_table { WordTable }

// While this many notices are waiting for a learner's `ack`, they get more only up to an urgent
// one.
const max_unacked = 1_000

// The most notices that are measured in one change, or sent between two requests.
const batch_size = 16

// The most notices that one change acknowledges. An alarm can bring more than would fit in one.
const max_acked_at_once = 5_000

// Notices are numbered from 1, with no gaps, in the order that they're published.
pub type NoticeId = Int

// How far a learner has got. They're owed every notice after `acked`, and there's a Delivery for
// each of those up to `chosen`.
data Progress { acked: NoticeId, chosen: NoticeId } where 0 <= acked <= chosen

// A notice that's ready to send to one learner.
pub data Outgoing { id: NoticeId, author: Text, version: Version, delivery: Delivery }

data NoticeIndexes { key: store.Index<(Text, Text)>, urgent: store.Index<NoticeId> }

NoticeIndexes is store.Indexes<NoticeId, Notice> {
  fn add_keys(edit self, id: NoticeId, notice: Notice) {
    @key.add_unique((notice.author, notice.key))
    if notice.urgent { @urgent.add(id) }
  }
}

pub type State {
  notices: store.Table<NoticeId, Notice, store.InMemory, NoticeIndexes> = store.Table(),
  profiles: store.Table<Text, Profile> = store.Table(),
  progress: store.Table<Text, Progress> = store.Table(),
  deliveries: store.Table<(Text, NoticeId), Delivery> = store.Table(),
  // Earlier revisions are kept, since a learner who has been sent one may have to be sent it again.
  revisions: store.Table<(NoticeId, Int), Revision> = store.Table(),
}

pub State is store.Tables

pub const database = saved_state.Database<State>.new()

pub State is saved_state.Stored {
  // This runs after every change, and nothing is saved if a rule is broken.
  fn rules(before: State, after: State, edit tx: saved_state.Tx) {
    notices_are_fixed = after.notices.all_old_rows(before.notices, _ => false)
    kept_notices_are_fixed =
      tx.keeps_rule("a notice is never changed or removed", notices_are_fixed)
    proved require kept_notices_are_fixed

    revisions_are_fixed = after.revisions.all_old_rows(before.revisions, _ => false)
    kept_revisions_are_fixed =
      tx.keeps_rule("a correction is never changed or removed", revisions_are_fixed)
    proved require kept_revisions_are_fixed

    // With the next rule, this keeps a second version from ever being chosen.
    moves_forward = after.progress.all_changes(before.progress, (_, was, now) => match (was, now) {
      (some(earlier), some(later)) =>
        later.acked >= earlier.acked and later.chosen >= earlier.chosen
      (none, some(first)) => first.acked == after.latest_id()
      (_, none) => true
    })

    kept_moves_forward =
      tx.keeps_rule("a learner never goes back to an earlier notice", moves_forward)
    proved require kept_moves_forward

    are_fixed = after.deliveries.all_changes(before.deliveries, ((name, id), was, now) => {
      (was is none or now is none) and (now is not none) == after.awaits_ack(name, id)
    })

    kept_are_fixed =
      tx.keeps_rule("a chosen version stays the same until it's acknowledged", are_fixed)
    proved require kept_are_fixed

    fit_profiles = after.deliveries.all_changes(before.deliveries, ((name, id), _, now) => {
      now is not some(chosen) or after.fits_profile(name, id, chosen)
    })

    kept_fit_profiles = tx.keeps_rule("a chosen version fits the learner's profile", fit_profiles)
    proved require kept_fit_profiles

    are_current = after.deliveries.all_changes(before.deliveries, ((_, id), _, now) => {
      now is not some(chosen) or chosen.revision == after.latest_revision(id)
    })

    kept_are_current = tx.keeps_rule("a version is chosen from the latest correction", are_current)
    proved require kept_are_current

    none_skipped = after.progress.all_changes(before.progress, (name, was, now) => {
      later = now else return after.deliveries.count_under(name) == 0
      after.deliveries.count_under(name) == later.chosen - later.acked
        and (was is not some(earlier) or later.acked <= earlier.chosen)
    })

    tx.guard_rule("no notice is skipped", none_skipped)

    // The last rule is proved only from a valid state. Only the tests that break a rule on purpose
    // skip these.
    if not tx.skips_proof {
      proved require if before.is_valid() { after.is_valid() }
      proved require if before.is_valid() { none_skipped }
    }
  }
}

fn State.awaits_ack(self, name: Str, id: NoticeId) -> Bool {
  @progress.get(name) is some(progress) and progress.acked < id <= progress.chosen
}

fn State.fits_profile(self, name: Str, id: NoticeId, chosen: Delivery) -> Bool {
  @profiles.read(name, profile => {
    @read_revision(
      id,
      chosen.revision,
      (notice, versions) => chosen.fits(versions, notice.urgent, profile),
    ) else false
  }) else false
}

// ## Notices

fn State.latest_id(self) -> NoticeId { @notices.size() }

fn State.has_urgent_after(self, id: NoticeId) -> Bool {
  claim result == any later: NoticeId { later > id and @is_urgent(later) }

  not @notices.all_by(it => it.urgent).after(id).limit(1).keys().is_empty()
}

// Publishing the same notice again returns its id, and adds nothing.
pub fn State.publish(edit self, notice: Notice) -> NoticeId fails Refusal {
  claim identical(self, State { ..old self, notices: @notices })
  claim if succeeds {
    @notices.row(result) is some(saved)
      and (saved.author, saved.key, saved.urgent) == (notice.author, notice.key, notice.urgent)
      and saved.names == notice.names
      and saved.versions.map(it => it.version) == notice.versions.map(it => it.version)
  }

  // A notice with a new key is accepted, and is saved with its words.
  claim if every id: NoticeId {
    (old @notices).row(id) is not some(it) or it.author != notice.author or it.key != notice.key
  } {
    succeeds
      and result == (old @notices).size() + 1
      and identical(@notices.row(result), some(notice))
  }

  if @notices.count_by(it => it.key, (notice.author, notice.key)) > 0 {
    return @published_id(notice.author, notice.as_request()) else fail Refusal.key_in_use
  }

  new_id = @latest_id() + 1
  @notices.insert(new_id, notice)
  new_id
}

// Returns the id that a draft has, if this author has already published it.
pub fn State.published_id(self, author: Text, draft: Draft) -> NoticeId? {
  claim match result {
    some(id) => @was_published_as(id, author, draft)
    none => every id: NoticeId { not @was_published_as(id, author, draft) }
  }

  (id, earlier) = try @notices.find(it => it.key, (author, draft.key))
  if earlier.as_request() == draft { id } else { none }
}

// ## Corrections

fn State.latest_revision(self, id: NoticeId) -> Size { @revisions.count_under(id) }

// Calls `f` with a notice and the versions that it has in one revision, if there is one.
fn State.read_revision<R: Owned>(
  self,
  id: NoticeId,
  revision: Int,
  f: fn(Notice, [IndexedVersion]) -> R,
) -> R? {
  if revision == as_published {
    return @notices.read(id, notice => f(notice, notice.versions))
  }

  try @notices.read(id, notice => @revisions.read((id, revision), it => f(notice, it.versions)))
}

// Returns the notice's id. Making its latest correction again adds nothing.
pub fn State.correct(
  edit self,
  author: Author,
  correction: Correction,
  table: WordTable,
) -> NoticeId fails Refusal {
  claim identical(self, State { ..old self, revisions: @revisions })
  claim if fails { identical(self, old self) }
  claim if every id: NoticeId { not @has_key(id, author.name, correction.key) } {
    fails Refusal.no_such_notice
  }

  // A retry changes nothing. Any other correction is saved with its words, if each version has
  // some.
  claim every id: NoticeId {
    if @has_key(id, author.name, correction.key) {
      if (old self).was_last_corrected_as(id, correction) {
        succeeds and result == id and identical(self, old self)
      } else if any it in correction.versions { it.has_no_words(correction.names, table) } {
        fails Refusal.no_words
      } else {
        succeeds
          and result == id
          and @revision_count(id) == (old self).revision_count(id) + 1
          and @was_last_corrected_as(id, correction)
          and identical(
            @versions_after(id, @revision_count(id)),
            some(notice.index(correction.versions, correction.names, table)),
          )
      }
    }
  }

  // **The harm:** it never changes someone else's notice, or another of this author's.
  claim every id: NoticeId {
    if not @has_key(id, author.name, correction.key) {
      @revision_count(id) == (old self).revision_count(id) and every number: Int {
        identical(@versions_after(id, number), (old self).versions_after(id, number))
      }
    }
  }

  // **The harm:** it never changes a text that a learner may have been sent.
  claim every id: NoticeId, number: Int {
    if (old self).versions_after(id, number) is some(sent) {
      identical(@versions_after(id, number), some(sent))
    }
  }

  (id, _) =
    @notices.find(it => it.key, (author.name, correction.key)) else fail Refusal.no_such_notice
  latest = @latest_revision(id)

  // Only a change can tell a retry, since until then another correction could become the latest.
  // The words are found afterward, unlike a draft's, because a new table may leave a retry none.
  if @revisions.read((id, latest), it => it.as_request(correction.key) == correction) else false {
    return id
  }

  versions = notice.index(correction.versions, correction.names, table)
  @revisions.insert((id, latest + 1), Revision { versions, names: correction.names })
  id
}

// ## Subscriptions

pub fn State.is_subscribed(self, learner: Person) -> Bool { @progress.has(learner.name) }

// A subscription begins with the next notice. Subscribing again only replaces the profile.
pub fn State.subscribe(edit self, learner: Person, profile: Profile) {
  claim @differs_only_for(old self, learner.name) and identical(@deliveries, old @deliveries)
  claim identical(@profiles.row(learner.name), some(profile))
  claim @progress.row(learner.name) == ((old @progress).row(learner.name)
    else Progress { acked: @notices.size(), chosen: @notices.size() })

  @profiles.put(learner.name, profile)
  if not @is_subscribed(learner) {
    @progress.insert(learner.name, Progress { acked: @latest_id(), chosen: @latest_id() })
  }
}

pub fn State.unsubscribe(edit self, learner: Person) fails Refusal {
  claim @differs_only_for(old self, learner.name)
  claim succeeds == ((old @progress).row(learner.name) is not none)
  claim if succeeds {
    @progress.row(learner.name) is none and @profiles.row(learner.name) is none
  }

  progress = @progress.get(learner.name) else fail Refusal.not_subscribed
  @acknowledge(learner, progress.chosen)
  @progress.remove(learner.name)
  @profiles.remove(learner.name)
}

// ## Deliveries
//
// A version is chosen when the learner is first there to receive it, so publishing costs the same
// however many learners there are. The choice is saved before it's sent, so that nothing can lead
// to a second version.

pub fn State.needs_choices(self, learner: Person) -> Bool {
  progress = @progress.get(learner.name) else return false
  @notices.has(progress.chosen + 1)
    and (progress.chosen - progress.acked < max_unacked or @has_urgent_after(progress.chosen))
}

// Chooses the versions for the learner's next few notices, if any are waiting.
pub fn State.make_choices(edit self, learner: Person, table: WordTable) {
  claim @differs_only_for(old self, learner.name)
  claim @has_added_choices(old self, learner.name, table)

  // It takes a whole batch, or else stops at the first notice that isn't due.
  claim if (old self).is_valid() and (old @progress).row(learner.name) is some(was) {
    last = @chosen_up_to(learner.name)
    last <= was.chosen + batch_size
      and (last == was.chosen or @is_due(last, was.acked))
      and (last == was.chosen + batch_size or not @is_due(last + 1, was.acked))
  }

  for done in 0..batch_size {
    invariant @differs_only_for(old self, learner.name)
    invariant @has_added_choices(old self, learner.name, table)
    invariant @chosen_up_to(learner.name) == (old self).chosen_up_to(learner.name) + done
    invariant if done > 0 and (old self).is_valid() and @progress.row(learner.name) is some(at) {
      @is_due(at.chosen, at.acked)
    }

    if not @needs_choices(learner) { return }
    progress = @progress.get(learner.name) else panic("only a subscriber needs choices")
    id = progress.chosen + 1
    @deliveries.insert((learner.name, id), @prepare(learner, id, table))
    @progress.put(learner.name, Progress { ..progress, chosen: id })
  }
}

fn State.prepare(self, learner: Person, id: NoticeId, table: WordTable) -> Delivery {
  revision = @latest_revision(id)
  @profiles.read(learner.name, profile => {
    @read_revision(id, revision, (notice, versions) => {
      delivery.prepare(versions, revision, notice.urgent, profile, table)
    }) else panic("ids and revisions have no gaps")
  }) else panic("a subscriber has a profile")
}

// Returns whether there's anything for a connection that has sent the notices up to `sent`.
pub fn State.has_news(self, learner: Person, sent: NoticeId) -> Bool {
  // **The harm:** a connection never sleeps while a notice that it could send is owed.
  claim if @is_valid() and @progress.row(learner.name) is some(at) and sent <= at.chosen {
    next = max(sent, at.acked) + 1
    result == (next <= at.chosen or @is_due(next, at.acked))
  }

  // **The harm:** it never sleeps while an alarm is owed, however little has been acknowledged.
  claim if @is_valid() and @progress.row(learner.name) is some(at) {
    every id: NoticeId {
      if @is_urgent(id) and id > at.acked and id > sent { result }
    }
  }

  progress = @progress.get(learner.name) else return false
  progress.chosen > max(sent, progress.acked) or @needs_choices(learner)
}

// Returns the first few notices after `sent` that have been chosen and not acknowledged.
pub fn State.outgoing(self, learner: Person, sent: NoticeId) -> List<Outgoing> {
  // They're the next ones, in order, and each is the version that was saved for this learner.
  claim match @progress.row(learner.name) {
    some(at) => {
      last_seen = max(sent, at.acked)
      result.size == (at.chosen - last_seen).clamp(0, batch_size) and every i, it in result {
        it.id == last_seen + 1 + i and @is_saved_for(learner.name, it)
      }
    }
    none => result.is_empty()
  }

  progress = @progress.get(learner.name) else return []
  skipped = max(sent, progress.acked)
  count = (progress.chosen - skipped).clamp(0, batch_size)
  List.filled_by(count, i => @chosen_version(learner, skipped + 1 + i))
}

fn State.chosen_version(self, learner: Person, id: NoticeId) -> Outgoing {
  chosen = @deliveries.get((learner.name, id)) else panic("a chosen notice has a delivery")
  @read_revision(id, chosen.revision, (notice, versions) => Outgoing {
    id,
    author: notice.author,
    version: versions[chosen.index].version,
    delivery: chosen,
  }) else panic("notices and revisions are never removed")
}

// Returns an earlier id to acknowledge first, if there are too many notices up to `id` for one
// change. With no id, it's about all that have been chosen.
pub fn State.partial_ack(self, learner: Person, id: NoticeId?) -> NoticeId? {
  // **The harm:** no step goes past its ack, or is taken for an ack that will be refused.
  claim if result is some(step) {
    @progress.row(learner.name) is some(at) and at.acked < step < (id else at.chosen) <= at.chosen
  }

  // Neither a step nor what's left after the last one is too large.
  claim if @progress.row(learner.name) is some(at) and (id else at.chosen) <= at.chosen {
    (result else id else at.chosen) <= at.acked + max_acked_at_once
  }

  progress = try @progress.get(learner.name)
  last = id else progress.chosen
  step = progress.acked + max_acked_at_once
  if step < last <= progress.chosen { step } else { none }
}

// Records that the learner has every notice up to and including `id`.
pub fn State.acknowledge(edit self, learner: Person, id: NoticeId) fails Refusal {
  claim @differs_only_for(old self, learner.name)
  claim identical(@profiles, old @profiles)
  claim if fails { identical(self, old self) }
  claim match (old @progress).row(learner.name) {
    some(was) => if id <= was.chosen { succeeds } else { fails Refusal.not_sent }
    none => fails Refusal.not_subscribed
  }

  // **The harm:** an ack never takes a later notice with it.
  claim if succeeds and (old @progress).row(learner.name) is some(was) {
    @progress.row(learner.name) == Progress { ..was, acked: max(was.acked, id) }
      and @has_dropped(old self, learner.name, was.acked, id)
  }

  progress = @progress.get(learner.name) else fail Refusal.not_subscribed
  if id > progress.chosen { fail Refusal.not_sent }
  if id <= progress.acked { return }

  for done in progress.acked..id {
    invariant @differs_only_for(old self, learner.name)
    invariant @has_dropped(old self, learner.name, progress.acked, done)
    invariant if (old self).is_valid_for(learner.name) {
      @delivery_count(learner.name) == progress.chosen - done
    }

    prove if (old self).is_valid_for(learner.name) {
      (old @deliveries).row((learner.name, done + 1)) is not none
    }

    @deliveries.remove((learner.name, done + 1))
  }

  @progress.put(learner.name, Progress { ..progress, acked: id })
}
