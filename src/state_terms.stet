// The terms that the claims in state.stet are written in. None of this runs.
part of state

// This is true of a new state, and every change keeps it true.
pub spec fn State.is_valid(self) -> Bool {
  (every id: NoticeId {
    (@notices.row(id) is not none) == (1 <= id <= @notices.size())
  })
    and (every id: NoticeId { @has_valid_revisions(id) })
    and every name: Text { @is_valid_for(name) }
}

pub proof fn new_state_is_valid() { claim State {}.is_valid() }

// Only a published notice has revisions, and they have no gaps, so the last is the latest.
spec fn State.has_valid_revisions(self, id: NoticeId) -> Bool {
  (@notices.row(id) is not none or @revision_count(id) == 0) and every number: Int {
    (@revisions.row((id, number)) is not none) == (1 <= number <= @revision_count(id))
  }
}

spec fn State.revision_count(self, id: NoticeId) -> Int { @revisions.count_in(:under(id)) }

// A notice's versions after it had been corrected this many times.
spec fn State.versions_after(self, id: NoticeId, corrections: Int) -> List<IndexedVersion>? {
  if corrections == 0 {
    @notices.row(id)?.versions
  } else {
    @revisions.row((id, corrections))?.versions
  }
}

// A learner has a delivery for each notice that's chosen and not acknowledged, and for no other.
spec fn State.is_valid_for(self, name: Text) -> Bool {
  progress = @progress.row(name) else Progress { acked: 0, chosen: 0 }
  (@profiles.row(name) is none) == (@progress.row(name) is none)
    and progress.chosen <= @notices.size()
    and @delivery_count(name) == progress.chosen - progress.acked
    and every id: NoticeId {
      (@deliveries.row((name, id)) is not none) == (progress.acked < id <= progress.chosen)
    }
}

spec fn State.delivery_count(self, name: Text) -> Int { @deliveries.count_in(:under(name)) }

// Whether nothing has changed but the rows of the learner with this name.
spec fn State.differs_only_for(self, was: State, name: Text) -> Bool {
  identical(@notices, was.notices)
    and identical(@revisions, was.revisions)
    and @profiles.has_same_origin(was.profiles)
    and @progress.has_same_origin(was.progress)
    and @deliveries.has_same_origin(was.deliveries)
    and every other: Text {
      other == name
        or (@agrees_on(was, other) and @delivery_count(other) == was.delivery_count(other))
    }
}

// Whether two states have the same rows for the learner with this name.
spec fn State.agrees_on(self, other: State, name: Text) -> Bool {
  identical(@profiles.row(name), other.profiles.row(name))
    and identical(@progress.row(name), other.progress.row(name))
    and every id: NoticeId {
      identical(@deliveries.row((name, id)), other.deliveries.row((name, id)))
    }
}

// Whether the learner has the right versions of their next few notices, and has kept the rest.
spec fn State.has_added_choices(self, was: State, name: Text, table: WordTable) -> Bool {
  earlier = was.progress.row(name) else return identical(self, was)
  later = @progress.row(name) else return false
  identical(@profiles, was.profiles)
    and later.acked == earlier.acked
    and later.chosen >= earlier.chosen
    and @delivery_count(name) == was.delivery_count(name) + later.chosen - earlier.chosen
    and (later.chosen == earlier.chosen or @notices.row(later.chosen) is not none)
    and every id: NoticeId {
      if earlier.chosen < id <= later.chosen {
        was.deliveries.row((name, id)) is none and @has_right_choice(name, id, table)
      } else {
        identical(@deliveries.row((name, id)), was.deliveries.row((name, id)))
      }
    }
}

spec fn State.has_right_choice(self, name: Text, id: NoticeId, table: WordTable) -> Bool {
  chosen = @deliveries.row((name, id)) else return false
  notice = @notices.row(id) else return false
  profile = @profiles.row(name) else return false
  versions = @versions_after(id, @revision_count(id)) else return false
  chosen.revision == @revision_count(id)
    and delivery.is_right(chosen, versions, notice.urgent, profile, table)
    and chosen.fits(versions, notice.urgent, profile)
    and identical(
      chosen,
      delivery.prepare(versions, chosen.revision, notice.urgent, profile, table),
    )
}

spec fn State.was_published_as(self, id: NoticeId, author: Text, draft: Draft) -> Bool {
  saved = @notices.row(id) else return false
  (saved.author, saved.key, saved.urgent) == (author, draft.key, draft.urgent)
    and saved.names == draft.names
    and saved.versions.map(it => it.version) == draft.versions
}

spec fn State.has_key(self, id: NoticeId, author: Text, key: Text) -> Bool {
  @notices.row(id) is some(saved) and saved.author == author and saved.key == key
}

spec fn State.was_last_corrected_as(self, id: NoticeId, correction: Correction) -> Bool {
  saved = @revisions.row((id, @revision_count(id))) else return false
  saved.names == correction.names and saved.versions.map(it => it.version) == correction.versions
}

spec fn State.is_urgent(self, id: NoticeId) -> Bool {
  @notices.row(id) is some(notice) and notice.urgent
}

// Whether a notice may go to a learner who has acknowledged those up to `acked`.
spec fn State.is_due(self, id: NoticeId, acked: NoticeId) -> Bool {
  id <= @notices.size()
    and (id <= acked + max_unacked or any alarm: NoticeId { alarm >= id and @is_urgent(alarm) })
}

spec fn State.chosen_up_to(self, name: Text) -> Int { @progress.row(name)?.chosen else 0 }

spec fn State.is_saved_for(self, name: Text, sent: Outgoing) -> Bool {
  notice = @notices.row(sent.id) else return false
  versions = @versions_after(sent.id, sent.delivery.revision) else return false
  identical(@deliveries.row((name, sent.id)), some(sent.delivery))
    and sent.author == notice.author
    and versions.get(sent.delivery.index) is some(picked)
    and sent.version == picked.version
}

// Whether the learner's deliveries after `after` and up to `last` are gone, and the rest are kept.
spec fn State.has_dropped(self, was: State, name: Text, after: NoticeId, last: NoticeId) -> Bool {
  every id: NoticeId {
    if after < id <= last {
      @deliveries.row((name, id)) is none
    } else {
      identical(@deliveries.row((name, id)), was.deliveries.row((name, id)))
    }
  }
}
