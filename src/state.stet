// The saved state, and the rules that every change to it has to follow.
import server/saved_state
import server/store
import ./notice { Notice }
import ./people { Person }
import ./profile { Profile }
import ./refusal { Refusal }

// Notices are numbered from 1, with no gaps, in the order that they're published.
pub type NoticeId = Int

data NoticeIndexes { key: store.Index<(Text, Text)> }

NoticeIndexes is store.Indexes<NoticeId, Notice> {
  fn add_keys(edit self, _id: NoticeId, notice: Notice) {
    @key.add_unique((notice.author, notice.key))
  }
}

pub type State {
  notices: store.Table<NoticeId, Notice, store.InMemory, NoticeIndexes> = store.Table(),
  profiles: store.Table<Text, Profile> = store.Table(),
}

pub State is store.Tables

pub const database = saved_state.Database<State>.new()

pub State is saved_state.Stored {
  // This runs after every change, and nothing is saved if a rule is broken.
  fn rules(before: State, after: State, edit tx: saved_state.Tx) {
    notices_are_fixed = after.notices.all_old_rows(before.notices, _ => false)
    tx.guard_rule("a notice is never changed or removed", notices_are_fixed)
  }
}

// ## Notices

fn State.latest_id(self) -> NoticeId { @notices.size() }

// Publishing the same notice again returns its id, and adds nothing.
pub fn State.publish(edit self, notice: Notice) -> NoticeId fails Refusal {
  if @notices.find(it => it.key, (notice.author, notice.key)) is some((id, earlier)) {
    if not earlier.says_the_same_as(notice) { fail Refusal.key_in_use }
    return id
  }

  new_id = @latest_id() + 1
  @notices.insert(new_id, notice)
  new_id
}

// ## Subscriptions

// Subscribing again replaces the profile.
pub fn State.subscribe(edit self, learner: Person, profile: Profile) {
  @profiles.put(learner.name, profile)
}

pub fn State.unsubscribe(edit self, learner: Person) fails Refusal {
  if not @profiles.has(learner.name) { fail Refusal.not_subscribed }
  @profiles.remove(learner.name)
}
