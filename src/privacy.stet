// Proves that nothing a person is told depends on anyone else's word lists, limit or progress.
// Nothing calls this code.
part of state

// Each way that talk.stet reads or changes the state. Add a case for each new one.
pub type Step =
  | publish(Notice)
  | published_id(Draft)
  | correct(Correction)
  | subscribe(Profile)
  | unsubscribe
  | acknowledge(NoticeId)
  | partial_ack(NoticeId?)
  | make_choices
  | is_subscribed
  | needs_choices
  | has_news(sent: NoticeId)
  | outgoing(sent: NoticeId)

type Answer = done | id(NoticeId?) | flag(Bool) | notices(List<Outgoing>) | refused(Refusal)

fn State.answer(edit self, person: Person, step: Step, table: WordTable) -> Answer {
  {
    match step {
      :publish(notice) => return :id(@publish(notice))
      :published_id(draft) => return :id(@published_id(person.name, draft))
      :correct(correction) => {
        author = person.as_author() else fail Refusal.not_an_author
        return :id(@correct(author, correction, table))
      }
      :subscribe(profile) => @subscribe(person, profile)
      :unsubscribe => @unsubscribe(person)
      :acknowledge(id) => @acknowledge(person, id)
      :partial_ack(id) => return :id(@partial_ack(person, id))
      :make_choices => @make_choices(person, table)
      :is_subscribed => return :flag(@is_subscribed(person))
      :needs_choices => return :flag(@needs_choices(person))
      :has_news(sent) => return :flag(@has_news(person, sent))
      :outgoing(sent) => return :notices(@outgoing(person, sent))
    }
  } catch refusal {
    return :refused(refusal)
  }

  :done
}

// Two states look alike to a person if they differ only in other people's rows.
spec fn look_alike(a: State, b: State, name: Text) -> Bool {
  identical(a.notices, b.notices) and identical(a.revisions, b.revisions) and a.agrees_on(b, name)
}

// If two states look alike to someone, then whatever they do has the same answer in both, even if
// it's a refusal. The states still look alike afterward, so the same goes for their next step.
pub fn own_step_reveals_nothing(
  edit a: State,
  edit b: State,
  person: Person,
  step: Step,
  table: WordTable,
) -> ProofOnly<Bool> fails nothing {
  claim result

  spec looked_alike = a.is_valid() and b.is_valid() and look_alike(a, b, person.name)
  in_a = a.answer(person, step, table)
  in_b = b.answer(person, step, table)
  proof_only(if looked_alike { identical(in_a, in_b) and look_alike(a, b, person.name) })
}

// Nothing that someone else does changes a person's rows, and only publishing and correcting can
// be seen at all.
pub fn other_step_changes_nothing(
  edit state: State,
  name: Text,
  other: Person,
  step: Step,
  table: WordTable,
) -> ProofOnly<Bool> fails nothing {
  claim result

  if other.name == name { return proof_only(true) }
  spec before = state
  _ = state.answer(other, step, table)
  proof_only(
    state.agrees_on(before, name)
      and (step is :publish(_) | :correct(_) or look_alike(state, before, name))
  )
}
