// Generated histories of the whole broker, compared with a model and with each other.
import server/scenarios { power_loss, start, wait, write_bytes }
import ../main { arguments, set_free_space, with_server }
import ./helpers/clients { reconnect, send, sign_in, subscribe }
import ./helpers/replies { corrected, gists, is_error, published }
import ./helpers/requests {
  ack, advanced, beginner, correct_line, kitchen, publish_line, resume, Student, subscribe_line,
  unsubscribe, version,
}

with scenarios

// Each has a word list and a limit, which lead to one version of `kitchen`.
table Skill | known: [Text]  | limit: Int | gets: Str {
  novice    | []             | 1          | "fallback en b1"
  daring    | []             | 6          | "practice de b1"
  learning  | beginner.known | 1          | "practice de a1"
  careful   | beginner.known | 0          | "fallback en b1"
  fluent    | advanced.known | 1          | "practice de b1"
}

fn Skill.student(self) -> Student { Student { ..beginner, known: @known, limit: @limit } }

// Each gives the versions of `kitchen` its own levels, which show in what a learner gets.
table Edition | easy: Str | hard: Str {
  original    | "a1"      | "b1"
  raised      | "a2"      | "b2"
  highest     | "c1"      | "c2"
}

fn Edition.relabel(self, text: Str) -> Text { text.replace("a1", @easy).replace("b1", @hard) }

type Learner = bo | cy
type SmallId = Int where 0 <= it <= 4
type Deed = subscribe(Skill) | resume | ack(SmallId) | unsubscribe | reconnect

type Action =
  | publish(urgent: Bool)
  | correct(SmallId, Edition)
  | repeat_first_publish
  | act(Learner, Deed)
  | lose_power
  | fill_disk
  | free_disk

type ActionWithRoom = Action where it is not :fill_disk | :free_disk
type Actions = List<ActionWithRoom> where it.size <= 16

// Both learners are subscribed, and are owed one notice. Bo has been sent it, and Cy hasn't.
const opening: List<Action> = [
  :act(:bo, :subscribe(:learning)),
  :act(:cy, :subscribe(:fluent)),
  :act(:cy, :reconnect),
  :publish(urgent: false),
]

const everyone: List<Text> = ["ada", "bo", "cy"]

// Returns the lines that each person is sent as a result, by their name, after the pause and half a
// second of listening. A notice's key is its id.
fn perform(action: Action, latest: Int, pause: Duration = 0s) -> Map<Text, Text> {
  var heard = Map<Text, Text>()
  match action {
    :publish(urgent) => heard["ada"] = send("ada", publish_line("{latest + 1}", urgent))
    :correct(id, edition) =>
      heard["ada"] = send("ada", correct_line("{id}", edition.relabel(kitchen)))
    :repeat_first_publish => heard["ada"] = send("ada", publish_line("1"))
    :act(who, :subscribe(skill)) =>
      heard[who.name] = send(who.name, subscribe_line(skill.student()))
    :act(who, :resume) => heard[who.name] = send(who.name, resume)
    :act(who, :ack(id)) => heard[who.name] = send(who.name, ack(id))
    :act(who, :unsubscribe) => heard[who.name] = send(who.name, unsubscribe)
    :act(who, :reconnect) => reconnect(who.name)
    :lose_power => {
      power_loss()
      start([])
      for name in everyone { reconnect(name) }
    }
    :fill_disk => set_free_space(0)
    :free_disk => set_free_space(1 << 30)
  }

  if is_error(heard.get("ada") else "", "unavailable") { reconnect("ada") }
  wait(pause)
  Map.of(everyone, name => {
    later = write_bytes(name, "", 500ms)
    expect not later.is_closed()
    (copy name, copy "{heard.get(name) else ""}\n{later.bytes().utf8_lossy()}".trim())
  })
}

// ## The model

// A notice that a learner hasn't acknowledged. `version` is none until it's first sent.
data Owed {
  id: Int,
  urgent: Bool,
  edition: Edition = :original,
  version: Text? = none,
  is_sent: Bool = false,
}

// A model of one learner, which knows nothing of the others.
data Inbox { skill: Skill? = none, owed: List<Owed> = [], is_receiving: Bool = false }

// Returns the gist of the reply, if there is one.
fn Inbox.act(edit self, deed: Deed, latest: Int) -> Text? {
  match deed {
    :reconnect => {
      @is_receiving = false
      for edit it in @owed { it.is_sent = false }
      none
    }
    :subscribe(skill) => {
      @skill = skill
      @is_receiving = true
      "subscribed"
    }
    _ if @skill is none => "not_subscribed"
    :resume => {
      @is_receiving = true
      "resumed"
    }
    :ack(id) if id > latest or @owed.any(it => it.id <= id and it.version is none) => "not_sent"
    :ack(id) => {
      @owed.retain(it => it.id > id)
      "acked"
    }
    :unsubscribe => {
      self = Inbox {}
      "unsubscribed"
    }
  }
}

fn Inbox.deliver(edit self, has_room: Bool) -> List<Text> {
  var sent = List<Text>()
  skill = @skill else return []
  for edit it in @owed {
    if it.is_sent or not @is_receiving { continue }
    if it.version is none and not has_room { break }
    version: Text =
      it.version else it.edition.relabel(if it.urgent { "urgent en b1" } else { skill.gets })
    sent.push("{it.id} {version}")
    it.version = version
    it.is_sent = true
  }

  sent
}

// Returns the gists of what this inbox's owner is sent. `latest` counts a notice that the action
// has published.
fn Inbox.follow(
  edit self,
  owner: Learner,
  action: Action,
  latest: Int,
  has_room: Bool,
) -> List<Text> {
  var replies = List<Text>()
  match action {
    :publish(urgent) => if has_room and @skill is not none {
      @owed.push(Owed { id: latest, urgent })
    }
    :correct(id, edition) => if edit @owed.first_where(it => it.id == id) is some(owed) {
      owed.edition = edition
    }
    :act(who, deed) => if who == owner and @act(deed, latest) is some(reply) { replies.push(reply) }
    :lose_power => _ = @act(:reconnect, latest)
    :repeat_first_publish | :fill_disk | :free_disk => {}
  }

  replies + @deliver(has_room)
}

// Takes each action in a new broker and in the model, and compares what everyone is sent.
fn expect_agreement(actions: [Action], pause: Duration = 0s) {
  with_server(() => {
    for name in everyone { sign_in(name) }
    var inboxes = [Inbox {}, Inbox {}], latest = 0, has_room = true
    for action in actions {
      heard = perform(action, latest, pause)
      if action is :fill_disk | :free_disk { has_room = action is :free_disk }
      if action is :publish(_) and has_room { latest += 1 }
      match action {
        :publish(_) if has_room => expect heard["ada"] == published(latest)
        :publish(_) => expect is_error(heard["ada"], "unavailable")
        :repeat_first_publish => expect heard["ada"] == published(1)
        :correct(id, _) if 1 <= id <= latest => expect heard["ada"] == corrected(id)
        :correct(_, _) => expect is_error(heard["ada"], "no_such_notice")
        :act(_, _) | :lose_power | :fill_disk | :free_disk => expect heard["ada"] == ""
      }

      for learner in Learner.all {
        expected = inboxes[Int(learner)].follow(learner, action, latest, has_room)
        expect gists(heard[learner.name]) == expected
      }
    }
  })
}

test "what each learner is sent agrees with a plain list of what they're owed" (actions: Actions) {
  set_time_limit(120s)
  expect_agreement(opening + actions)
}

// A deed that adds no data, and so has to work in a full broker.
type Modest = Deed where it is not :subscribe(_)

// The actions that the model can follow while the disk is full.
type Episode = act(Learner, Modest) | publish | fill_disk | free_disk
type Episodes = List<Episode> where it.size <= 12

fn Episode.action(self) -> Action {
  match self {
    :act(who, deed) => :act(who, deed)
    :publish => :publish(urgent: false)
    :fill_disk => :fill_disk
    :free_disk => :free_disk
  }
}

test "a full disk refuses only what adds data, and delays only what has never been sent" (
  episodes: Episodes,
) {
  set_time_limit(120s)

  // Bo has been sent two notices and Cy one, and each has more waiting when the disk fills.
  script: List<Action> = [
    :act(:bo, :subscribe(:learning)),
    :act(:cy, :subscribe(:learning)),
    :publish(urgent: false),
    :act(:cy, :reconnect),
    :publish(urgent: false),
    :act(:bo, :reconnect),
    :publish(urgent: false),
    :fill_disk,
    :act(:bo, :resume),
  ]
  ending: List<Action> = [:free_disk, :act(:bo, :resume), :act(:cy, :resume)]

  // The pause gives a listener who's waiting for room time to try again.
  expect_agreement(script + episodes.map(it => it.action()) + ending, pause: 2500ms)
}

// ## Privacy

// Returns every line that Ada and Bo are sent, by a broker that starts with a new folder of data.
fn transcript(actions: [Action], has_cy: Bool) -> List<(Text, Text)> {
  start(arguments.replace("--data data", "--data data-{has_cy}").words().map(word => copy word))
  for name in everyone { sign_in(name) }

  var lines = List<(Text, Text)>()
  for step, action in actions {
    if action is :act(:cy, _) and not has_cy {
      lines.push(("", ""))
    } else {
      heard = perform(action, actions[..step].count(it => it is :publish(_)))
      lines.push((heard["ada"], heard["bo"]))
    }
  }

  for name in everyone { scenarios.close(name) }
  lines
}

test "nobody can tell from their replies what Cy has listed, received or acknowledged" (
  actions: Actions,
) {
  set_time_limit(120s)

  // Whatever happened before, Bo ends by trying each request and each refusal.
  probes: List<Deed> = [
    :resume,
    :ack(4),
    :ack(1),
    :unsubscribe,
    :unsubscribe,
    :resume,
    :ack(0),
    :subscribe(:novice),
  ]
  history = opening + actions + probes.map(deed => Action.act(:bo, deed))
  with_server(() => {
    expect transcript(history, has_cy: true) == transcript(history, has_cy: false)
  })
}
