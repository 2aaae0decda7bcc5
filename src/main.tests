// These tests run the real main on a simulated network, disk and clock.
import tasks
import server/scenarios {
  checkpoint, power_loss, send_sigterm, set_disk_fault, start, wait, write_bytes,
}
import ./scenes/helpers/clients {
  come_back, publish_range, receive, reconnect, send, sign_in, subscribe, with_subscriber,
}
import ./scenes/helpers/replies {
  corrected, gists, is_error, published, readings, subscribed, unsubscribed, versions_of,
}
import ./scenes/helpers/requests {
  ack, advanced, beginner, correct_line, english_reader, german, kitchen, kitchen_shut, mended,
  misspelled, publish_line, resume, shut_today, Student, subscribe_line, unsubscribe, version,
}

with scenarios

pub fn token_of(name: Str) -> Text { "{name}-0123456789abcdef" }

// Ada and Max are authors.
pub fn people_file() -> Text {
  [("ada", 2), ("max", 2), ("bo", 1), ("cy", 1)]
    .map(((name, role)) => "{name} {role} {token_of(name)}\n")
    .join("")
}

pub const demo_words: Str = embed "../demo/words.csv"
pub const arguments = "--listen 127.0.0.1:8090 --words words.csv --people people.txt --data data"

pub fn with_server(staff: Str = people_file(), words: Str = demo_words, scenario: fn()) {
  scenarios.run(
    main,
    settings: arguments.words().list(),
    files: [("people.txt", staff.bytes), ("words.csv", words.bytes)],
    scenario,
  )
}

// Unlike a disk fault, this leaves the store the space that it has set aside.
pub fn set_free_space(bytes: Int) {
  scenarios.main_host().edit_disk(disk => disk.free_bytes = bytes)
}

pub fn restart_with(words: Str) {
  send_sigterm()
  scenarios.write_file("words.csv", words)
  start([])
}

// ## Starting

test "the broker doesn't start with a bad table, or with a role that's unclear" {
  (words, staff, complaint) = each(
    ("language,word,forms\nde,,x\n", people_file(), "line 2 of the word table"),
    (demo_words, people_file() + "ada 1 {token_of("spare")}\n", "one role"),
    (demo_words, people_file() + "di 3 {token_of("di")}\n", "one role"),
  )
  files = [("words.csv", words.bytes), ("people.txt", staff.bytes)]
  scenarios.run(main, autostart: false, files: files, () => {
    result = scenarios.run_command(arguments)
    expect result.exit_code == 2 and result.stderr.contains(complaint)
  })
}

// ## Generated histories

// Each has a word list and a limit, which lead to one version of `kitchen`.
table Skill | known: [Text]  | limit: Int | gets: Str {
  novice    | []             | 1          | "fallback en b1"
  daring    | []             | 6          | "practice de b1"
  learning  | beginner.known | 1          | "practice de a1"
  careful   | beginner.known | 0          | "fallback en b1"
  fluent    | advanced.known | 1          | "practice de b1"
}

fn Skill.student(self) -> Student { Student { ..beginner, known: @known, limit: @limit } }

// Each gives the versions of `kitchen` its own levels, which show in what a learner gets.
table Edition | easy: Str | hard: Str {
  original    | "a1"      | "b1"
  raised      | "a2"      | "b2"
  highest     | "c1"      | "c2"
}

fn Edition.relabel(self, text: Str) -> Text { text.replace("a1", @easy).replace("b1", @hard) }

type Learner = bo | cy
type SmallId = Int where 0 <= it <= 4
type Deed = subscribe(Skill) | resume | ack(SmallId) | unsubscribe | reconnect

type Action =
  | publish(urgent: Bool)
  | correct(SmallId, Edition)
  | repeat_first_publish
  | act(Learner, Deed)
  | lose_power
  | fill_disk
  | free_disk

type ActionWithRoom = Action where it is not :fill_disk | :free_disk
type Actions = List<ActionWithRoom> where it.size <= 16

// Both learners are subscribed, and are owed one notice. Bo has been sent it, and Cy hasn't.
const opening: List<Action> = [
  :act(:bo, :subscribe(:learning)),
  :act(:cy, :subscribe(:fluent)),
  :act(:cy, :reconnect),
  :publish(urgent: false),
]

const everyone: List<Text> = ["ada", "bo", "cy"]

// Returns the lines that each person is sent as a result, by their name, after the pause and half a
// second of listening. A notice's key is its id.
fn perform(action: Action, latest: Int, pause: Duration = 0s) -> Map<Text, Text> {
  var heard = Map<Text, Text>()
  match action {
    :publish(urgent) => heard["ada"] = send("ada", publish_line("{latest + 1}", urgent))
    :correct(id, edition) =>
      heard["ada"] = send("ada", correct_line("{id}", edition.relabel(kitchen)))
    :repeat_first_publish => heard["ada"] = send("ada", publish_line("1"))
    :act(who, :subscribe(skill)) =>
      heard[who.name] = send(who.name, subscribe_line(skill.student()))
    :act(who, :resume) => heard[who.name] = send(who.name, resume)
    :act(who, :ack(id)) => heard[who.name] = send(who.name, ack(id))
    :act(who, :unsubscribe) => heard[who.name] = send(who.name, unsubscribe)
    :act(who, :reconnect) => reconnect(who.name)
    :lose_power => {
      power_loss()
      start([])
      for name in everyone { reconnect(name) }
    }
    :fill_disk => set_free_space(0)
    :free_disk => set_free_space(1 << 30)
  }

  if is_error(heard.get("ada") else "", "unavailable") { reconnect("ada") }
  wait(pause)
  Map.of(everyone, name => {
    later = write_bytes(name, "", 500ms)
    expect not later.is_closed()
    (copy name, copy "{heard.get(name) else ""}\n{later.bytes().utf8_lossy()}".trim())
  })
}

// A notice that a learner hasn't acknowledged. `version` is none until it's first sent.
data Owed {
  id: Int,
  urgent: Bool,
  edition: Edition = :original,
  version: Text? = none,
  is_sent: Bool = false,
}

// A model of one learner, which knows nothing of the others.
data Inbox { skill: Skill? = none, owed: List<Owed> = [], is_receiving: Bool = false }

// Returns the gist of the reply, if there is one.
fn Inbox.act(edit self, deed: Deed, latest: Int) -> Text? {
  match deed {
    :reconnect => {
      @is_receiving = false
      for edit it in @owed { it.is_sent = false }
      none
    }
    :subscribe(skill) => {
      @skill = skill
      @is_receiving = true
      "subscribed"
    }
    _ if @skill is none => "not_subscribed"
    :resume => {
      @is_receiving = true
      "resumed"
    }
    :ack(id) if id > latest or @owed.any(it => it.id <= id and it.version is none) => "not_sent"
    :ack(id) => {
      @owed.retain(it => it.id > id)
      "acked"
    }
    :unsubscribe => {
      self = Inbox {}
      "unsubscribed"
    }
  }
}

fn Inbox.deliver(edit self, has_room: Bool) -> List<Text> {
  var sent = List<Text>()
  skill = @skill else return []
  for edit it in @owed {
    if it.is_sent or not @is_receiving { continue }
    if it.version is none and not has_room { break }
    version: Text =
      it.version else it.edition.relabel(if it.urgent { "urgent en b1" } else { skill.gets })
    sent.push("{it.id} {version}")
    it.version = version
    it.is_sent = true
  }

  sent
}

// Returns the gists of what this inbox's owner is sent. `latest` counts a notice that the action
// has published.
fn Inbox.follow(
  edit self,
  owner: Learner,
  action: Action,
  latest: Int,
  has_room: Bool,
) -> List<Text> {
  var replies = List<Text>()
  match action {
    :publish(urgent) => if has_room and @skill is not none {
      @owed.push(Owed { id: latest, urgent })
    }
    :correct(id, edition) => if edit @owed.first_where(it => it.id == id) is some(owed) {
      owed.edition = edition
    }
    :act(who, deed) => if who == owner and @act(deed, latest) is some(reply) { replies.push(reply) }
    :lose_power => _ = @act(:reconnect, latest)
    :repeat_first_publish | :fill_disk | :free_disk => {}
  }

  replies + @deliver(has_room)
}

// Takes each action in a new broker and in the model, and compares what everyone is sent.
fn expect_agreement(actions: [Action], pause: Duration = 0s) {
  with_server(() => {
    for name in everyone { sign_in(name) }
    var inboxes = [Inbox {}, Inbox {}], latest = 0, has_room = true
    for action in actions {
      heard = perform(action, latest, pause)
      if action is :fill_disk | :free_disk { has_room = action is :free_disk }
      if action is :publish(_) and has_room { latest += 1 }
      match action {
        :publish(_) if has_room => expect heard["ada"] == published(latest)
        :publish(_) => expect is_error(heard["ada"], "unavailable")
        :repeat_first_publish => expect heard["ada"] == published(1)
        :correct(id, _) if 1 <= id <= latest => expect heard["ada"] == corrected(id)
        :correct(_, _) => expect is_error(heard["ada"], "no_such_notice")
        :act(_, _) | :lose_power | :fill_disk | :free_disk => expect heard["ada"] == ""
      }

      for learner in Learner.all {
        expected = inboxes[Int(learner)].follow(learner, action, latest, has_room)
        expect gists(heard[learner.name]) == expected
      }
    }
  })
}

test "what each learner is sent agrees with a plain list of what they're owed" (actions: Actions) {
  set_time_limit(120s)
  expect_agreement(opening + actions)
}

// A deed that adds no data, and so has to work in a full broker.
type Modest = Deed where it is not :subscribe(_)

// The actions that the model can follow while the disk is full.
type Episode = act(Learner, Modest) | publish | fill_disk | free_disk
type Episodes = List<Episode> where it.size <= 12

fn Episode.action(self) -> Action {
  match self {
    :act(who, deed) => :act(who, deed)
    :publish => :publish(urgent: false)
    :fill_disk => :fill_disk
    :free_disk => :free_disk
  }
}

test "a full disk refuses only what adds data, and delays only what has never been sent" (
  episodes: Episodes,
) {
  set_time_limit(120s)

  // Bo has been sent two notices and Cy one, and each has more waiting when the disk fills.
  script: List<Action> = [
    :act(:bo, :subscribe(:learning)),
    :act(:cy, :subscribe(:learning)),
    :publish(urgent: false),
    :act(:cy, :reconnect),
    :publish(urgent: false),
    :act(:bo, :reconnect),
    :publish(urgent: false),
    :fill_disk,
    :act(:bo, :resume),
  ]
  ending: List<Action> = [:free_disk, :act(:bo, :resume), :act(:cy, :resume)]

  // The pause gives a listener who's waiting for room time to try again.
  expect_agreement(script + episodes.map(it => it.action()) + ending, pause: 2500ms)
}

// Returns every line that Ada and Bo are sent, by a broker that starts with a new folder of data.
fn transcript(actions: [Action], has_cy: Bool) -> List<(Text, Text)> {
  start(arguments.replace("--data data", "--data data-{has_cy}").words().map(word => copy word))
  for name in everyone { sign_in(name) }

  var lines = List<(Text, Text)>()
  for step, action in actions {
    if action is :act(:cy, _) and not has_cy {
      lines.push(("", ""))
    } else {
      heard = perform(action, actions[..step].count(it => it is :publish(_)))
      lines.push((heard["ada"], heard["bo"]))
    }
  }

  for name in everyone { scenarios.close(name) }
  lines
}

test "nobody can tell from their replies what Cy has listed, received or acknowledged" (
  actions: Actions,
) {
  set_time_limit(120s)

  // Whatever happened before, Bo ends by trying each request and each refusal.
  probes: List<Deed> = [
    :resume,
    :ack(4),
    :ack(1),
    :unsubscribe,
    :unsubscribe,
    :resume,
    :ack(0),
    :subscribe(:novice),
  ]
  history = opening + actions + probes.map(deed => Action.act(:bo, deed))
  with_server(() => {
    expect transcript(history, has_cy: true) == transcript(history, has_cy: false)
  })
}

// ## Races and failures

test "a learner's connections get the same version, even as their profile changes" {
  with_subscriber(() => {
    expect gists(come_back("bo-phone")) == []
    for name in ["bo-laptop", "max"] { sign_in(name) }
    (_, laptop, _) = simulate(
      only: [],
      () => tasks.all(
        () => send("ada", publish_line("a")),
        () => send("bo-laptop", subscribe_line(advanced)),
        () => send("max", publish_line("b")),
      ),
    )

    seen = gists(receive("bo"))
    expect seen.map(line => copy line[..13]) == ["1 practice de", "2 practice de"]
    expect gists(receive("bo-phone")) == seen
    expect gists("{laptop}\n{receive("bo-laptop")}".trim()) == ["subscribed"] + seen
  })
}

test "starting a subscription afresh as a notice arrives never brings a second version" {
  with_subscriber(() => {
    sign_in("bo-phone")
    (reply, phone) = simulate(
      only: [],
      () => tasks.all(
        () => send("ada", publish_line("a")),
        () => send("bo-phone", "{unsubscribe}\n{subscribe_line(advanced)}"),
      ),
    )

    expect reply == published(1)
    expect phone.lines().first_items(2) == [unsubscribed, subscribed]
    expect send("ada", publish_line("b")) == published(2)

    // The first notice belongs to the old subscription or to the new one, and never to both.
    seen = gists(receive("bo"))
    expect seen.count(line => line.starts_with("1 ")) <= 1 and seen.last() == "2 practice de b1"
    expect gists("{phone}\n{receive("bo-phone")}".trim())
      == ["unsubscribed", "subscribed"] + seen.filter(line => line.ends_with("b1"))
  })
}

// This runs many times, with a crash, a power loss, a full disk or a failed sync at each write.
test "whatever fails, a confirmed notice reaches its subscriber, and in only one version" {
  with_subscriber(() => {
    (reply, heard) = simulate(() => (send("ada", publish_line("a")), receive("bo")))
    seen = gists(heard).filter(it => it != "unavailable")
    expect seen == [] or seen == ["1 practice de a1"]

    // If the first choice was lost, this profile would lead to a different one.
    sign_in("bo-phone")
    again = gists(send("bo-phone", subscribe_line(advanced))).filter(it => it != "subscribed")
    if not seen.is_empty() { expect again == seen }
    if reply == published(1) { expect again.size == 1 }

    sign_in("ada-later")
    expect send("ada-later", publish_line("a")) == published(1)
    expect (again + gists(receive("bo-phone"))).size == 1
  })
}

test "corrections that race with a learner's return give every connection one and the same version" {
  with_subscriber(english_reader, () => {
    scenarios.close("bo")
    for name in ["ada-desk", "ada-phone", "bo", "bo-phone"] { sign_in(name) }
    expect send("ada", publish_line("k", versions: misspelled)) == published(1)
    requests = [
      ("ada", correct_line("k", mended)),
      ("ada-desk", correct_line("k", shut_today)),
      ("ada-phone", publish_line("k", versions: misspelled)),
      ("bo", copy resume),
      ("bo-phone", copy resume),
    ]
    replies = simulate(only: [], () => tasks.map(requests, ((name, line)) => send(name, line)))
    expect replies[..3] == [corrected(1), corrected(1), published(1)]

    ["resumed", seen] = readings(replies[3]) else panic("there should be one notice")
    expect seen is "1 fallback - [] The kitchen is closed today."
      | "1 practice 1 [zu] Die Küche ist heute zu." | "1 practice 1 [zu] Heute zu."
    expect readings(replies[4]) == ["resumed", seen] and readings(come_back("bo-laptop")) == [seen]
  })
}

test "whatever fails, a confirmed correction stands, and changes no version that was sent" {
  line = publish_line("k", versions: kitchen_shut)
  with_subscriber(english_reader, () => {
    scenarios.close("bo")
    sign_in("cy")
    subscribe("cy", english_reader)
    expect send("ada", line) == published(1)
    expect send("ada", correct_line("k", mended)) == corrected(1)
    reply = simulate(() => send("ada", correct_line("k", shut_today)))

    power_loss()
    start([])
    sign_in("ada-later")
    expect send("ada-later", line) == published(1)
    seen = readings(come_back("bo"))
    expect seen == ["1 practice 1 [zu] Heute zu."]
      or (reply != corrected(1) and seen == ["1 practice 1 [zu] Die Küche ist heute zu."])
    expect readings(come_back("cy-phone")) == ["1 practice 1 [zu] Die Küche ist zu."]
  })
}

test "whatever fails, a confirmed ack is kept, and takes no other notice with it" {
  with_subscriber(() => {
    for key in ["a", "b"] { _ = send("ada", publish_line(key)) }
    expect gists(receive("bo")).size == 2
    was_confirmed = simulate(() => send("bo", ack(1))).contains("acked")

    left = gists(come_back("bo-phone"))
    expect left == ["2 practice de a1"]
      or (not was_confirmed and left == ["1 practice de a1", "2 practice de a1"])
  })
}

test "a choice that can't be saved isn't sent, and the notice comes once it can be" {
  with_subscriber(() => {
    scenarios.close("bo")
    expect send("ada", publish_line("a")) == published(1)
    set_disk_fault(:full)
    expect come_back("bo-phone") == "" and receive("bo-phone") == ""

    set_disk_fault(:ok)
    expect gists(receive("bo-phone")) == ["1 practice de a1"]
    expect gists(come_back("bo-laptop")) == ["1 practice de a1"]
  })
}

test "an alarm that wasn't acknowledged is sent again, even if the next notice has to wait" {
  with_subscriber(() => {
    expect send("ada", publish_line("a", urgent: true)) == published(1)
    expect gists(receive("bo")) == ["1 urgent en b1"]
    scenarios.close("bo")
    expect send("ada", publish_line("b")) == published(2)

    set_disk_fault(:full)
    expect gists(come_back("bo-phone")) == ["1 urgent en b1"]
  })
}

type Count = Int where 0 <= it <= 40

test "a full disk holds back only the notices that have never been sent" (
  acked: Count,
  unacked: Count,
  later: Count,
) {
  set_time_limit(120s)
  sent = acked + unacked
  with_subscriber(() => {
    for id in 1..=sent { expect send("ada", publish_line("{id}")) == published(id) }
    seen = receive("bo").lines().map(line => copy line)
    expect seen.size == sent and gists(send("bo", ack(acked))) == ["acked"]
    scenarios.close("bo")
    for id in sent + 1..=sent + later { expect send("ada", publish_line("{id}")) == published(id) }

    set_disk_fault(:full, optional: true)
    expect come_back("bo-phone") == seen[acked..].join("\n")

    set_disk_fault(:ok)
    expect gists(receive("bo-phone")) == versions_of(sent + 1, sent + later)
  })
}

// Bo has come back to three notices that he hasn't acknowledged, and there's no room for the next.
fn with_full_disk(scenario: fn()) {
  with_subscriber(() => {
    publish_range(1, 3)
    expect gists(receive("bo")) == versions_of(1, 3)
    reconnect("bo")
    publish_range(4, 5)

    set_free_space(0)
    expect gists(send("bo", resume)) == ["resumed"] + versions_of(1, 3)
    wait(1s)
    scenario()
  })
}

test "a full broker takes a listener's ack, and sends the next notice once there's room" {
  with_full_disk(() => {
    expect gists(send("bo", ack(3))) == ["acked"]
    set_free_space(1 << 30)
    expect gists(receive("bo")) == versions_of(4, 5)

    power_loss()
    start([])
    expect gists(come_back("bo-phone")) == versions_of(4, 5)
  })
}

test "a full broker takes a listener's unsubscribe" {
  with_full_disk(() => {
    expect send("bo", unsubscribe) == unsubscribed
    set_free_space(1 << 30)
    expect receive("bo") == "" and is_error(send("bo", resume), "not_subscribed")
  })
}

test "a listener who's waiting for room still gets `unavailable` for what can't be saved" {
  with_full_disk(() => {
    set_disk_fault(:full)
    line = each(ack(3), unsubscribe, subscribe_line(advanced))
    reply = write_bytes("bo", "{line}\n", 5s)
    expect gists(reply.bytes().utf8_lossy()) == ["unavailable"] and reply.is_closed()
  })
}

test "a listener is cut off if its choice fails for some other reason than room" {
  with_subscriber(english_reader, () => {
    scenarios.close("bo")
    publish_range(1, 1)
    sign_in("bo")
    set_disk_fault(:error)
    expect gists(send("bo", resume)) == ["resumed", "unavailable"]
  })
}

test "an ack or an unsubscribe outlasts a write that finds no room" {
  (line, reply) = each((ack(3), "acked"), (copy unsubscribe, "unsubscribed"))
  with_full_disk(() => {
    set_disk_fault(:full)
    expect write_bytes("bo", "{line}\n", 20ms).bytes().is_empty()
    set_disk_fault(:ok)
    set_free_space(0)
    expect gists(receive("bo")) == [reply]
  })
}

test "half a request neither holds back a notice that has room at last, nor is lost" {
  with_full_disk(() => {
    expect write_bytes("bo", ack(3)[..9], 5s).bytes().is_empty()
    set_free_space(1 << 30)
    expect gists(receive("bo")) == versions_of(4, 5)
    expect gists(send("bo", ack(3)[9..])) == ["acked"]
  })
}

test "listeners who wait for room together all get their acks taken, and then their notices" {
  set_time_limit(120s)
  names: List<Text> = ["bo", "cy", "max"]
  with_server(() => {
    for name in everyone + ["max"] { sign_in(name) }
    for name in names { subscribe(name, beginner) }
    publish_range(1, 1)
    for name in names { reconnect(name) }
    publish_range(2, 2)

    set_free_space(0)
    heard = simulate(only: [], () => tasks.map(names, name => send(name, "{resume}\n{ack(1)}")))
    for lines in heard {
      expect gists(lines) == ["resumed", "1 practice de a1", "acked"]
    }

    set_free_space(1 << 30)
    wait(3s)
    for name in names {
      expect gists(write_bytes(name, "", 100ms).bytes().utf8_lossy()) == versions_of(2, 2)
    }
  })
}

test "a listener whose choices never fit doesn't keep another from trying" {
  long_words = List.filled_by(10, i => "w{i}".repeat(700)).join(" ")
  with_subscriber(english_reader, () => {
    scenarios.close("bo")
    for name in ["bo", "cy"] { sign_in(name) }
    line = `{"type":"subscribe","practice":[],"preferred":["de"],"max_unfamiliar":0}`
    expect send("cy", line) == subscribed
    reconnect("cy")
    for id in 1..=16 {
      expect send("ada", publish_line("{id}", versions: german([long_words]))) == published(id)
    }

    set_disk_fault(:full)
    for name in each(["bo", "cy"], ["cy", "bo"]) { expect gists(send(name, resume)) == ["resumed"] }

    // That leaves room for Cy's choices, but not for Bo's glossaries.
    scenarios.main_host().edit_disk(disk => {
      disk.max_file_size = disk.files["data/state.1"].size + 50_000
    })

    set_disk_fault(:ok)
    expect gists(receive("cy")).first() == "1 fallback de a1" and receive("bo") == ""
  })
}

test "a shutdown doesn't wait for a learner who's listening" {
  with_subscriber(expect_quick_shutdown)
}

test "a shutdown doesn't wait for a learner who's waiting for room" {
  with_full_disk(expect_quick_shutdown)
}

fn expect_quick_shutdown() {
  since = checkpoint()
  send_sigterm()
  expect since.exit_codes() == [0]
  expect checkpoint().at - since.at < 1_000
}
