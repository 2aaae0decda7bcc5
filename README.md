# Notices At Your Level

A TCP broker that turns office notices into reading practice. Authors publish several versions of a notice. Each subscriber gets the hardest one that their vocabulary supports, with a short glossary, or else one in a language that they prefer. Urgent notices always come in their best language.

## Try it
Build it, list two people, and start it:

```bash
stet build
ada=$(openssl rand -hex 16) bo=$(openssl rand -hex 16)
printf 'ada 2 %s\nbo 1 %s\n' "$ada" "$bo" > tmp/people.txt
tmp/main --listen 127.0.0.1:7400 --words demo/words.csv --people tmp/people.txt --data data &
```

Once it's listening, Bo subscribes and Ada publishes, in the same bash:

```bash
exec 3<> /dev/tcp/127.0.0.1/7400 4<> /dev/tcp/127.0.0.1/7400
echo '{"type":"sign_in","token":"'$bo'"}' >&3
echo '{"type":"subscribe","practice":["de"],"preferred":["en"],"max_unfamiliar":2,"words":{"de":["der","Küche","sein","heute","zu","bleiben","schließen"]}}' >&3
head -2 <&3

echo '{"type":"sign_in","token":"'$ada'"}' >&4
echo '{"type":"publish","key":"kitchen","urgent":false,"versions":[
  {"language":"de","level":"a1","text":"Die Küche ist heute zu."},
  {"language":"de","level":"b1","text":"Die Küche bleibt wegen Reinigung geschlossen."},
  {"language":"en","level":"b1","text":"The kitchen is closed today."}]}' | paste -sd ' ' >&4
head -1 <&3
```

Bo gets the harder German version. With a limit of 1, it would have been the easier one.

```json
{"type":"notice","id":1,"author":"ada","reason":"practice","language":"de","level":"b1","text":"Die Küche bleibt wegen Reinigung geschlossen.","unfamiliar":2,"glossary":[{"word":"wegen","meaning":"because of"},{"word":"Reinigung","meaning":"cleaning"}]}
```

Before she publishes her next notice, Ada previews it for an imagined learner. She lists the room as a name, so that it doesn't count as vocabulary:

```bash
echo '{"type":"preview","urgent":false,"names":["B204"],"versions":[
  {"language":"de","level":"a1","text":"Die Küche B204 ist zu: www.firma.de/plan"},
  {"language":"de","level":"b1","text":"B204 bleibt geschlossen. Anna"}],
  "learner":{"practice":["de"],"preferred":["en"],"max_unfamiliar":2,"words":{"de":["der","Küche","sein"]}}}' | paste -sd ' ' >&4
head -3 <&4 | tail -1
```

That learner would get the first version. The second is one word over their limit, and `unlisted` shows that Ada has missed a name.

```json
{"type":"previewed","chosen":1,"reason":"practice","glossary":[{"word":"zu","meaning":"shut; to"}],"versions":[{"unfamiliar":1,"new_words":["zu"],"unlisted":[]},{"unfamiliar":3,"new_words":["bleiben","schließen","anna"],"unlisted":["anna"]}]}
```

The kitchen turns out to be closed for longer, so Ada corrects her first notice:

```bash
echo '{"type":"correct","key":"kitchen","versions":[
  {"language":"de","level":"a1","text":"Die Küche bleibt zu."},
  {"language":"en","level":"b1","text":"The kitchen stays closed."}]}' | paste -sd ' ' >&4
head -1 <&4
```

She gets `{"type":"corrected","id":1}`. A subscriber who has been away gets only the new text, but Bo keeps the one that he was sent.

## The operator's files
Both are read at startup, so restart the broker after an edit.

- **`--words`** is a CSV table, like [demo/words.csv](demo/words.csv). Its columns are `language`, `word` and `forms` (separated by `|`), and then any columns of meanings, each named for its language. A form may be a phrase (`por favor`), an elision (`l'`) or a word in a script without spaces (`会议室`). The longest match wins.
- **`--people`** has a name, a role and a token on each line. Role 1 may subscribe, and role 2 may also publish. A name may have several tokens, but needs just one of those two roles. A token with any other role can't sign in, and nor can one of fewer than 16 bytes. End the file with a line break, or a short token on its last line makes it look cut off, and the broker won't start.

The connection isn't encrypted, so use a trusted network or a TLS proxy. Don't count on guesses being slowed down: make each token random.

## The protocol
Each message is one line of JSON with a `type`. Requests are answered in order, and a `notice` may come between any two replies.

| Request | Fields | Reply |
|-|-|-|
| `sign_in`, which comes first | `token` | `signed_in`, with `name` |
| `publish` | `key`, `urgent`, `versions`, each with `language`, `level` and `text`, and optionally `names` | `published`, with `id` |
| `correct` | `key`, `versions` and optionally `names`, as in `publish` | `corrected`, with `id` |
| `preview` | those of `publish` but `key`, and `learner`, with those of `subscribe` | `previewed`, with `chosen`, `reason`, `glossary` and `versions` |
| `subscribe` | `practice`, `preferred`, `max_unfamiliar`, `words` | `subscribed`, with `ignored`, and then notices |
| `resume` | | `resumed`, and then notices, using the saved subscription |
| `ack` | `id` | `acked`, with `id` |
| `unsubscribe` | | `unsubscribed` |

- A language is a lower-case tag, such as `de` or `pt-br`. A level is `a1`, `a2`, `b1`, `b2`, `c1` or `c2`.
- `key` is the author's own name for a notice. Publishing it again returns the same id, so a retry is safe. A retry repeats the notice as it was first published, and doesn't undo a correction. Any other `publish` with that key is refused, even if it matches a correction.
- `correct` replaces the versions and names of the notice that this author published under `key`. Leaving out `names` means none. The notice keeps its id, its place in the order and its urgency, and isn't marked as corrected. **Only subscribers who are owed it and haven't been sent it yet get the new text.** It may be corrected any number of times, and the latest correction stands. Sending that one again changes nothing. The refusals, in order, are `not_an_author`, `no_such_notice` and `no_words`.
- `names` lists people, rooms and the like, as in `["Anna Özdemir", "B204"]`. Their words are left out wherever they appear in a version, unless the table has them in its language. In Chinese characters, hiragana, Thai, Lao, Khmer and Myanmar, each unlisted letter counts as a word, so there each unbroken run of a name's letters is left out just where the text has that whole run, unbroken. "王 高明" covers "高明" alone, and "王高明" doesn't.
- Addresses are left out without being listed, and no phrase matches across one. A link begins at `http://`, `https://` or `www.`, in any case, unless an ASCII letter or digit comes just before, and runs up to whitespace or a character that isn't ASCII. A mail address is an `@` with a run of ASCII letters, digits and `._+-` on each side, of which the second has a dot followed by a letter.
- What's left out isn't counted, isn't in a glossary and plays no part in the choice. The text is still sent as it was written.
- `practice` lists the languages being learned, and `preferred` those that the learner reads, best first. `words` maps a language to the words known in it. Subscribing again replaces all four fields. `ignored` lists up to 100 entries that make no word known.
- **Notices come in order, and again on each new connection until they're acknowledged,** so drop an id that you've seen. An `ack` covers every notice up to its id. Ordinary notices pause while 1,000 or more are unacknowledged. An urgent one doesn't: it comes with every notice before it, however many that is.
- A notice's `reason` is `practice`, `fallback` or `urgent`. `unfamiliar` counts different words, and `glossary` has up to ten of them, with meanings in a preferred language or else in another variety of one. Without a word list for the notice's language, there's no count and the glossary is empty.
- A word that the table lacks is shown in lower case, and keeps any "ς", U+200C or U+200D that it has where it first appears in the version. A "Σ" that ends a word of several letters becomes "ς". An entry in `ignored` is spelled in the same way.
- Only authors may `preview`, and it saves and sends nothing. `chosen` is the position, from 1, of the version that `learner` would get, and `reason` and `glossary` are that notice's. `versions` has an entry for each version: `unfamiliar` as a notice would give it, those words in `new_words`, and in `unlisted` the words that count and aren't in the table, known or not. Without a word list for the language, there's no count and `new_words` is empty. Both lists are in the order of the text, are spelled as in a glossary, and stop at 100 words.
- An `error` has a `code` and a `message`. Those in [src/refusal.stet](src/refusal.stet) change nothing, and the connection stays open. It closes after `bad_request`, `bad_token`, `too_many_connections`, `try_later`, `too_long` and `unavailable`. After `unavailable` or no reply, the request may or may not have been saved, so send it again. An `ack` or an `unsubscribe` of more than 5,000 notices is saved in steps, so it may have dropped just the first of them.

## Limits
- **A name is a person for good.** Taking someone out of the file of people keeps their subscription and its backlog, and whoever is given that name next gets both. So never give a leaver's name to someone new.
- **An urgent notice doesn't jump the queue.** It comes after every notice before it, so a long backlog delays it. A full broker can still hold it back, even once its author has been told that it's published, since a version has to be saved before it's sent.
- **A correction doesn't reach anyone who has been sent the notice,** even if it's urgent or they haven't acknowledged it, since nobody gets two versions of one notice. It counts as sent once its version is chosen, which happens for up to 16 notices at a time while a learner is connected, even if the connection then breaks. To reach everyone, publish a new notice.
- **A late retry of an old correction undoes a newer one,** since it looks like a new correction.
- **A store that's cut short, or a data folder that's replaced while in use,** can lose confirmed notices and use their ids again.
- **An earlier release may be unable to open a later one's data,** so make a backup before you upgrade.
- **A backlog of the largest notices can hold up everyone's saves for seconds.**
- **Nearly full memory can close a connection without a reply.**
- **Words are told apart only by their spelling,** and without regard to case, so "Weg" is the same word as "weg". Knowing one passes for knowing the other, and practice can be harder than its count says.
- **A name that's also in the table still counts,** as "Koch" (a cook) does in "Herr Koch".
- **Other names are taken on trust.** An author can list any word that the table lacks, and then it doesn't count, however hard it is.
- **A run of a name's letters may match by accident,** since those scripts don't show where a word ends. The name "王 高明" also hides the 王 in "王国" (kingdom), unless the table has that word.
- **An address is cut at a letter that isn't ASCII,** so `https://firma.de/küche` leaves the word "üche", and `müller@firma.de` leaves "mü".

A line may have 1 MiB (a sign-in 1 KiB), a notice 32 versions and 100 `names` of 1 to 128 bytes, a version 16 KiB, a key 128 bytes, and a list of languages 32 tags. A name may have 20 signed-in connections at once, across all its tokens, and a further sign-in gets `too_many_connections`. A person's requests of over 16 KiB are handled one at a time, so that their word lists delay nobody else, and a connection gets no notices while its request waits. A connection that isn't receiving notices is closed after five silent minutes.

Notices are never removed, and nor are the texts that corrections replace. Everything is kept in memory as well as on disk. Once either is full, new notices and corrections are refused, and a learner only gets those that they've been sent before. The rest wait for room, even if they're urgent, and then come within a few seconds without being asked for. Meanwhile the learner's connection stays open, and `ack` and `unsubscribe` work. On a full disk those use space that the store has set aside, and get `unavailable` if even that runs out. In one run, 5,000 learners with 6.7 million listed words between them took about 600 MB (1.1 GB at the peak), and a notice reached them all in about half a second. That time grows with the number of forms that a word has. A notice with four versions of 250 words took 4 seconds to reach 3,000 learners with 150 forms to a word, and 15 seconds with 800.

## What's proved
These rules are proved of the parts that count words, choose versions and keep the saved data. **The code that joins those parts to the network is mostly only tested,** as the end of this section says.

**Words**
- A learner knows a word exactly when their list has its headword, or a form that belongs to no other word.
- Once a version's text has been split into forms, it's saved with each word that they may stand for, once, and with no others. A form is left out just when one of the notice's `names` was found to cover it and it isn't in the table. So listing a name hides no word of the table.
- A run of a name's letters covers nothing outside the places where the text has that whole run.
- Reading the table, finding addresses, ignoring case, splitting texts and names into forms and runs, and that a name covers all that it should and nothing more, are only tested. Every count below is of the words that were found that way, and a reader may count differently. [NOTES.md](NOTES.md) lists such cases.

**Choosing a version.** Each choice goes by the learner's subscription, the table and the notice's latest correction, as they are when it's made.
- Practice is in a practice language, and never has more unfamiliar words than the learner's limit.
- If a notice isn't urgent and any version suits, they get the hardest that does.
- An urgent notice is never practice. It, or a fallback, is the easiest version in the first preferred language that the notice has. If it has none, another variety of one comes next, such as `en-gb` for `en`, and then a language with a word list. Two tags are varieties of one language exactly when they're the same up to the first hyphen.
- The count in `unfamiliar` is right. Glossaries, their spelling, and that a last tie goes to the author's first version, are only tested.

**Publishing**
- Only an author publishes or corrects, and what's saved is what they asked for.
- A notice with a new key is accepted, if each version has a word and there's room for it. That a retry gets its id, and that a different notice with that key gets `key_in_use`, are only tested.

**Corrections**
- A correction changes only the notice that its sender published under its key, and only that notice's versions and names. Later choices are made from it, until there's another.
- Repeating the latest correction gets the notice's id and changes nothing. Any other is accepted if there's room, unless the author has no notice with that key, or a version has no word left. Those refusals change nothing.
- The reply `corrected` comes only after the correction has been accepted, and no `publish` undoes it.

**Previews**
- A preview has the version, reason and glossary that publishing its draft would lead to for that learner, and the right count for each version. An author is refused just when publishing the draft under a new key would be, or else subscribing as that learner, and for the same reason. `new_words` and `unlisted` are only tested.
- Only an author gets one. It neither reads nor changes the saved data, and neither starts nor stops its connection's notices.

**Delivery**
- No notice gets a second version. A version that has been chosen for a learner stays the same until they acknowledge it or unsubscribe, even if the notice is corrected.
- A subscriber's unacknowledged notices are lined up in order, each in its chosen version. They neither skip one nor go back to one that they've acknowledged, and an `ack` drops none after its id.
- An urgent notice that's owed is always due, with every notice before it, however many are unacknowledged. No notice after the last urgent one is chosen while 1,000 are unacknowledged.
- Every save is also checked as it's made, for a changed version, a skipped notice, or a choice that doesn't fit the learner's languages and limit.

**Connections**
- A token of fewer than 16 bytes never signs in, and is refused without being looked up.
- A refused request neither starts nor stops its connection's notices.
- A name's count of connections never passes 20, and it's refused another only when its own count is 20. That a connection is counted from its sign-in until it ends, and no longer, is only tested.

**Privacy**
- Nobody's request changes another person's subscription, or which notices they've been sent or have acknowledged.
- No answer or refusal from the saved data depends on those things about another person. That covers the operations listed in [src/privacy.stet](src/privacy.stet), and a test compares whole replies with and without another learner. It says nothing of timing, or of the disk and memory, which everyone shares.

**Where the proofs stop.** They're about calls that return. They trust the store that holds the data, and assume that only the broker has written to it. These are only tested:
- That a `publish`, `subscribe`, `ack` or `unsubscribe` has been saved when it's confirmed, and that `published` has the right id.
- That anything confirmed, including a correction, survives a crash.
- That a connection asks for the notices that are due and sends them, so that they really arrive, and that it stays open and takes an `ack` while the broker is full.
- That another learner's word lists delay an alarm by less than a second.
- Whose token is whose, who is an author, JSON, and the list in `ignored`.

**How it's tested.** Choices and glossaries are compared with a model on generated tables and profiles, and the whole broker with another on generated histories. Delivery is also tested through simulated crashes, power failures, full disks, races and restarts with a changed table. test/run.py tries the built broker with the largest requests, floods of costly word lists, full memory, tables of 200,000 rows and 10,000 corrections of one notice, and slow/backlog.sh with 500,000 notices before an alarm.
