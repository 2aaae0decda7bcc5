# Notices At Your Level

This is a TCP broker for a company's language program, which turns office notices into reading practice. An author publishes several versions of a notice, in different languages and levels. Each learner gets the hardest version that their vocabulary supports, with a short glossary. If none suits, or the notice is urgent, they get it in the language that they read best.

## Try it
Run this in bash, at the top of the project. It starts the broker, subscribes Bo as a learner of German, and has Ada publish a notice.

```bash
stet build
demo=$(mktemp -d) ada=$(openssl rand -hex 16) bo=$(openssl rand -hex 16)
printf 'ada 2 %s\nbo 1 %s\n' "$ada" "$bo" > "$demo/people.txt"
tmp/main --listen 127.0.0.1:7400 --words demo/words.csv --people "$demo/people.txt" --data "$demo/data" &
broker=$!
sleep 1

exec 3<> /dev/tcp/127.0.0.1/7400 4<> /dev/tcp/127.0.0.1/7400
echo '{"type":"sign_in","token":"'$bo'"}' >&3
echo '{"type":"subscribe","practice":["de"],"preferred":["en"],"max_unfamiliar":2,"words":{"de":["der","Küche","sein","heute","zu","bleiben","schließen"]}}' >&3
head -2 <&3

echo '{"type":"sign_in","token":"'$ada'"}' >&4
echo '{"type":"publish","key":"kitchen","urgent":false,"versions":[
  {"language":"de","level":"a1","text":"Die Küche ist heute zu."},
  {"language":"de","level":"b1","text":"Die Küche bleibt wegen Reinigung geschlossen."},
  {"language":"en","level":"b1","text":"The kitchen is closed today."}]}' | paste -sd ' ' >&4
head -1 <&3
kill $broker
```

Bo accepts two unfamiliar words, so he gets the harder German version. With a limit of 1, he would get the easier one.

```json
{"type":"notice","id":1,"author":"ada","reason":"practice","language":"de","level":"b1","text":"Die Küche bleibt wegen Reinigung geschlossen.","unfamiliar":2,"glossary":[{"word":"wegen","meaning":"because of"},{"word":"Reinigung","meaning":"cleaning"}]}
```

## What's proved
These rules are proved of the code that counts words, chooses versions and keeps the saved data. The proofs are about calls that return. They trust the store, and assume that only the broker has written to it.

- **Words.** Once a text has been split into forms, each word that they may stand for counts once. A form is left out just when the table lacks it and a name was found to cover it. A learner knows a word exactly when they list its headword, or a form that belongs to no other word.
- **Practice** is in a practice language, and never has more unfamiliar words than the learner's limit. If a notice isn't urgent and any version suits, they get the hardest that does. The count that's saved with it is right.
- **An urgent notice is never practice.** Like a fallback, it's the easiest version in the learner's best available language. If it's owed, it's always due, however many notices are unacknowledged.
- **Nobody gets two versions of a notice.** A learner's notices are lined up in order, with none skipped, and an `ack` drops none after its id.
- **Only authors publish, correct or preview,** and what's saved is what they asked for. A notice with a new key is accepted if each version has a word and there's room.
- **A correction** changes only its sender's notice with that key, and later choices are made from it. Repeating the latest one changes nothing, and no `publish` undoes it.
- **A preview** has the version, reason, glossary and counts that publishing would lead to. It neither reads nor changes the saved data.
- **Nobody's request changes another person's subscription or progress,** and no answer from the saved data depends on them. That covers the operations in [src/privacy.stet](src/privacy.stet), but not timing, or the disk and memory that everyone shares.
- **Signing in** takes a token of at least 16 bytes, and a name's count of connections never passes 20.

## What's only tested
The code that joins those parts to the network is mostly only tested, and so are these:

- Reading the table, finding addresses and names, ignoring case and splitting a text into forms. Every proved count is of the words that were found that way.
- Glossaries, spelling, the last tie between versions, and the lists in `ignored`, `new_words` and `unlisted`.
- That a retried `publish` gets its id, and that a different notice with its key is refused.
- That whatever is confirmed has been saved and survives a crash, and that notices that are due really arrive.
- That a full broker takes an `ack`, and that another learner's word lists delay an urgent notice by less than a second.
- Whose token is whose, who is an author, when a connection is counted, and JSON.

The tests compare the broker with simple models, and simulate crashes, full disks and races. They also try the built program with the largest requests, floods and full memory. Run `stet prove --thorough`, and then `stet test --thorough --scripts`. After `stet build`, slow/backlog.sh tries a backlog of 500,000 notices.

## Running a broker
The broker keeps its data in the folder that `--data` names. It reads two files at startup, so restart it after you edit one.

- **`--words`** is a CSV table, like [demo/words.csv](demo/words.csv). Its columns are `language`, `word` and `forms` (separated by `|`), and then any columns of meanings, each named for its language. A form may be a phrase (`por favor`), an elision (`l'`) or a word in a script without spaces (`会议室`). The longest match wins.
- **`--people`** has a name, a role and a random token of at least 16 bytes on each line, and ends with a line break. Role 1 may subscribe, and role 2 may also publish. A name may have several tokens.

Before you deploy it, know these limits:

- Connections aren't encrypted, so use a trusted network or a TLS proxy.
- Never give a leaver's name to someone new, who would get their subscription and backlog.
- Nothing that's published is ever removed, and it's all kept in memory as well as on disk. In one run, 5,000 learners with 6.7 million listed words took about 600 MB (1.1 GB at the peak), and a notice reached them all in half a second. That time grows with the number of forms that a word has.
- Once memory or the disk is full, new notices and corrections are refused, and notices that haven't been sent yet wait, even urgent ones. Nearly full memory can close a connection without a reply.
- A backlog of the largest notices can hold up everyone's saves for seconds.
- A store that's cut short, or a data folder that's replaced while in use, can lose confirmed notices and use their ids again.
- An earlier release may be unable to open a later one's data, so make a backup before you upgrade.

## The protocol
Each message is one line of JSON with a `type`. Requests are answered in order, and a `notice` may come between any two replies. [NOTES.md](NOTES.md) has the finer rules, including where the broker counts words differently from a reader.

| Request | Fields | Reply |
|-|-|-|
| `sign_in`, which comes first | `token` | `signed_in`, with `name` |
| `publish` | `key`, `urgent`, `versions`, each with `language`, `level` and `text`, and optionally `names` | `published`, with `id` |
| `correct` | `key`, `versions` and optionally `names`, as in `publish` | `corrected`, with `id` |
| `preview` | those of `publish` but `key`, and `learner`, with those of `subscribe` | `previewed`, with `chosen`, `reason`, `glossary` and `versions` |
| `subscribe` | `practice`, `preferred`, `max_unfamiliar` and optionally `words` | `subscribed`, with `ignored`, and then notices |
| `resume` | | `resumed`, and then notices, using the saved subscription |
| `ack` | `id` | `acked`, with `id` |
| `unsubscribe` | | `unsubscribed` |

A language is a lower-case tag, such as `de` or `pt-br`. A level is `a1`, `a2`, `b1`, `b2`, `c1` or `c2`.

**Publishing.** `key` is the author's own name for a notice. Repeating the first `publish` with that key returns the same id, so a retry is safe, and any other is refused. `names` lists people, rooms and the like, as in `["Anna Özdemir", "B204"]`, and leaving it out means none. Their words don't count unless the table has them. Links and mail addresses don't count either, and the text is always sent as it was written.

**Correcting.** `correct` replaces a notice's versions and names, and keeps its id, place and urgency. The latest correction stands, so a late retry of an old one undoes a newer one. Only subscribers who are owed the notice and haven't been sent it get the new text, with no mark on it. To reach everyone, publish a new notice.

**Previewing.** `chosen` is the position, from 1, of the version that `learner` would get, and `reason` and `glossary` are that notice's. Each entry in `versions` has a count in `unfamiliar`, those words in `new_words`, and in `unlisted` the words that count and aren't in the table, known or not. Both lists are in the order of the text, and stop at 100 words.

**Subscribing.** `practice` lists the languages being learned, and `preferred` those that the learner reads, best first. `words` maps a language to the words known in it, and `max_unfamiliar` limits how many different words a practice version may add. Subscribing again replaces all four. `ignored` lists up to 100 entries that make no word known.

**Receiving.** A `notice` has the fields in the example above. Its `reason` is `practice`, `fallback` or `urgent`, and its `glossary` has up to ten unfamiliar words, each with a `meaning` if there is one. Without a word list for a version's language, there's no `unfamiliar`, and `glossary` and `new_words` are empty.

Notices come in order, and again on each new connection until they're acknowledged, so drop an id that you've seen. An `ack` covers every notice up to its id. Ordinary notices pause while 1,000 or more are unacknowledged. An urgent one doesn't pause, but it comes after every notice before it, so a long backlog delays it.

**Errors.** An `error` has a `code` and a `message`. Those in [src/refusal.stet](src/refusal.stet) change nothing, and the connection stays open. It closes after `bad_request`, `bad_token`, `too_many_connections`, `try_later`, `too_long` and `unavailable`. After `unavailable` or no reply, the request may or may not have been saved, so send it again.

**Limits.** A line may have 1 MiB (a sign-in 1 KiB), a notice 32 versions and 100 `names` of 1 to 128 bytes, a version 16 KiB, a key 128 bytes, and a list of languages 32 tags. A person may have 20 signed-in connections. One that isn't receiving notices is closed after five silent minutes.
