# Reviews

## 2027-01-07, of 57debcd

One bug, which affects only scripts without spaces. None was found in corrections, delivery or sign-in.

### Bug: a Thai or hiragana name hides other words that are spelled with its letters
- **Input.** The table is demo/words.csv and the row `th,วันนี้,,today,`. Bo subscribes with `"practice":["th"],"preferred":["en"],"max_unfamiliar":0,"words":{"th":["วันนี้"]}`. Ada publishes an ordinary notice with `"names":["สมชาย"]` (Somchai) and two versions at `a1`: "วันนี้ยามสมชายมาสาย" in `th`, and "Somchai the guard came late today." in `en`.
- **Right answer.** The English, as a fallback. ยาม (guard), มา (come) and สาย (late) aren't the name, and Bo hasn't listed them. SPEC.md says that practice never exceeds the limit. NOTES.md says that a word that the table lacks is unfamiliar unless it's listed or is part of a name or an address, and this isn't among its cases of uncounted words.
- **What it did.** Bo got the Thai as `practice`, with `"unfamiliar":0` and an empty glossary. A preview gives no warning, since `new_words` and `unlisted` are empty. It's the same with spaces between the words. Without the name, he gets the English.
- In `ja`, with です listed and known, the name "さくら" hides さら (plate) in "さくら さら です" in the same way. In `de`, "Anna" rightly doesn't hide "an".

### For the owner to decide
Each of these was seen. The first four are gaps that README.md or NOTES.md names.
1. **A corrected alarm is sent again uncorrected.** Ada publishes "Use exit A" as urgent while Bo is connected. His connection closes before he reads it, and she corrects it to "Use exit B" and gets `corrected`. He resumes and gets "Use exit A". Nothing tells her that anyone missed the correction. This is the open question in NOTES.md.
2. **Resending an old correction undoes a newer one.** After corrections A, B and A again, Bo gets A. README.md says to send a request again after no reply, so a late retry from another of the author's connections would do this.
3. **Hard words can go uncounted.** With a limit of 0, these came as practice to a learner who didn't know "Reinigung" or "Evakuierung": "Heute zu: https://firma.de,Reinigung", and "Heute Evakuierung" with that word as a name.
4. **A new table doesn't regroup a waiting notice's words.** "geht ging" was published, and then the table gained both as forms of "gehen". A learner who lists "gehen" got it as a fallback, with 2 unfamiliar and no meanings.
5. **A run of katakana is one word, even if the table has its parts.** With コピー and ルーム in the table, "コピールームです" has 1 unfamiliar word whether the learner knows both or neither, and none if "コピールーム" is a name. That's like a German compound, but NOTES.md says that such a word in a script without spaces is split, as 小心 is.
6. **A Thai word that the table lacks counts once for each letter, and can't be made known.** ยาม is 3 unfamiliar words, and a glossary lists single letters. Listing it only puts it in `ignored`, although NOTES.md says that an unlisted word is known if the learner lists it.
7. **One version with no word stops a whole alarm.** An urgent notice with "Feuer!" and "🔥 112" gets `no_words`.
8. **A store that's cut short starts anyway, and uses ids again.** With `state.1` cut in half after 50 notices, the store logged that it had removed an incomplete line, and the next notice got the id 19. A client that drops ids that it has seen, as README.md says to, would drop the new notices. An emptied, missing or altered `state.1` is refused.
9. **A backlog of the largest notices holds up every save.** Choosing for one learner from 16 of them took 4 s with 150 forms to a word, and 18 s with 800. With four versions of 250 words, it took 0.2 s at most.

These are as the owner has already accepted: a leaver's name gives its backlog to its next holder, an alarm waits while nothing can be saved (and came once it could be), "Weg" passes for "weg", and "So." matches "Das ist so.".

### What else was tried, on the built broker
- Four connections of two authors published and corrected 26,000 notices, while six learners on two connections each resubscribed and acknowledged, through 20 kills and shutdowns. There was no gap, second version or undone correction.
- Strangers, 200 wrong tokens, malformed lines, a request split around a notice, and listeners that were silent for over five minutes.
- About 60 texts in 18 languages, with elisions, phrases, invisible characters, names and addresses.
- Tables and files of people with a byte-order mark, CRLF, a cut row or a repeated token. A second broker on the same data, data behind a link, and writes that fail.
- Odd word lists of 1 MiB, 150 of the largest notices and previews on one connection, and an alarm behind 300,000 notices that were acknowledged one by one (13 s).

## 2027-01-07, a second review, of 660c2c3

The code is the same as in the review above, so its bug is still there. It affects Chinese too: with 今天 and 很 listed and known, the name "王高明" hides 高 (tall) in "王高明今天很高", which went as practice with a limit of 0.

This review found three smaller bugs. None loses a notice or sends practice that's too hard. Each table below is demo/words.csv with the rows that are given, and Bo prefers `en`.

### Bug 1: a glossary misspells Greek and Persian words that the table lacks
- **Input.** The row is `el,και,,and,`. Bo practises `el` with a limit of 2, and knows "και". Ada publishes "Καφές και χυμός" in `el`.
- **Right answer.** A glossary with "καφές" and "χυμός". Lower case is fine, as in the ticket's "b204", but a Greek word never ends in "σ", and a learner takes a glossary's spelling as right.
- **What it did.** The glossary had "καφέσ" and "χυμόσ", and so did a preview's `new_words` and `unlisted`. A word of the table is spelled rightly.
- In `fa`, "خانه‌ها" (houses), which has U+200C before "ها", came as "خانهها", with its letters joined.

### Bug 2: a table with "-" for "no forms" takes minutes to load
- **Input.** A table by itself, with the header `language,word,forms,en` and 200,000 rows such as `en,aaaa,-,x`, each with a different word.
- **Right answer.** The broker starts in about the time that it takes with those cells empty, which is 0.3 s, or else refuses the table.
- **What it did.** It took 121 s to start listening, and no alarm can go out in that time after a restart. A like table of Chinese words took 7 s with 50,000 rows, 29 s with 100,000 and 126 s with 200,000.

### Bug 3: a known Armenian word is two unfamiliar ones in a question
- **Input.** The row is `hy,ինչու,,why,`. Bo practises `hy` with a limit of 0, and knows "ինչու". Ada publishes "Ինչո՞ւ" (Why?) in `hy`, and a version in `en`. Armenian writes its question mark, U+055E, inside the word.
- **Right answer.** The Armenian, as practice with 0 unfamiliar, as he gets for "Ինչու". Rule 4 in NOTES.md gives him any version that suits, and this isn't among its cases of known words that count as unfamiliar.
- **What it did.** He got the English, as a fallback. A preview has 2 unfamiliar words, "ինչո" and "ւ".

### For the owner to decide
Each of these was seen. They follow on from the nine above.

10. **A full broker doesn't take a listening learner's `ack`.** Bo had three unacknowledged notices, and more were waiting when memory filled (`STET_MEMORY=200M`). Each of 15 times, he resumed, got the same three, acknowledged them, and was cut off with `unavailable`, with no `ack` saved. An `ack` sent before `resume` works, but README.md only says to send it again.
11. **One learner can delay everyone's alarms.** Bo kept subscribing on his 20 connections, with one entry of about a million full stops. An alarm then took 7 s to reach Cy, or 14 to 17 s if the table had a proverb of 61 bytes.
12. **A hyphenated word that the table lacks can't be made known by listing it.** A learner who lists "WLAN-Passwort" is told that it's `ignored`, and it counts as 2 unfamiliar words. So does the Hebrew "צ׳ק", with its geresh. This is item 6 in scripts that have spaces, and NOTES.md's list of known words that count doesn't have it.
13. **Whether a sense is repeated depends on the order of the rows.** Rows for "Bank" that mean "bench" and then "bank; bench" give "bench; bank; bench". In the other order they give "bank; bench".
14. **Replacing the data folder while the broker runs can lose a confirmed notice.** After `mv data old; cp -a old data`, one more notice got `published` with the id 2, and later ones got `unavailable`. After a restart, a new notice got the id 2. When the folder was removed, or just `state.1` was replaced, nothing more was confirmed.

### What else was tried, on the built broker
- Data saved by the builds at bdba382, 47ff27d, 876c699 and 90ab990, each alone and all in turn, after a kill and after a shutdown. Old notices could be retried and corrected, and chosen versions stayed. Going back to 90ab990 is refused.
- Full memory, with retries, previews and restarts, and ten kills while the store was rewriting its log. Nothing that was confirmed was lost.
- 5,000 learners who acknowledge each notice, at about 1 s a notice. When all came back at once to 100 notices each, they took 48 s, and an alarm reached another learner in 8 s.
- A backlog of 16 large notices with up to 4,000 forms to a word. It took 39 s, as item 9 would suggest, but no limit cut the learner off.
- Entries of 1 MiB and the largest notices, made of combining marks, flags, joiners and the like. About 25 more texts, and the order of a glossary chosen from 60 words.
- Repeated, null and deeply nested JSON fields, keys with NUL, padded tokens, 900 requests sent at once before a half-close, and 19 connections that stop reading, after which a sign-in got in again within 70 s.
- Tables in Latin-1 or UTF-16, or with bare CRs, a repeated column or no bytes, all of which are refused.
