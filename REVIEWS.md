# Reviews

## 2027-01-07, of 57debcd

One bug, which affects only scripts without spaces. None was found in corrections, delivery or sign-in.

### Bug: a Thai or hiragana name hides other words that are spelled with its letters
- **Input.** The table is demo/words.csv and the row `th,วันนี้,,today,`. Bo subscribes with `"practice":["th"],"preferred":["en"],"max_unfamiliar":0,"words":{"th":["วันนี้"]}`. Ada publishes an ordinary notice with `"names":["สมชาย"]` (Somchai) and two versions at `a1`: "วันนี้ยามสมชายมาสาย" in `th`, and "Somchai the guard came late today." in `en`.
- **Right answer.** The English, as a fallback. ยาม (guard), มา (come) and สาย (late) aren't the name, and Bo hasn't listed them. SPEC.md says that practice never exceeds the limit. NOTES.md says that a word that the table lacks is unfamiliar unless it's listed or is part of a name or an address, and this isn't among its cases of uncounted words.
- **What it did.** Bo got the Thai as `practice`, with `"unfamiliar":0` and an empty glossary. A preview gives no warning, since `new_words` and `unlisted` are empty. It's the same with spaces between the words. Without the name, he gets the English.
- In `ja`, with です listed and known, the name "さくら" hides さら (plate) in "さくら さら です" in the same way. In `de`, "Anna" rightly doesn't hide "an".

### For the owner to decide
Each of these was seen. The first four are gaps that README.md or NOTES.md names.
1. **A corrected alarm is sent again uncorrected.** Ada publishes "Use exit A" as urgent while Bo is connected. His connection closes before he reads it, and she corrects it to "Use exit B" and gets `corrected`. He resumes and gets "Use exit A". Nothing tells her that anyone missed the correction. This is the open question in NOTES.md.
2. **Resending an old correction undoes a newer one.** After corrections A, B and A again, Bo gets A. README.md says to send a request again after no reply, so a late retry from another of the author's connections would do this.
3. **Hard words can go uncounted.** With a limit of 0, these came as practice to a learner who didn't know "Reinigung" or "Evakuierung": "Heute zu: https://firma.de,Reinigung", and "Heute Evakuierung" with that word as a name.
4. **A new table doesn't regroup a waiting notice's words.** "geht ging" was published, and then the table gained both as forms of "gehen". A learner who lists "gehen" got it as a fallback, with 2 unfamiliar and no meanings.
5. **A run of katakana is one word, even if the table has its parts.** With コピー and ルーム in the table, "コピールームです" has 1 unfamiliar word whether the learner knows both or neither, and none if "コピールーム" is a name. That's like a German compound, but NOTES.md says that such a word in a script without spaces is split, as 小心 is.
6. **A Thai word that the table lacks counts once for each letter, and can't be made known.** ยาม is 3 unfamiliar words, and a glossary lists single letters. Listing it only puts it in `ignored`, although NOTES.md says that an unlisted word is known if the learner lists it.
7. **One version with no word stops a whole alarm.** An urgent notice with "Feuer!" and "🔥 112" gets `no_words`.
8. **A store that's cut short starts anyway, and uses ids again.** With `state.1` cut in half after 50 notices, the store logged that it had removed an incomplete line, and the next notice got the id 19. A client that drops ids that it has seen, as README.md says to, would drop the new notices. An emptied, missing or altered `state.1` is refused.
9. **A backlog of the largest notices holds up every save.** Choosing for one learner from 16 of them took 4 s with 150 forms to a word, and 18 s with 800. With four versions of 250 words, it took 0.2 s at most.

These are as the owner has already accepted: a leaver's name gives its backlog to its next holder, an alarm waits while nothing can be saved (and came once it could be), "Weg" passes for "weg", and "So." matches "Das ist so.".

### What else was tried, on the built broker
- Four connections of two authors published and corrected 26,000 notices, while six learners on two connections each resubscribed and acknowledged, through 20 kills and shutdowns. There was no gap, second version or undone correction.
- Strangers, 200 wrong tokens, malformed lines, a request split around a notice, and listeners that were silent for over five minutes.
- About 60 texts in 18 languages, with elisions, phrases, invisible characters, names and addresses.
- Tables and files of people with a byte-order mark, CRLF, a cut row or a repeated token. A second broker on the same data, data behind a link, and writes that fail.
- Odd word lists of 1 MiB, 150 of the largest notices and previews on one connection, and an alarm behind 300,000 notices that were acknowledged one by one (13 s).
