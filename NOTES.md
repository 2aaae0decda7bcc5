# Notes

## Open questions about the spec
None.

## Rules that must always hold
1. I get every notice that's published while I'm subscribed, even if I was offline, or the broker crashed or was full.
2. I get notices in order, with none skipped, and never two different versions of one.
3. A practice version never has more unfamiliar words than my limit. All the forms of a word count as one.
4. If any version suits me for practice, I get the hardest that does. Otherwise I get my best available language.
5. An urgent notice is never practice. It comes in the language that I understand best.
6. While I'm receiving and the broker has room, I get every urgent notice that I'm owed, whether or not I acknowledge anything. Nothing in another learner's word lists holds it up for long.
7. A full broker still takes my `ack`.
8. Only authors publish, and nobody else can read or change my subscription.
9. Nobody holds more than 20 signed-in connections, across all their tokens, and only my own count toward my 20.
10. A name hides no word of the table, and no word outside the places where it, or a part of it, is written.
11. My preview shows exactly what such a learner would get if I published now, and it neither changes anything nor depends on any real subscriber.
12. Only I can correct my notice, and that changes no other. Once I'm told that it's corrected, no crash or retried `publish` undoes that.

## Other rules

### Requests
- Each name in the file of people needs exactly one of the roles 1 and 2, or the broker won't start. A token with any other role can't sign in.
- A language can't be both preferred and for practice. There has to be a preferred language, and a word list for each practice language. A word list has to be for a language in the table.
- Refusals come in order. For `publish` that's `not_an_author`, `no_words` and `key_in_use`, and for `correct` it's `not_an_author`, `no_such_notice` and `no_words`. A preview is refused as publishing its draft under a new key would be, and then as subscribing as its learner would be. No refusal starts or stops a connection's notices.
- A retried `publish` repeats the first one, and a retried `correct` the latest, with the same `names` in the same order. It changes nothing and gets the id, even if a new table would find other words in it, or none. Any other correction has its words found afresh, even if it repeats an earlier text.
- A person's requests of over 16 KiB are handled one at a time, and a connection gets no notices while its request waits.
- An `ack` or an `unsubscribe` of more than 5,000 notices is saved in steps, so one that isn't confirmed may have dropped just the first of them.

### Delivery
- A subscription begins with the next notice. Unsubscribing drops the notices that are still owed.
- Every connection on which a learner has subscribed or resumed gets the same notices, unless another acknowledges them first.
- A version is chosen when the learner is first connected to receive it, for up to 16 notices at a time. That goes by their subscription, the table and the latest correction at that time. From then on it counts as sent, even if it's lost on the way, and always comes with the same glossary.
- In a full broker, a listener stays connected and gets the notices that they've been sent before. The rest come unasked, within a few seconds of there being room. `ack` and `unsubscribe` use space that the store has set aside, and get `unavailable` if even that runs out.
- If a listener's next version can't be saved for another reason, such as a disk error, they get `unavailable`.

### Choosing a version
- The hardest version has the highest level that the author gave, and then the most unfamiliar words. The easiest has the lowest percentage of unfamiliar words, rounded up, and then the lowest level. Without a word list, only the level counts. Any remaining tie goes to the version that the author put first.
- For practice and word lists, tags match exactly, so a version in `pt-br` isn't in `pt`. Two tags are varieties of one language if they're the same up to the first hyphen.
- The best available language is the first preferred one that the notice has. Next is another variety of one, in the learner's order, so someone who prefers `en` and then `fr` gets `fr` before `en-gb`. Then comes any language that they have a word list for, then another variety of one of those, and last any at all. So a fallback may be over their limit, or in a language that they can't read.

### Counting words
- A version's words are found as it's published or corrected, and keep their spelling. A later table or release doesn't split it again, or bring back a name that was left out.
- Numbers, punctuation and emoji aren't words. A word that the table lacks is unfamiliar unless the learner lists it.
- Case doesn't matter, but accents do, and "ß" isn't "ss". "ς" and "σ" are one letter, and the joiners U+200C and U+200D don't make a different word.
- A form that belongs to two words, as "saw" does, counts as both. That may withhold a version that would have suited, but never sends one that's too hard.
- An unlisted word with a hyphen counts as its parts, and listing it whole is `ignored`. The same goes for one in a script without spaces (Chinese characters, hiragana, Thai, Lao, Khmer and Myanmar), where each unlisted letter is a word. So 小心 counts as two words, or as none if both are known.
- Some unfamiliar words go uncounted, so practice can be harder than the learner's limit:
  - Two words are spelled alike apart from case, as "Weg" and "weg" are. Their rows are one word.
  - A listed form matches by accident, as "So." (Sunday) does in "Das ist so.", or "fire drill" does across a blank line.
  - The author lists a word as a name, which is taken on trust if the table lacks it.
  - A link swallows a word that follows it without a space, as in "https://firma.de,Reinigung".
- Some known words count as unfamiliar, unless the table lists them as forms, which can withhold a version that would have suited:
  - Capitals change the spelling, as in "SCHLIESSEN" for "schließen", or Greek without its accents.
  - A number is joined to letters, as in "3rd" or "14h00", or an ending follows an apostrophe, as in "manager's".
  - An Armenian question or stress mark splits a word, as in "Ինչո՞ւ".
  - A run of katakana is one word, even if the table has its parts.

### Names and addresses
- Each name is split as the version's text is, in that language. So "Anna" doesn't cover "Annas", and an address among the names covers nothing. What's left out isn't in a glossary, and plays no part in the choice.
- In a script without spaces, each unbroken run of a name's letters is left out just where the text has that whole run. So "王 高明" covers "高明" alone, and "王高明" doesn't. It may match by accident, as 王 does in "王国" (kingdom) if the table lacks that word.
- Such a run includes letters that the table has. Anything else breaks it, even a space of zero width, an address or katakana. A letter with another mark on it is a different letter.
- A link begins at `http://`, `https://` or `www.`, in any case, unless an ASCII letter or digit comes just before, and runs up to whitespace. A mail address is an `@` with a run of ASCII letters, digits and `._+-` on each side, of which the second has a dot followed by a letter.
- An address is cut at any character that isn't ASCII as it's written, such as an invisible one, or a letter with an accent that's typed separately. So `https://firma.de/küche` leaves the word "üche", and `müller@firma.de` leaves "mü".
- No phrase matches across an address. Where addresses overlap, or runs do, all of each is left out.

### Glossaries and spelling
- A glossary gives each meaning in the first preferred language that the table has it in. Failing that, it uses another variety of one, taking them in the learner's order, and between varieties the leftmost column that has a meaning. Words come in the order of the text, but those with no meaning go last.
- The meanings from a word's rows are joined, and one that's already there isn't repeated. Whether a sense is repeated can depend on the order of the rows.
- In every list, a word of the table is shown as its headword. Any other word, and an entry in `ignored`, is shown in lower case, with any "ς" or joiner that it has where it first appears. A "Σ" that ends a word of several letters becomes "ς". A joiner after a word's last letter is in that word, and one before its first isn't.
- If a new table has lost a word that the text only has in other forms, it's shown as its old headword, in lower case.
