# Notes

## Open questions about the spec
None.

## Rules that must always hold
1. I get every notice that's published while I'm subscribed, even if I was offline or the broker crashed.
2. I get notices in order, with none skipped, and never two different versions of one.
3. A practice version never has more unfamiliar words than my limit. All the forms of a word count as one.
4. If any version suits me for practice, I get the hardest that does. Otherwise I get my best available language.
5. An urgent notice is never practice. It comes in the language that I understand best.
6. Only authors publish, and nobody else can read or change my subscription.
7. While I'm receiving and the broker has room, I get every urgent notice that I'm owed, whether or not I acknowledge anything.
8. Nobody holds more than 20 signed-in connections, and only my own count toward my 20.
9. Outside addresses, every word of the table that's in my practice counts against my limit if I don't know it, whatever the author calls a name.
10. My preview shows exactly what such a learner would get if I published now, and it neither changes anything nor depends on any real subscriber.
11. Only I can correct my notice, and my correction changes no other notice.
12. Once I'm told that my notice is corrected, no crash or retried `publish` undoes that.
13. A name hides no word outside the places where it, or a part of it, is written.
14. Nothing in another learner's word lists holds up my alarm for long.
15. A full broker still takes my `ack`, and I miss no notice because of it.

## Other rules
- A subscription begins with the next notice. Unsubscribing drops the notices that are still owed.
- A version is chosen when the learner is first connected to receive it, by their word lists and limit at that time, and from the notice as it was last corrected.
- "Exactly one version" doesn't mean sent once. A notice is sent again until it's acknowledged, always with the same id, version and glossary, even if the learner has since lowered their limit or the author has corrected it. So a version that's been chosen stays, acknowledged or not, and even if it was lost on the way.
- The limit is a number of different words in one version, and not a percentage.
- The hardest version has the highest level that the author gave, and then the most unfamiliar words.
- A version's words are found as it's published or corrected, so a later table doesn't split it again. A name that was left out stays out even if that table has it, and a notice that an older broker saved keeps the words that it found, and their spelling. Word lists and glossaries go by the table that's in use when the version is chosen.
- A word that isn't in the table is unfamiliar unless the learner lists it, or it's left out as part of a name or an address. Numbers, punctuation and emoji aren't words.
- Each of a notice's `names` is split as each version's text is, so an address among them names nothing. Just the words that the table lacks in that version's language are left out, so "Anna" doesn't cover "Annas".
- A run of a name's letters includes those that the table has. A space, even one of zero width, breaks it, and so does an address, a digit, punctuation or a letter of a script with spaces or of katakana. A letter with another mark on it is a different letter. Where runs overlap, all of each is left out.
- Addresses are found in the text as it's written, so an invisible character or a curly apostrophe ends one. A letter with an accent isn't ASCII, even if the accent is typed separately. Where addresses overlap, all of each is left out.
- A version with no word left gets `no_words`, even if its key is in use for another notice. But a retry of a published notice always gets its id.
- The same key with different `names`, even reordered, gets `key_in_use`. No list is the same as an empty one.
- A correction with the same versions and names as the notice's latest correction is a retry. It changes nothing and gets the id, even if a new table would find other words in it, or none. Any other has its words found afresh, even if it repeats an earlier correction or the notice as it was published.
- A preview is refused first for not being an author's, then as publishing its draft would be, and then as subscribing as its learner would be.
- Case doesn't matter, but accents do, and "ß" isn't "ss". Rows whose headwords differ only in case are one word.
- "ς" and "σ" are one letter, and U+200C and U+200D don't make a different word. They only affect how a word is shown. A joiner after a word's last letter is in that word, as Malayalam needs, and one before its first letter isn't. If a new table has lost a word that the text only has in other forms, it's shown as its old headword, in lower case.
- A learner knows a word if they list its headword, or a form that belongs to no other word.
- A form that belongs to two words, as "saw" does, counts as both. That may withhold a version that would have suited, but never sends one that's too hard.
- An unlisted word with a hyphen, or in a script such as Thai or Chinese, counts as its parts, and listing it whole is `ignored`. So it may count as several unfamiliar words, or as none if its parts are known.
- Some unfamiliar words go uncounted, so practice can be harder than the learner's limit:
  - Two words have the same headword apart from case, as "Weg" and "weg" do.
  - A link swallows a word that follows it without a space, as in "https://firma.de,Reinigung".
  - A listed form matches by accident, as "So." (Sunday) does in "Das ist so.", or "fire drill" does across a blank line.
- Some known words count as unfamiliar, unless the table lists them as forms, which can withhold a version that would have suited:
  - Capitals change the spelling, as in "SCHLIESSEN" for "schließen", or Greek without its accents.
  - A number is joined to letters, as in "3rd" or "14h00", or an ending follows an apostrophe, as in "manager's".
  - An Armenian question or stress mark splits a word, as in "Ինչո՞ւ".
  - A run of katakana is one word, even if the table has its parts.
- A language can't be both preferred and for practice. There has to be a preferred language, and a word list for each practice language. A word list has to be for a language in the table.
- For practice and word lists, tags match exactly, so a version in `pt-br` isn't in `pt`.
- The easiest version has the lowest percentage of unfamiliar words, rounded up, and then the lowest level. Without a word list, only the level counts.
- The best available language is the first of the learner's preferred languages that the notice has. So someone who prefers `en` and then `fr` gets `fr` before `en-gb`.
- If no preferred language is available, it's the easiest version in another variety of one, such as `en-gb` for `en`, taking them in the learner's order. Failing that, it's the easiest in any language that they have a word list for, then in another variety of one of those, and last the easiest of all.
- So a learner gets a version even if they can read none of its languages and nothing suits for practice. Unless it's urgent it's marked as a fallback, and it may be over their limit.
- Any remaining tie goes to the version that the author put first.
- A glossary gives each meaning in the first preferred language that the table has it in. Failing that, it uses another variety of one, taking them in the learner's order, and between varieties the leftmost column that has a meaning. The meanings from a word's rows are joined, and one that's already there isn't repeated. Whether a sense is repeated can depend on the order of the rows. Words come in the order of the text, but those with no meaning go last.
- If a listener's next version can't be saved for some other reason than lack of room, such as a disk error, it gets `unavailable` and is disconnected.
- Every connection on which a learner has subscribed or resumed gets the same notices, unless another acknowledges them first.
