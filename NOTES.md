# Notes

## Open questions about the spec
The spec is a brief, so these are decisions that its owner may want to change.

- **What is the limit measured in?** A number of different words in one version, and not a percentage.
- **What is "hardest"?** The highest level that the author gave, and then the most unfamiliar words.
- **What if a notice is in none of a learner's preferred languages, and nothing suits for practice?** They still get one version, the one they're likeliest to understand. It's marked as a fallback, and may be over their limit.
- **What is the "best available language for comprehension"?** The first of the learner's preferred languages that the notice has. So they list those by how well they read them.
- **What if a form belongs to two words,** as "saw" does? The broker can't tell which is meant, so it counts both. That may withhold a version that would have suited, but never sends one that's too hard.
- **Does "exactly one version" mean sent once?** TCP can't promise that. A notice is sent again until it's acknowledged, always with the same id, version and glossary, even if the learner has since lowered their limit.

## Rules that must always hold
1. I get every notice that's published while I'm subscribed, even if I was offline or the broker crashed.
2. I never get two different versions of one notice.
3. A practice version never has more unfamiliar words than my limit. All the forms of a word count as one.
4. If any version suits me for practice, I get the hardest that does. Otherwise I get my best available language.
5. An urgent notice is never practice. It comes in the language that I understand best.
6. Only authors publish, and nobody else can read or change my subscription.
