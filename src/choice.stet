// Decides which version of a notice a learner gets.
import ./language { are_related, Language, Level }
import ./profile { Profile }

// How one version compares with one learner's vocabulary. Both counts are of different words.
pub data Measure { language: Language, level: Level, words: Size, unfamiliar: Size }
  where words >= 1 and unfamiliar <= words

pub type Reason = practice | fallback | urgent

// `index` is the version's position in its notice.
pub data Choice { index: Size, reason: Reason }

// If two versions are equally good, this takes the one that the author put first.
pub fn choose(measures: [Measure], is_urgent: Bool, learner: Profile) -> Choice {
  require measures.size >= 1

  claim result.index < measures.size
  claim (result.reason is :urgent) == is_urgent
  claim (result.reason is :practice)
    == (not is_urgent and any measure in measures { is_suitable(measure, learner) })

  // **Practice** is within the limit, and nothing harder would have been.
  claim if result.reason is :practice {
    is_suitable(measures[result.index], learner) and every other in measures {
      if is_suitable(other, learner) { not is_harder(other, measures[result.index]) }
    }
  }

  // **Anything else** is in the learner's best language, and no version in as good a language is
  // easier.
  claim if result.reason is not :practice {
    every other in measures {
      not is_better(other.language, measures[result.index].language, learner)
    }
  }

  claim if result.reason is not :practice {
    every other in measures {
      if not is_better(measures[result.index].language, other.language, learner) {
        not is_easier(other, measures[result.index])
      }
    }
  }

  // **The harm:** nobody is sent something that they may be unable to read, if there was a version
  // in a language that they can.
  claim if any other in measures { learner.preferred.has(other.language) } {
    learner.preferred.has(measures[result.index].language)
      or (not is_urgent and measures[result.index].unfamiliar <= learner.max_unfamiliar)
  }

  // The same goes for a version in another variety of such a language.
  claim if result.reason is not :practice
      and any other in measures { reads(other.language, learner) } {
    reads(measures[result.index].language, learner)
  }

  if not is_urgent and hardest_suitable(measures, learner) is some(index) {
    return Choice { index, reason: :practice }
  }

  Choice { index: clearest(measures, learner), reason: if is_urgent { :urgent } else { :fallback } }
}

fn hardest_suitable(measures: [Measure], learner: Profile) -> Size? {
  index = try measures.find_max_by(it => (suits(it, learner), Int(it.level), it.unfamiliar))
  if suits(measures[index], learner) { index } else { none }
}

fn suits(measure: Measure, learner: Profile) -> Bool {
  learner.practice.has(measure.language) and measure.unfamiliar <= learner.max_unfamiliar
}

fn clearest(measures: [Measure], learner: Profile) -> Size {
  require measures.size >= 1

  measures.find_min_by(it => (rank(it.language, learner), percent_unfamiliar(it), Int(it.level)))
    else panic("there's at least one version")
}

// The preferred languages come first, and then their other varieties, in the same order. Next is
// any that the learner has a word list for, then the other varieties of those, and then the rest.
fn rank(tag: Language, learner: Profile) -> (Int, Int) {
  if learner.preferred.find(tag) is some(at) { return (0, at) }
  if learner.preferred.find_where(it => are_related(it, tag)) is some(at) { return (1, at) }
  if learner.word_lists.has(tag) { return (2, 0) }
  if learner.word_lists.any((it, _) => are_related(it, tag)) { (3, 0) } else { (4, 0) }
}

// Comprehension goes by the share of words, or a very short version would beat any long one.
fn percent_unfamiliar(measure: Measure) -> Int {
  (100 * measure.unfamiliar).ceil_div(measure.words)
}

// ## The claims' terms, which share no code with the functions above

spec fn is_suitable(measure: Measure, learner: Profile) -> Bool {
  measure.unfamiliar <= learner.max_unfamiliar and learner.practice.has(measure.language)
}

spec fn is_harder(a: Measure, b: Measure) -> Bool {
  Int(a.level) > Int(b.level) or (a.level == b.level and a.unfamiliar > b.unfamiliar)
}

spec fn is_easier(a: Measure, b: Measure) -> Bool {
  a_percent = (100 * a.unfamiliar).ceil_div(a.words)
  b_percent = (100 * b.unfamiliar).ceil_div(b.words)
  a_percent < b_percent or (a_percent == b_percent and Int(a.level) < Int(b.level))
}

// Whether `tag` is one of the learner's preferred languages, in any variety.
spec fn reads(tag: Language, learner: Profile) -> Bool {
  any it in learner.preferred { are_related(it, tag) }
}

// Whether the learner has a word list for `tag`, in any variety.
spec fn studies(tag: Language, learner: Profile) -> Bool {
  any it, _ in learner.word_lists { are_related(it, tag) }
}

// Whether the learner understands `a` better than `b`.
pub spec fn is_better(a: Language, b: Language, learner: Profile) -> Bool {
  is_preferred(a, b, learner)
    or (not learner.preferred.has(b) and is_variety_preferred(a, b, learner))
    or (not reads(b, learner) and learner.word_lists.has(a) and not learner.word_lists.has(b))
    or (not reads(b, learner) and studies(a, learner) and not studies(b, learner))
}

// Whether `a` is one of the preferred languages, and `b` is either listed later or not at all.
spec fn is_preferred(a: Language, b: Language, learner: Profile) -> Bool {
  any at in 0..learner.preferred.size {
    learner.preferred[at] == a and not learner.preferred[..at + 1].has(b)
  }
}

// The same, but with all the varieties of a language taken as one.
spec fn is_variety_preferred(a: Language, b: Language, learner: Profile) -> Bool {
  any at in 0..learner.preferred.size {
    are_related(learner.preferred[at], a)
      and every earlier in 0..=at { not are_related(learner.preferred[earlier], b) }
  }
}
