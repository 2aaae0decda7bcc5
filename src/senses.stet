// The senses that a word has been given so far, in one language. One meaning may have several, as
// "shut; to" does.

pub const separator = "; "

pub type Senses { in_order: List<Text> = [], places: Map<Text, List<Size>> = Map() }

pub fn Senses.new(meaning: Str) -> Senses {
  var senses = Senses {}
  _ = senses.add(meaning)
  senses
}

// Returns false, and adds nothing, if the meaning's senses are already there, side by side.
pub fn Senses.add(edit self, meaning: Str) -> Bool {
  added = meaning.split_text(separator).map(sense => copy sense)
  if @has(added) { return false }
  for sense in added {
    @places.get_or_insert(sense, []).push(@in_order.size)
    @in_order.push(sense)
  }

  true
}

// This only looks around the rarest of them, since any number of rows may share a headword.
fn Senses.has(self, wanted: [Text]) -> Bool {
  rarest =
    wanted.find_min_by(sense => @places.get(sense)?.size else 0) else panic("a meaning has a sense")
  places = @places.get(wanted[rarest]) else return false
  places.any(at => at >= rarest and @in_order[at - rarest..].first_items(wanted.size) == wanted)
}
