// Limits each person's signed-in connections, so that nobody can fill the broker with them.
must only panic explicitly

import ./people { Person }

const max_places = 20

pub shared port Places = Register { claim_place, release }

// A connection holds one of these while it's signed in. Its cleanup runs however that ends, even in
// a panic, and goes by the id so that it's safe to repeat.
pub unique type Place { name: Text, id: Int } cleanup Places.release(name, id)

pub type Register { ids_by_name: Map<Text, List<Int>> = Map(), last_id: Int = 0 }
  claim every _, ids in @ids_by_name { ids.size <= max_places }

pub fn Register.new() -> Register { Register {} }

// Returns none if the person has no place left.
pub fn Register.claim_place(edit self, person: Person) -> Place? {
  // **The harm:** nobody is kept out by other people's connections.
  claim (result is none) == ((old self).ids_of(person.name).size == max_places)
  claim @ids_of(person.name) == match result {
    some(place) => (old self).ids_of(person.name) + [place.id]
    none => (old self).ids_of(person.name)
  }

  claim every other: Text {
    other == person.name or @ids_of(other) == (old self).ids_of(other)
  }

  edit ids = @ids_by_name.get_or_insert(person.name, [])
  if ids.size == max_places { return none }
  @last_id += 1
  ids.push(@last_id)
  Place { name: person.name, id: @last_id }
}

fn Register.release(edit self, name: Str, id: Int) {
  if edit @ids_by_name.get(name) is some(ids) { ids.retain(held => held != id) }
}

spec fn Register.ids_of(self, name: Text) -> [Int] { @ids_by_name.get(name) else [] }
