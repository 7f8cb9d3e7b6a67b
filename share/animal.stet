// The forest animals, which can be given seats. src/instinct.stet chooses their moves.

// `whimsy` is how often it lays a note at random.
pub table Animal | title: Str | face: Str | manner: Str           | whimsy: F64 {
  hedgehog       | "Hedgehog" | "🦔"      | "Easily distracted"   | 0.5
  fox            | "Fox"      | "🦊"      | "Bluffs now and then" | 0.2
  owl            | "Owl"      | "🦉"      | "Never wastes a note" | 0.0
}

// This stands where a person's account id would, and no account's id looks like it.
pub fn Animal.id(self) -> Text { "animal:{@name}" }

pub fn Animal.with_id(id: Str) -> Animal? {
  // The server moves for an animal and reads its tune, so it mustn't take a person for one.
  claim if result is not none { id.starts_with("animal:") }
  claim every animal: Animal { (result == animal) == (id == animal.id()) }

  Animal.all.first_where(animal => animal.id() == id)
}
