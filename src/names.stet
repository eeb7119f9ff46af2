// The names that people give to sections, dishes, ingredients and each other.
import unicode

pub type Name = Text
  where it.char_count() <= 100 and not unicode.trim(it).is_empty(),
    "must be 1 to 100 characters, and not blank"

// Two names with the same key are the same name, as "Vacío" and "vacío " are.
pub fn key(name: Str) -> Text { unicode.name_key(name) }
