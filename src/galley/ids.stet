// The names that people give to things.

const id_characters = ascii_set("abcdefghijklmnopqrstuvwxyz0123456789-_")

// The id of an ingredient or a recipe, such as "tartare-sauce". It has one spelling, so "Butter"
// can't slip past a substitution for "butter".
pub type Id = Text
  where 1 <= it.size <= 64 and it.bytes.all(byte => id_characters.has(byte)),
    "must be 1 to 64 lower-case letters, digits, - or _"

pub type Name = Text where not it.is_blank() and it.size <= 200, "must be 1 to 200 bytes of text"
