// Gives each bag and each kind one spelling, across all the lists.
import ../names
import ../sheet { Row }

// Makes "Ann" and "ann" one name, spelled as it first was.
pub type Spellings { by_key: Map<Text, Text> }
  claim every key, name in @by_key { names.key(name) == key }

pub fn Spellings.new() -> Spellings { Spellings { by_key: Map() } }

pub fn Spellings.settle(edit self, name: Str) -> Text { @keep_first(names.key(name), name) }

// This takes the key as well, since it's slow to work out.
fn Spellings.keep_first(edit self, key: Str, name: Str) -> Text {
  proved require key == names.key(name)

  @by_key.get_or_insert(key, name)
}

// The spellings of the kinds that have been read so far, of which none is another's plural.
pub type Kinds { known: Spellings }
  claim every key, _ in @known.by_key {
    every other, _ in @known.by_key { other != key + "s" and other != key + "es" }
  }

pub fn Kinds.new() -> Kinds { Kinds { known: Spellings() } }

// Reads a row's kind. If an earlier row had its singular or its plural, only the parents can say
// whether the two are one kind.
pub fn Kinds.settle(edit self, row: Row) -> Text {
  claim if succeeds { @has(result) }
  claim @has_all_of(old self)

  kind = row.required("kind")
  key = names.key(kind)
  if not @known.by_key.has(key)
      and (@with_or_without(key, "s") else @with_or_without(key, "es")) is some(other) {
    fail row.mistake("\"{other}\" and \"{kind}\" look like one kind, so use one spelling")
  }

  @known.keep_first(key, kind)
}

// A kind whose key is this one with `ending` added, or taken off.
fn Kinds.with_or_without(self, key: Str, ending: Str) -> Text? {
  @known.by_key.get(key + ending) else @known.by_key.get(try key.strip_suffix(ending))
}

pub spec fn Kinds.has(self, kind: Text) -> Bool { @known.by_key.has(names.key(kind)) }

pub spec fn Kinds.has_all_of(self, other: Kinds) -> Bool {
  every key, _ in other.known.by_key { @known.by_key.has(key) }
}

// No name is another with "s" or "es" added.
pub spec fn have_no_plural_pair(kinds: [Text]) -> Bool {
  every one in kinds {
    every other in kinds {
      names.key(other) != names.key(one) + "s" and names.key(other) != names.key(one) + "es"
    }
  }
}
