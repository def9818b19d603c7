// Clerks don't always type a name the same way, and "Ann" mustn't get a second account as "ANN".
import unicode

pub type Names { spellings: Map<Text, Text> }

pub fn Names.new() -> Names { Names { spellings: Map() } }

fn key(name: Str) -> Text { unicode.name_key(name.words().list().join(" ")) }

// Returns the name as it was first spelled.
pub fn Names.add(edit self, name: Str) -> Text { @spellings.get_or_insert(key(name), name) }

pub fn in_order(names: [Text]) -> List<Text> { names.sorted_by(name => key(name)) }
