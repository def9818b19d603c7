// Clerks don't always type a name the same way, and "Ann" mustn't get a second account as "ANN".
import unicode

pub type Names { spellings: Map<Text, Text> }

pub fn Names.new() -> Names { Names { spellings: Map() } }

// Pasted text can bring characters that nobody sees, such as zero-width spaces.
fn visible(name: Str) -> Text {
  unicode.split_where(name, char => unicode.is_default_ignorable(char)).join("")
}

fn is_direction_mark(char: Char) -> Bool {
  char is '\u{61c}' | '\u{200e}' | '\u{200f}' | '\u{202a}'..='\u{202e}' | '\u{2066}'..='\u{2069}'
}

// Returns the name in a cell as it's printed. A direction mark could reorder the figures beside it.
pub fn spelling_in(cell: Str) -> Text {
  if cell.is_ascii() { return unicode.trim(cell) }
  unicode.trim(unicode.split_where(cell, char => is_direction_mark(char)).join(""))
}

// Pasted text also curls its apostrophes, and a clerk may type a backtick for one.
fn is_apostrophe(char: Char) -> Bool { char is '\u{2019}' | '\u{2018}' | '\u{2bc}' | '`' }

fn straightened(name: Str) -> Text {
  unicode.split_where(name, char => is_apostrophe(char)).join("'")
}

// What's compared of a name, with `gap` between its words.
fn folded(name: Str, gap: Str) -> Text {
  unicode.name_key(unicode.words(straightened(visible(name))).join(gap))
}

// Every space is ignored, wherever it is, so "K 101" is "K101".
fn key(name: Str) -> Text { folded(name, "") }

pub fn is_blank(name: Str) -> Bool {
  name.chars.all(char => char.is_space() or unicode.is_default_ignorable(char))
}

// Unicode counts one of the apostrophes as a letter, and some invisible characters too. It files
// some scripts' digits, such as Ethiopic's, under other kinds of number.
pub fn has_letter_or_digit(name: Str) -> Bool {
  name.chars.any(char => {
    if is_apostrophe(char) or unicode.is_default_ignorable(char) { return false }
    unicode.is_letter(char)
      or unicode.category(char) is :decimal_number | :letter_number | :other_number
  })
}

// Returns the name as it was first spelled.
pub fn Names.add(edit self, name: Str) -> Text { @spellings.get_or_insert(key(name), name) }

// Returns the choice that was meant. An exact spelling wins over one that only looks the same, but
// which apostrophe was typed never decides.
pub fn choose(choices: [Text], name: Str) -> Text? {
  spelling = straightened(name)
  if choices.has(spelling) { return spelling }
  choices.first_where(choice => straightened(choice) == spelling)
    else choices.first_where(choice => key(choice) == key(name))
}

// Sorts word by word, so "Tea Traders" comes before "Teapot".
pub fn sort_key(name: Str) -> Text { folded(name, " ") }

pub fn in_order(names: [Text]) -> List<Text> { names.sorted_by(name => sort_key(name)) }
