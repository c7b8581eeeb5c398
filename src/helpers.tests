import ./config { Change, Config, Name }

pub fn names(words: Str) -> List<Name> { words.words().map(word => copy word) }

// Reads a change such as "+dee -ann".
pub fn change_of(words: Str) -> Change {
  var change = Change {}
  for word in words.words() {
    if word.starts_with("+") { change.add.add(word[1..]) } else { change.retire.add(word[1..]) }
  }

  change
}

// The configuration that was founded by ann, bob and cy, after a change such as "+dee -ann".
pub fn trio(words: Str = "") -> Config {
  Config.founded_by(names("ann bob cy")).after(change_of(words))
}
