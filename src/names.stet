// The game chooses the names of its players, teams, matches and modes, and an administrator those
// of the boards. They're compared exactly, and any of them can go in a URL as it is.

pub type Name = Text
  where is_name(it),
    "must be 1 to 64 letters, digits or any of _-.:, and begin with a letter or a digit"

pub fn is_name(text: Str) -> Bool {
  first = text.get(0) else return false
  text.size <= 64
    and (first.is_letter() or first.is_digit())
    and text.bytes.all(byte => byte is 'a'..='z' | 'A'..='Z' | '0'..='9' | '_' | '-' | '.' | ':')
}

expect is_name("steam:76561198") and is_name("a".repeat(64))
expect ["", "..", "a/b", "a b", "é", "a".repeat(65)].all(text => not is_name(text))
