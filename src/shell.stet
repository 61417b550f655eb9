// Writes a file's name into a command that the user can paste into a shell.

const plain = ascii_set_where(c => c is 'a'..='z' | 'A'..='Z' | '0'..='9' | '.' | '/' | '_' | '-')

pub fn file_argument(name: Str) -> Text {
  // Quotes wouldn't stop a leading dash from being taken for an option.
  path: Text = if name.starts_with("-") { "./{name}" } else { name }
  if path.bytes.all(byte => plain.has(byte)) { return path }
  "'{path.replace("'", `'\''`)}'"
}
