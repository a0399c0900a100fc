// Every way in which a command can go wrong, with what the user is told.

pub type Problem =
  | refused(message: Text)  // The request makes sense, but carrying it out would break a rule.
  | invalid(message: Text)  // The request or its input is wrong.
  | storage(message: Text)  // The database couldn't be read or saved.

pub fn Problem.message(self) -> Str {
  match self {
    :refused(message) | :invalid(message) | :storage(message) => message
  }
}

pub fn Problem.exit_code(self) -> u8 {
  match self {
    :refused(_) => 1
    :invalid(_) => 2
    :storage(_) => 3
  }
}
