// Every way in which a command can go wrong, with what the user is told.

pub type Problem =
  | invalid(message: Text)  // The request or its input is wrong.
  | refused(message: Text)  // The request makes sense, but carrying it out would break a rule.

pub fn Problem.message(self) -> Str {
  match self {
    :invalid(message) | :refused(message) => message
  }
}
