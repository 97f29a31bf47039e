// Why the desk's command wasn't carried out. It's sent as `ERR` and the case's name.
pub type Refusal =
  | unknown   // The line isn't a command.
  | invalid   // A number, a date or a time is misspelled or out of range.
  | past      // The new appointment would be over already, or one to cancel ended before today.
  | overlap   // The therapist has another appointment then.
  | missing   // No appointment starts then.
  | canceled  // The appointment has been canceled already.
  | full      // The schedule has no room, and nothing in it started more than 90 days ago.
  | reused    // The reference was saved with another command, or other values.
