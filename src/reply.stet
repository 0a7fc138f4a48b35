// What the desk says back. A reply is a status line, any number of indented lines, and an empty
// one.

pub type Reason =
  | unknown    // There's no such command.
  | usage      // The command is malformed, or a value is out of range.
  | not_found  // Nothing has that name or passport.
  | exists     // Something already has that name or passport.
  | full       // The desk has reached one of its quotas.
  | unsaved    // The store couldn't save the change.
  | unsure     // The store can't tell whether it saved the change.

// A refused command changes nothing, unless the reason is `unsure`.
pub data Refusal { reason: Reason, message: Text }

pub fn Refusal.new(reason: Reason, message: Str) -> Refusal { Refusal { reason, message } }

pub fn Refusal.reply(self) -> Text { "ERR {@reason.name}: {@message}" }

pub fn framed(reply: Str) -> Text { "{reply}\n\n" }
