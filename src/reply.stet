// What the desk says back. A reply is a status line, any number of indented lines, and an empty
// one.

pub type Reason =
  | unknown     // There's no such command.
  | usage       // The command is malformed, or a value is out of range.
  | denied      // The console hasn't signed in.
  | not_found   // Nothing has that name or passport.
  | exists      // Something already has that name or passport.
  | mode        // The console is in boarding mode, or needs to be.
  | stage       // The bus is at the wrong stage.
  | on_bus      // The family is on a bus's list.
  | not_listed  // The pilgrim or the family isn't on this bus's list.
  | incomplete  // Some of the family aren't through passport control.
  | no_room     // The family doesn't fit on the bus.
  | district    // The bus doesn't go to the family's district.
  | group       // The bus isn't chartered for the family's group.
  | held        // The family's group is held for a chartered bus.
  | queue       // Another family has waited longer for that place.
  | count       // The head count doesn't agree.
  | empty       // The bus would have no passengers.
  | full        // The desk has reached one of its quotas.
  | unsaved     // The store couldn't save the change.
  | unsure      // The store can't tell whether it saved the change.

// A refused command changes nothing, unless the reason is `unsure`.
pub data Refusal { reason: Reason, message: Text }

pub fn Refusal.new(reason: Reason, message: Str) -> Refusal { Refusal { reason, message } }

pub fn Refusal.reply(self) -> Text { "ERR {@reason.name}: {@message}" }

pub fn framed(reply: Str) -> Text { "{reply}\n\n" }
