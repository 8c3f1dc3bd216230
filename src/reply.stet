// The lines that the server sends. Each is one JSON object, whose "type" says which it is.
import json { Json }
import ./batch { Name }

pub type Reply = accepted(Accepted) | refused(Refused) | closing(Closing)
pub Reply is Json { tag = :member("type") }

pub data Accepted { employer: Name, batch: Name, employees: Int }
pub data Refused { employer: Name? = none, batch: Name? = none, reason: Text }
pub data Closing { reason: CloseReason }

pub type CloseReason = shutdown | full | idle | too_long

pub fn Reply.line(self) -> Text { json.encode(self) + "\n" }
