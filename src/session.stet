// A passenger's visit, which starts as a choice and becomes a session.
import ./config { Slot }
import ./program { Uptime }

// A passenger who is waiting for a program to load, or for the last session's wipe and paper.
pub data Choice { slot: Slot, made_at: Uptime }

pub type Refusal = busy | unavailable | canceled | timed_out

pub type SessionId = Int

// A session is kept for as long as its program may hold the passenger's data. It's live until it
// has ended, and is then kept until its program confirms a wipe or is dead.
pub data Session { id: SessionId, slot: Slot, phase: Phase = :active }

// A warning takes effect at once, but its time only runs from when it's written to the panel.
pub type Phase = active | warned(written_at: Uptime?) | ended(at: Uptime)

pub type EndReason = finished | canceled | abandoned | program_failed

pub fn Session.is_live(self) -> Bool { @phase is not :ended(_) }

// A program names the session in each report, so a late one can't act on the next passenger's.
pub fn Session.is_named(self, sender: Slot, id: SessionId) -> Bool { @slot == sender and @id == id }
