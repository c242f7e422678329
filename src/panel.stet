// The lines that pass between the host and the panel, which runs the screen and the devices.
import json { Json }
import time
import ./config { Config }
import ./kiosk { Event, Timed }
import ./menu
import ./paper { Job, JobId, Word }
import ./services { Device }
import ./session { EndReason, Refusal, SessionId }

// What the host can tell the panel.
pub type Notice =
  | menu(Menu)
  | waiting(Waiting)
  | refused(Refused)
  | began(Began)
  | warning(Warning)
  | resumed(Resumed)
  | print(Print)
  | ended(Ended)
  | retract(Sheet)
  | stuck(Sheet)

pub data Menu { airlines: List<menu.Entry> }
pub data Waiting { airline: Text }
pub data Refused { airline: Text, reason: Refusal }
pub data Began { session: SessionId, airline: Text }
pub data Warning { session: SessionId, seconds_left: time.Seconds }
pub data Resumed { session: SessionId }
pub data Print { session: SessionId, printer: Device, document: Text, job: JobId? }
pub data Ended { session: SessionId, reason: EndReason }
pub data Sheet { job: JobId, printer: Device }

pub Notice is Json { tag = :member("event") }

pub fn Sheet.new(job: Job) -> Sheet { Sheet { job: job.id, printer: job.printer } }

pub fn Notice.line(self) -> Text { json.encode(self) + "\n" }

pub fn Notice.timed(self) -> Timed? {
  match self {
    :warning(_) => :warning
    :ended(_) => :ended
    :retract(sheet) => :retract(sheet.job)
    else => none
  }
}

pub fn parse_event(line: Str, setup: Config) -> Event? {
  // The panel can't speak for a program, or choose an airline that the kiosk doesn't have.
  claim result is not some(
    :reported(_, _) | :exited(_) | :ranked(_) | :held_up(_) | :written(_) | :shutting_down
  )
  claim if result is some(:chosen(slot)) { slot < setup.airlines.size }

  if line.strip_prefix("scan ") is some(document) { return :scanned(document) }
  match line.words().list() {
    ["choose", code] => :chosen(try setup.slot_of(code))
    ["touch"] => :touched
    ["continue"] => :continued
    ["cancel"] => :canceled
    ["up", device] => :device_up(try Device.from_name(device))
    ["down", device] => :device_down(try Device.from_name(device))
    [word, job] => :sensed(try job.to_int(), try Word.from_name(word))
    else => none
  }
}
