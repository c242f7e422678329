// The lines that pass between the host and an airline's program.
import ./kiosk { Report }
import ./paper { JobId, Word }
import ./services { Device, Printer, Service }
import ./session { SessionId }

// What the host can tell a program.
pub type Order =
  | ping
  | begin(SessionId, List<Service>)
  | services(SessionId, List<Service>)
  | scan(SessionId, Text)
  | accepted(SessionId, Printer, JobId?)
  | refused(SessionId, Printer)
  | paper(SessionId, JobId, Word)
  | wipe(SessionId)

pub fn Order.line(self) -> Text {
  match self {
    :ping => "ping\n"
    :begin(id, offered) => "begin {id}{as_words(offered)}\n"
    :services(id, offered) => "services {id}{as_words(offered)}\n"
    :scan(id, document) => "scan {id} {document}\n"
    :accepted(id, printer, none) => "accepted {id} {printer.name}\n"
    :accepted(id, printer, some(job)) => "accepted {id} {printer.name} {job}\n"
    :refused(id, printer) => "refused {id} {printer.name}\n"
    :paper(id, job, word) => "paper {id} {job} {word.name}\n"
    :wipe(id) => "wipe {id}\n"
  }
}

fn as_words(offered: [Service]) -> Text { offered.map(service => " {service.name}").join("") }

pub fn parse_report(line: Str) -> Report? {
  match line.split(' ').list() {
    ["ready"] => :ready
    ["pong"] => :pong
    ["done", id] => :done(try id.to_int())
    ["wiped", id] => :wiped(try id.to_int())
    ["print", id, device, ..] => {
      printer = try Printer.of(try Device.from_name(device))
      :print(try id.to_int(), printer, try line.strip_prefix("print {id} {device} "))
    }
    else => none
  }
}

expect Order.begin(7, [:check_in, :bag_tags]).line() == "begin 7 check_in bag_tags\n"
expect Order.services(7, []).line() == "services 7\n"
expect parse_report("wiped 7") == :wiped(7)
expect parse_report("print 7 tag_printer  LHR  0125 ") == :print(7, :tag_printer, " LHR  0125 ")

test "a program's line that's malformed, or prints on the scanner, isn't a report" {
  line = each("", "wiped", "wiped x", "wiped 7 not", "print 7 scanner x", "print 7 tag_printer")
  expect parse_report(line) is none
}
