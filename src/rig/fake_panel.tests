// Plays the panel to a host on the simulated machine.
import json
import server/scenarios { HostProcess, wait }

// Words a notice as its values, in order, as in "began 1 BA" or "retract job 2 tag_printer". A menu
// is just "menu". src/panel.tests checks the names of the fields.
fn in_words(line: Str) -> Text {
  if is_menu(line) { return "menu" }
  notice = json.parse(line)
  notice.root()
    .entries()
    .map(field => {
      value = field.value.json().trim_prefix(`"`).trim_suffix(`"`)
      if field.name == "job" { "job {value}" } else { "{value}" }
    })
    .join(" ")
}

pub fn is_menu(line: Str) -> Bool { line.starts_with(`{"event":"menu"`) }

// Returns all the host's notices so far, apart from menus.
pub fn notices(host: HostProcess) -> List<Text> {
  var panel = Panel { host }
  panel.read()
}

pub data Panel { host: HostProcess, sees_menus: Bool = false, lines_read: Size = 0 }

// Returns the notices that have come since the last call.
fn Panel.read(edit self) -> List<Text> {
  output = @host.stdout()
  fresh = output.lines()[@lines_read..]
  @lines_read += fresh.size
  fresh.filter(line => @sees_menus or not is_menu(line)).map(in_words)
}

pub fn Panel.watch(edit self, time: Duration) -> List<Text> {
  wait(time)
  @read()
}

// Returns the notices that come within `then`.
pub fn Panel.send(edit self, lines: Str, then: Duration = 0.1s) -> List<Text> {
  @host.type_text("{lines}\n")
  @watch(then)
}

pub fn Panel.menu(self) -> Text {
  @host.stdout().lines().last_where(is_menu) else panic("no menu was published")
}

pub fn Panel.ready_airlines(self) -> Text {
  airlines = json.parse(@menu()).at("airlines").items().list()
  airlines
    .filter(entry => entry.at("status").text() == "ready")
    .map(entry => copy entry.at("code").text())
    .join(" ")
}

pub fn Panel.has_logged(self, text: Str) -> Bool { @host.stderr().contains(text) }
