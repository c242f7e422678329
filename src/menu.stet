// The menu that passengers choose from.
import ./config { Slot }
import ./kiosk { Kiosk }
import ./kiosk_terms { can_offer, is_used_up }
import ./services { Service }

// A passenger who chooses an airline that's `on_request` waits while its program is loaded.
pub type Status = ready | on_request | unavailable

pub data Entry { code: Text, name: Text, status: Status, services: List<Service> }

// Every airline is listed, in the config's order, so that buttons don't move under a finger.
pub fn entries(kiosk: Kiosk) -> List<Entry> {
  // No service is offered without its device.
  claim every listed in result {
    (kiosk.working.has(:tag_printer) or not listed.services.has(:bag_tags))
      and (kiosk.working.has(:pass_printer) or not listed.services.has(:boarding_pass))
      and (kiosk.working.has(:scanner) or not listed.services.has(:passport_check))
  }

  // Each airline is listed with all that it can offer, and is unavailable just when that's nothing.
  claim result.size == kiosk.programs.size
  claim every slot, listed in result {
    program = kiosk.programs[slot]
    listed.code == program.airline.code
      and listed.name == program.airline.name
      and (every service: Service {
        listed.services.has(service) == can_offer(kiosk, slot, service)
      })
      and (listed.status is :unavailable) == listed.services.is_empty()
      and (listed.status is :ready)
        == (program.stage is :running
          and not is_used_up(kiosk, slot)
          and not listed.services.is_empty())
  }

  List.filled_by(kiosk.programs.size, slot => entry(kiosk, slot))
}

fn entry(kiosk: Kiosk, slot: Slot) -> Entry {
  program = kiosk.programs[slot]
  offered = kiosk.offered(slot)
  status: Status = if offered.is_empty() {
    :unavailable
  } else if program.is_ready() {
    :ready
  } else {
    :on_request
  }

  Entry { code: program.airline.code, name: program.airline.name, status, services: offered }
}
