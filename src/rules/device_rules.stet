// Which devices work, and who may use them.
import ../kiosk { Event, Kiosk, Reply }
import ../services { Device }

pub spec fn hold_for_event(
  was: Kiosk,
  kiosk: Kiosk,
  event: Event,
  reply: Reply?,
  output_waiting: Size,
) -> Bool {
  devices_follow_reports(was, kiosk, event)
    and lends_only_to_session(kiosk, event, reply)
    and serves_session(was, kiosk, event, reply, output_waiting)
}

// No step changes a device.
pub spec fn hold_for_step(was: Kiosk, kiosk: Kiosk) -> Bool {
  identical(kiosk.working, was.working)
}

// A device is working if its last report said so.
spec fn devices_follow_reports(was: Kiosk, kiosk: Kiosk, event: Event) -> Bool {
  every device: Device {
    kiosk.working.has(device)
      == (event == :device_up(device)
        or (was.working.has(device) and event != :device_down(device)))
  }
}

// Only the passenger's program gets scans and can print, and only on a printer that works. It gets
// none during a warning, when they may be a stranger's.
spec fn lends_only_to_session(kiosk: Kiosk, event: Event, reply: Reply?) -> Bool {
  match reply {
    some(:pass_scan(live, document)) =>
      kiosk.session == live and live.phase is :active and event == :scanned(document)
    some(:print(live, printer, document, _)) => kiosk.session == live
      and live.phase is not :ended(_)
      and kiosk.working.has(printer)
      and event == :reported(live.slot, :print(live.id, printer, document))
    else => true
  }
}

// That program does get every other scan and its turn at a printer, unless 4 MiB of output is
// waiting or a watched job would be the 21st that's open, and hears when a device changes.
spec fn serves_session(
  was: Kiosk,
  kiosk: Kiosk,
  event: Event,
  reply: Reply?,
  output_waiting: Size,
) -> Bool {
  if was.session is some(held) and held.phase is not :ended(_) {
    match event {
      :scanned(document) => held.phase is not :active or reply == :pass_scan(held, document)
      :reported(slot, :print(id, printer, document)) => {
        is_watched = kiosk.watched_printers.has(printer)
        if slot == held.slot
            and id == held.id
            and kiosk.working.has(printer)
            and output_waiting < 4 * 1024 * 1024
            and not (is_watched and was.paper.open.size >= 20) {
          job: Int? = if is_watched { kiosk.paper.jobs_accepted } else { none }
          reply == :print(held, printer, document, job)
        } else {
          reply == :refuse_print(slot, id, printer)
        }
      }
      :device_up(device) => was.working.has(device) or reply == :update_services(held)
      :device_down(device) => not was.working.has(device) or reply == :update_services(held)
      else => true
    }
  }
}
