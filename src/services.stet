// The kiosk's devices, and the services that depend on them.
import json { Json }

pub type Device = scanner | pass_printer | tag_printer
pub type Printer = Device where it is :pass_printer | :tag_printer, "must be a printer"

pub table Service | needs: Device? {
  check_in        | none
  passport_check  | :scanner
  boarding_pass   | :pass_printer
  bag_tags        | :tag_printer
}

pub Device is Json
pub Service is Json

// Returns the services that an airline can offer with the devices that are working.
pub fn offered(supported: [Service], working: Set<Device>) -> List<Service> {
  claim result.has(:check_in) == supported.has(:check_in)
  claim result.has(:passport_check) == (supported.has(:passport_check) and working.has(:scanner))
  claim result.has(:boarding_pass) == (supported.has(:boarding_pass) and working.has(:pass_printer))
  claim result.has(:bag_tags) == (supported.has(:bag_tags) and working.has(:tag_printer))

  supported.filter(service => if service.needs is some(device) {
    working.has(device)
  } else {
    true
  })
}

expect offered(Service.all, Set()) == [:check_in]
expect offered(Service.all, Set.of(Device.all)) == Service.all
expect offered([:bag_tags, :boarding_pass], Set.of([Device.pass_printer])) == [:boarding_pass]
