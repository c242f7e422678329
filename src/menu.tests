import ./rig/bench { Bench }
import ./rig/samples { af, ba, lh }

test "bag tags come and go with their printer" {
  var bench = Bench([ba, af])
  without_tags = entries(bench.kiosk)
  expect without_tags[ba].services == [:check_in] and without_tags[af].status == :unavailable
  _ = bench.after(:device_up(:tag_printer))
  expect entries(bench.kiosk).map(entry => entry.services.has(:bag_tags))
    == [true, false, true, true]
  _ = bench.after(:device_down(:tag_printer))
  expect entries(bench.kiosk) == without_tags
}

test "the menu says which airlines are loaded, and which have failed" {
  var bench = Bench([ba, lh])
  _ = bench.after(:device_up(:tag_printer))
  _ = bench.after(:exited(lh))
  expect entries(bench.kiosk).map(entry => entry.status)
    == [:ready, :unavailable, :on_request, :on_request]
}
