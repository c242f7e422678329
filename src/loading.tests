import ./config { Airline, Config }
import ./rig/bench { Bench }
import ./rig/samples { af, ba, lh, qf }

test "the busiest airlines that fit are loaded" {
  var bench = Bench([])
  expect bench.after(:ranked([lh, qf, af, ba])) == [:start(lh), :start(af)]
}

test "only as much is evicted as is needed, and its memory isn't used until it has exited" {
  var bench = Bench([ba, lh])
  expect bench.after(:ranked([af, lh, ba])) == [:stop(ba, :evicted)]
  expect bench.wait(10s) == []
  expect bench.after(:exited(ba)) == [:start(af)]
}

test "a large program may take the place of two" {
  var bench = Bench([ba, lh])
  expect bench.after(:ranked([qf, ba])) == [:stop(lh, :evicted), :stop(ba, :evicted)]
  expect bench.after(:exited(lh)) == []
  expect bench.after(:exited(ba)) == [:start(qf)]
}

test "a program that keeps failing lends its place to the next airline" {
  var bench = Bench([ba, lh, af])
  for rest in [1s, 5s] {
    expect bench.after(:exited(ba)) == []
    expect bench.wait(rest) == [:end_rest(ba), :start(ba)]
  }

  expect bench.after(:exited(ba)) == [:start(af)]
}

test "the last passenger's program stays for the next in the queue, until there's a gap" {
  var bench = Bench([qf])
  _ = bench.begin(qf)
  expect bench.after(:ranked([ba])) == [] and bench.after(:canceled) == []
  expect bench.after(:reported(qf, :wiped(1))) == [] and bench.wait(59s) == []
  expect bench.wait(1s) == [:stop(qf, :evicted)]
  expect bench.after(:exited(qf)) == [:start(ba)]
  expect bench.after(:touched) == []
}

// BA is idle, and LH has just been stopped.
fn beside_stopping(edit bench: Bench) {
  bench.frozen.add(lh)
  expect bench.wait(15s) == [:stop(lh, :frozen)] and bench.after(:device_up(:tag_printer)) == []
}

test "a choice waits 5 seconds for a stop, and then takes even the last passenger's room" {
  var bench = Bench(each([ba, lh], [lh, ba]))
  if each(false, true) {
    _ = bench.begin(ba)
    _ = bench.after(:canceled) + bench.after(:reported(ba, :wiped(1)))
  }

  beside_stopping(edit bench)
  expect bench.after(:chosen(af)) + bench.wait(4s) == []
  expect bench.wait(1s) == [:stop(ba, :evicted)]
  expect bench.after(:exited(ba)) == [:start(af)]
  expect bench.after(:reported(af, :ready)) is [:begin(_)]
}

test "a choice beside an outstayer doesn't take the room of a session that isn't wiped" {
  var bench = Bench([ba, lh])
  _ = bench.begin(ba)
  beside_stopping(edit bench)
  expect bench.wait(5s) + bench.after(:canceled) + bench.after(:chosen(af)) == []
  expect bench.after(:reported(ba, :wiped(1))) == [:stop(ba, :evicted)]
}

type Memory = u32 where 1 <= it <= 4

data Tenant { memory: Memory, never_dies: Bool }

type Tenants = List<Tenant> where 1 <= it.size <= 6

test "whichever programs won't die, a choice is loaded just if it fits beside them" (
  tenants: Tenants,
  needed: Memory,
) {
  sizes = tenants.map(tenant => tenant.memory) + [needed]
  memory_mb = max(tenants.sum(tenant => Int(tenant.memory)), 4)
  airlines = List.filled_by(sizes.size, slot => Airline {
    code: "A{slot}",
    name: "",
    memory_mb: sizes[slot],
    services: [:check_in],
  })

  var bench = Bench { kiosk: Kiosk(Config { memory_mb: u32(memory_mb), airlines }) }
  _ = bench.after(:ranked(List.filled_by(tenants.size, slot => Size(slot))))
  for slot in 0..tenants.size { _ = bench.after(:reported(slot, :ready)) }

  chosen = tenants.size
  var steps = bench.after(:chosen(chosen)), evicted = List<Slot>()
  for _ in 0..50 {
    for step in copy steps {
      if step is :stop(slot, _) and not evicted.has(slot) {
        evicted.push(slot)
        if not tenants[slot].never_dies { steps += bench.after(:exited(slot)) }
      }
    }

    steps += bench.after(:reported(chosen, :ready)) + bench.wait(1s)
  }

  lost = evicted.filter(slot => tenants[slot].never_dies).sum(slot => Int(sizes[slot]))
  expect steps.has(:start(chosen)) == (lost + needed <= memory_mb)
}
