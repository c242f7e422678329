// How a session begins, is warned, ends and is forgotten.
import ../kiosk { Event, Kiosk, Reply, Step }
import ../kiosk_terms { has_missed_ping, is_touch }
import ../program { Uptime }
import ../session { Session }

pub spec fn hold_for_event(
  was: Kiosk,
  kiosk: Kiosk,
  event: Event,
  reply: Reply?,
  now: Uptime,
) -> Bool {
  session_follows_event(was, kiosk, event, reply, now)
    and resumes_on_continue(was, event, reply)
    and ends_on_event(was, kiosk, event, reply)
    and sees_only_passengers(was, kiosk, event, now)
    and kiosk.sessions_begun == was.sessions_begun  // No number is taken back, to be given again.
}

pub spec fn hold_for_step(was: Kiosk, kiosk: Kiosk, step: Step?, now: Uptime) -> Bool {
  session_follows_step(was, kiosk, step, now)
    and spares_passengers_program(was, step)
    and begins_afresh(was, kiosk, step, now)
    and warns_and_ends_on_time(was, step, now)
}

// A session is forgotten when its process is dead, or its program confirms the wipe that it was
// asked for, and at no other time. A single-use program is never asked for one.
spec fn session_follows_event(
  was: Kiosk,
  kiosk: Kiosk,
  event: Event,
  reply: Reply?,
  now: Uptime,
) -> Bool {
  held = was.session else return kiosk.session is none
  if event == :exited(held.slot)
      or (held.phase is :ended(_)
        and not was.programs[held.slot].airline.single_use
        and event == :reported(held.slot, :wiped(held.id))) {
    kiosk.session is none
  } else if held.phase is :warned(_) and event is :continued {
    kiosk.session == Session { ..held, phase: :active }
  } else if held.phase is :warned(none) and event is :written(:warning) {
    kiosk.session == Session { ..held, phase: :warned(now) }
  } else {
    kiosk.session == held
      or (reply is some(:end(_, _, _)) and kiosk.session == Session { ..held, phase: :ended(now) })
  }
}

// A session begins only when the last is forgotten, and no step forgets or reopens one.
spec fn session_follows_step(was: Kiosk, kiosk: Kiosk, step: Step?, now: Uptime) -> Bool {
  match step {
    some(:begin(fresh)) => was.session is none
      and kiosk.session == fresh
      and was.choice?.slot == fresh.slot
      and fresh.phase is :active
    some(:warn(live)) => was.session == live
      and live.phase is :active
      and kiosk.session == Session { ..live, phase: :warned(none) }
    some(:end(live, _, _)) => was.session == live
      and kiosk.session == Session { ..live, phase: :ended(now) }
    else => kiosk.session == was.session
  }
}

// A passenger's program is only stopped after the session's end, and then for a fault of its own or
// for being single use.
spec fn spares_passengers_program(was: Kiosk, step: Step?) -> Bool {
  if step is some(:stop(slot, reason)) and was.session is some(held) and held.slot == slot {
    held.phase is :ended(_) and reason is :frozen | :never_wiped | :used_up | :used_up_and_frozen
  }
}

// A session's number is above all the earlier ones, so a late `wiped` can't be taken for its own.
// Its idle time runs from its beginning, and no other step puts off a warning.
spec fn begins_afresh(was: Kiosk, kiosk: Kiosk, step: Step?, now: Uptime) -> Bool {
  if step is some(:begin(fresh)) {
    fresh.id == was.sessions_begun + 1
      and kiosk.sessions_begun == fresh.id
      and kiosk.passenger_seen_at == now
  } else {
    kiosk.sessions_begun == was.sessions_begun and kiosk.passenger_seen_at == was.passenger_seen_at
  }
}

// Only a passenger puts off the warning. A hold-up doesn't, since a program can cause one.
spec fn sees_only_passengers(was: Kiosk, kiosk: Kiosk, event: Event, now: Uptime) -> Bool {
  kiosk.passenger_seen_at
    == if is_touch(was, event) and was.session?.phase is not some(:warned(_)) {
      now
    } else if event is :chosen(_) | :canceled | :continued | :scanned(_) {
      now
    } else if event is :held_up(time) and kiosk.session is some(held) and held.phase is :active {
      was.passenger_seen_at - time
    } else {
      was.passenger_seen_at
    }
}

// A warned session resumes just when its passenger confirms that it's theirs.
spec fn resumes_on_continue(was: Kiosk, event: Event, reply: Reply?) -> Bool {
  if event is :continued and was.session is some(held) and held.phase is :warned(_) {
    reply == :resume(held)
  } else {
    reply is not some(:resume(_))
  }
}

// An event ends a live session just when its passenger cancels, or its own program finishes or
// dies. The reason says which it was, and the session is live no more.
spec fn ends_on_event(was: Kiosk, kiosk: Kiosk, event: Event, reply: Reply?) -> Bool {
  is_due = was.session is some(held)
    and held.phase is not :ended(_)
    and (event is :canceled
      or event == :reported(held.slot, :done(held.id))
      or event == :exited(held.slot))
  some(:end(live, reason, _)) = reply else return not is_due
  is_due and was.session == live and kiosk.session != live and match reason {
    :canceled => event is :canceled
    :finished => event == :reported(live.slot, :done(live.id))
    :program_failed => event == :exited(live.slot)
    :abandoned => false
  }
}

// A step ends a live session as failed just when its program is frozen. Otherwise a quiet one is
// warned, and it's ended as abandoned just when the warning has gone unanswered for its full time
// since it was written.
spec fn warns_and_ends_on_time(was: Kiosk, step: Step?, now: Uptime) -> Bool {
  leaves_alone = step is not some(:warn(_) | :end(_, _, _))
  held = was.session else return leaves_alone
  if held.phase is :ended(_) {
    leaves_alone
  } else if has_missed_ping(was.programs[held.slot], was.timing, now) {
    step is some(:end(_, :program_failed, _))
  } else if held.phase is :active and now - was.passenger_seen_at >= was.timing.idle {
    step is some(:warn(_))
  } else if held.phase is :warned(some(at)) and now - at >= was.timing.warning {
    step is some(:end(_, :abandoned, _))
  } else {
    leaves_alone
  }
}
