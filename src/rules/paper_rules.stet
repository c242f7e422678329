// What becomes of a job on a watched printer, from when it's accepted until it closes.
import ../kiosk { Event, Kiosk, Reply, Step }
import ../kiosk_terms { has_missed_collection, has_missed_retract, is_open }
import ../paper { Job, JobId, Paper, Word }
import ../program { Uptime }

pub spec fn hold_for_event(
  was: Kiosk,
  kiosk: Kiosk,
  event: Event,
  reply: Reply?,
  now: Uptime,
) -> Bool {
  closes_only_on_report(was.paper, kiosk.paper, event)
    and jobs_follow_event(was.paper, kiosk.paper, event, reply, now)
    and passes_on_reports(was, kiosk, event, reply)
    and collection_follows_event(was.paper, kiosk.paper, event, reply, now)
}

pub spec fn hold_for_step(was: Kiosk, kiosk: Kiosk, step: Step?, now: Uptime) -> Bool {
  paper_follows_step(was.paper, kiosk.paper, step)
    and waits_full_time(was, kiosk, step, now)
    and begins_with_no_open_job(was.paper, step)
}

spec fn begins_with_no_open_job(was: Paper, step: Step?) -> Bool {
  if step is some(:begin(_)) { was.open.is_empty() }
}

// Nothing closes a job but the panel's report that it's taken, failed or retracted.
spec fn closes_only_on_report(was: Paper, paper: Paper, event: Event) -> Bool {
  every job in was.open {
    is_open(paper, job.id)
      == not (event is :sensed(id, :taken | :failed | :retracted) and id == job.id)
  }
}

// Each report that counts is passed on during the session that printed the job, and in no other.
spec fn passes_on_reports(was: Kiosk, kiosk: Kiosk, event: Event, reply: Reply?) -> Bool {
  is_due = event is :sensed(id, word)
    and counts(was.paper, id, word)
    and was.session is some(held)
    and held.phase is not :ended(_)
  some(:pass_report(live, id, word)) = reply else return not is_due
  is_due
    and kiosk.session == live
    and event == :sensed(id, word)
    and any job in was.paper.open { job.id == id and job.session == live.id }
}

// A report counts if its job is open, unless it's a second `printed`.
spec fn counts(paper: Paper, id: JobId, word: Word) -> Bool {
  any job in paper.open { job.id == id and not (word is :printed and job.is_printed) }
}

// A passenger who finishes may collect until a step or a shutdown says otherwise. The time runs
// from the writing of `ended`, and then from each `printed` or `taken` that counts.
spec fn collection_follows_event(
  was: Paper,
  paper: Paper,
  event: Event,
  reply: Reply?,
  now: Uptime,
) -> Bool {
  (reply is some(:retract(_))) == (event is :shutting_down)
    and paper.collection
      == if event is :shutting_down or paper.open.is_empty() {
        :closed
      } else if reply is some(:end(_, :finished, _)) {
        :allowed(none)
      } else if starts_collection(was, event) {
        :allowed(now)
      } else {
        was.collection
      }
}

spec fn starts_collection(paper: Paper, event: Event) -> Bool {
  match paper.collection {
    :closed => false
    :allowed(none) => event is :written(:ended)
    :allowed(some(_)) =>
      event is :sensed(id, word) and word is :printed | :taken and counts(paper, id, word)
  }
}

// Paper that may be collected is left alone for its full time, and so is a retract.
spec fn waits_full_time(was: Kiosk, kiosk: Kiosk, step: Step?, now: Uptime) -> Bool {
  ends_collection = step is some(:retract(_)) or kiosk.paper.collection != was.paper.collection
  (not ends_collection or has_missed_collection(was.paper, kiosk.timing, now))
    and if step is some(:call_staff(job)) {
      was.paper.open.has(job) and has_missed_retract(job, kiosk.timing, now)
    }
}

// A job is opened when it's accepted, with the next number. After that only a report on it, its
// retract or the writing of that changes it.
spec fn jobs_follow_event(
  was: Paper,
  paper: Paper,
  event: Event,
  reply: Reply?,
  now: Uptime,
) -> Bool {
  if reply is some(:print(live, printer, _, some(id))) {
    return id == was.jobs_accepted + 1
      and paper.jobs_accepted == id
      and paper.open
        == was.open
          + [Job { id, session: live.id, printer, is_printed: false, stage: :collectable }]
  }

  paper.jobs_accepted == was.jobs_accepted and match (event, reply) {
    (_, some(:end(_, :finished, jobs))) => jobs == [] and paper.open == was.open
    (_, some(:end(_, _, jobs) | :retract(jobs))) => has_retracted(was, paper, jobs)
    (:sensed(id, :printed), _) => paper.open.size == was.open.size and every at, job in was.open {
      paper.open[at] == Job { ..job, is_printed: job.is_printed or job.id == id }
    }
    (:sensed(id, _), _) => paper.open == was.open.filter(job => job.id != id)
    (:written(:retract(id)), _) => paper.open.size == was.open.size and every at, job in was.open {
      is_dated = job.id == id and job.stage is :retracting(none)
      paper.open[at] == if is_dated { Job { ..job, stage: :retracting(now) } } else { job }
    }
    else => paper.open == was.open
  }
}

spec fn paper_follows_step(was: Paper, paper: Paper, step: Step?) -> Bool {
  paper.jobs_accepted == was.jobs_accepted and match step {
    some(:end(_, _, jobs) | :retract(jobs)) => has_retracted(was, paper, jobs)
    some(:call_staff(stuck)) => paper.collection == was.collection
      and paper.open.size == was.open.size
      and every at, job in was.open {
        paper.open[at] == if job.id == stuck.id { Job { ..job, stage: :stuck } } else { job }
      }
    else => paper == was
  }
}

// These are all the open jobs that have had no retract, in order, and none will have another.
spec fn has_retracted(was: Paper, paper: Paper, jobs: [Job]) -> Bool {
  jobs == was.open.filter(job => job.stage is :collectable)
    and paper.collection is :closed
    and paper.open.size == was.open.size
    and every at, job in was.open {
      paper.open[at]
        == if job.stage is :collectable { Job { ..job, stage: :retracting(none) } } else { job }
    }
}
