// The terms for the Kiosk's claims about paper. Like those in kiosk_terms.stet, they call none of
// the code that they judge.
import ./config { Timing }
import ./kiosk { Event, Reply, Step }
import ./paper { Job, JobId, Paper, Word }
import ./program { Uptime }

pub spec fn is_open(paper: Paper, id: JobId) -> Bool {
  any job in paper.open { job.id == id }
}

// A report counts if its job is open, unless it's a second `printed`.
pub spec fn counts(paper: Paper, id: JobId, word: Word) -> Bool {
  any job in paper.open { job.id == id and not (word is :printed and job.is_printed) }
}

pub spec fn starts_collection(paper: Paper, event: Event) -> Bool {
  match paper.collection {
    :closed => false
    :allowed(none) => event is :written(:ended)
    :allowed(some(_)) =>
      event is :sensed(id, word) and word is :printed | :taken and counts(paper, id, word)
  }
}

pub spec fn has_missed_collection(paper: Paper, timing: Timing, now: Uptime) -> Bool {
  paper.collection is :allowed(some(since)) and now - since >= timing.collect
}

pub spec fn has_missed_retract(job: Job, timing: Timing, now: Uptime) -> Bool {
  job.stage is :retracting(some(at)) and now - at >= timing.retract
}

// A job is opened when it's accepted, with the next number. After that only a report on it, its
// retract or the writing of that changes it.
pub spec fn jobs_follow_event(
  was: Paper,
  paper: Paper,
  event: Event,
  reply: Reply?,
  now: Uptime,
) -> Bool {
  if reply is some(:print(live, printer, _, some(id))) {
    return id == was.jobs_accepted + 1
      and paper.jobs_accepted == id
      and paper.open
        == was.open
          + [Job { id, session: live.id, printer, is_printed: false, stage: :collectable }]
  }

  paper.jobs_accepted == was.jobs_accepted and match (event, reply) {
    (_, some(:end(_, :finished, jobs))) => jobs == [] and paper.open == was.open
    (_, some(:end(_, _, jobs) | :retract(jobs))) => has_retracted(was, paper, jobs)
    (:sensed(id, :printed), _) => paper.open.size == was.open.size and every at, job in was.open {
      paper.open[at] == Job { ..job, is_printed: job.is_printed or job.id == id }
    }
    (:sensed(id, _), _) => paper.open == was.open.filter(job => job.id != id)
    (:written(:retract(id)), _) => paper.open.size == was.open.size and every at, job in was.open {
      is_dated = job.id == id and job.stage is :retracting(none)
      paper.open[at] == if is_dated { Job { ..job, stage: :retracting(now) } } else { job }
    }
    else => paper.open == was.open
  }
}

pub spec fn paper_follows_step(was: Paper, paper: Paper, step: Step?) -> Bool {
  paper.jobs_accepted == was.jobs_accepted and match step {
    some(:end(_, _, jobs) | :retract(jobs)) => has_retracted(was, paper, jobs)
    some(:call_staff(stuck)) => paper.collection == was.collection
      and paper.open.size == was.open.size
      and every at, job in was.open {
        paper.open[at] == if job.id == stuck.id { Job { ..job, stage: :stuck } } else { job }
      }
    else => paper == was
  }
}

// These are all the open jobs that have had no retract, in order, and none will have another.
spec fn has_retracted(was: Paper, paper: Paper, jobs: [Job]) -> Bool {
  jobs == was.open.filter(job => job.stage is :collectable)
    and paper.collection is :closed
    and paper.open.size == was.open.size
    and every at, job in was.open {
      paper.open[at]
        == if job.stage is :collectable { Job { ..job, stage: :retracting(none) } } else { job }
    }
}
