// The passes and tags on the watched printers, from when each is accepted until it has left the
// slot.
import ./config { Timing }
import ./program { Uptime }
import ./services { Printer }
import ./session { SessionId }

const max_open_jobs = 20

pub type JobId = Int

// What the panel can say about a job. Any word but `printed` closes it.
pub type Word = printed | taken | failed | retracted

pub data Job {
  id: JobId,
  session: SessionId,
  printer: Printer,
  is_printed: Bool = false,
  stage: Stage = :collectable,
}

// A retract's time only runs from when it's written to the panel.
pub type Stage = collectable | retracting(written_at: Uptime?) | stuck

// A passenger who has finished may collect their paper. The time only runs once `ended` is written.
pub type Collection = closed | allowed(since: Uptime?)

pub type Paper {
  pub readonly open: List<Job> = [],
  pub readonly jobs_accepted: Size = 0,
  pub readonly collection: Collection = :closed,
}
  // The open jobs are in order of number, and no number is given twice.
  claim every at, job in @open {
    job.id <= @jobs_accepted and every earlier in 0..at { @open[earlier].id < job.id }
  }
  // While a passenger may collect, there's paper to take.
  claim if @collection is :allowed(_) { @open.size > 0 }

pub fn Paper.new() -> Paper { Paper {} }

// Returns none if too many jobs are open.
pub fn Paper.accept(edit self, session_id: SessionId, printer: Printer) -> JobId? {
  if @open.size >= max_open_jobs { return none }
  @jobs_accepted += 1
  @open.push(Job { id: @jobs_accepted, session: session_id, printer })
  @jobs_accepted
}

// Returns whether the report counts.
pub fn Paper.note_report(edit self, id: JobId, word: Word, now: Uptime) -> Bool {
  at = @open.find_where(job => job.id == id) else return false
  if word is :printed {
    if @open[at].is_printed { return false }
    @open[at].is_printed = true
  } else {
    @open.retain(job => job.id != id)
  }

  if @open.is_empty() {
    @collection = :closed
  } else if @collection is :allowed(some(_)) and word is :printed | :taken {
    @collection = :allowed(now)
  }

  true
}

pub fn Paper.allow_collection(edit self) {
  if not @open.is_empty() { @collection = :allowed(none) }
}

pub fn Paper.start_collection(edit self, now: Uptime) {
  if @collection is :allowed(none) { @collection = :allowed(now) }
}

pub fn Paper.is_left_behind(self, timing: Timing, now: Uptime) -> Bool {
  @collection is :allowed(some(since)) and now - since >= timing.collect
}

// Returns the open jobs that have had no retract.
pub fn Paper.collectable(self) -> List<Job> { @open.filter(job => job.stage is :collectable) }

// Returns the jobs that the panel has to be told to retract.
pub fn Paper.retract(edit self) -> List<Job> {
  jobs = @collectable()
  @collection = :closed
  for edit job in @open {
    if job.stage is :collectable { job.stage = :retracting(none) }
  }

  jobs
}

pub fn Paper.note_retract_written(edit self, id: JobId, now: Uptime) {
  for edit job in @open {
    if job.id == id and job.stage is :retracting(none) { job.stage = :retracting(now) }
  }
}

pub fn Job.is_overdue(self, timing: Timing, now: Uptime) -> Bool {
  @stage is :retracting(some(at)) and now - at >= timing.retract
}

pub fn Paper.note_stuck(edit self, id: JobId) {
  for edit job in @open {
    if job.id == id { job.stage = :stuck }
  }
}

pub fn Paper.is_stuck(self) -> Bool { @open.any(job => job.stage is :stuck) }
