// The list of shifts, and leaving one game for another.
import widgets/dialog
import ./figures
import ./records
import ./rules/shift { Shift }
import ./sandbox

var is_open = false

pub fn open() {
  @is_open = true
  sandbox.set_under_dialog(true)
}

fn close() {
  @is_open = false
  sandbox.set_under_dialog(false)
}

// With no shift, it goes to free play.
pub action go_to(job: Shift?) {
  skip if running

  if job is none and sandbox.shift is none { return close() }
  if sandbox.game.has_work_to_lose() {
    is_sure = await dialog.confirm(
      "Leave {sandbox.shift?.terms.title else "free play"}?",
      detail: "The work that’s been done on it will be lost.",
      accept: "Leave",
    )
    if not is_sure { return }
  }

  sandbox.switch_to(job)
  close()
}

pub view ShiftList() {
  if @is_open {
    <dialog.Dialog class="slip docket" aria-label="Shifts" on.close={close()}>
      <header>
        <h2>"Night shifts"</h2>
        <button class="ghost" on.click={close()}>"Close"</button>
      </header>
      <ul class="shifts">
        <Choice job={none} title="Free play" about="No clock, and no end of supplies"/>
        for job in Shift.all {
          <Choice
            job={job}
            title={job.terms.title}
            about="{job.terms.summary} in {figures.clock(job.deadline())}"
          />
        }
      </ul>
    </dialog.Dialog>
  }
}

view Choice(job: Shift?, title: Str, about: Str) {
  is_current = job == sandbox.shift

  <li>
    <button class="plain" aria-current={is_current} autofocus={is_current} on.click={go_to(job)}>
      <b>{title}</b>
    </button>
    if job is some(timed) { <BestTime job={timed}/> }
    <small>{about}</small>
  </li>
}

pub view BestTime(job: Shift) {
  <p class="best">
    if records.best.of(job) is some(ticks) {
      "Best " <b>{figures.time_taken(ticks)}</b>
    } else {
      "No best time"
    }
  </p>
}
