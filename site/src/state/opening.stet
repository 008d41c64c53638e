// Starting again, on another picture or on the same one.
import widgets/dialog
import widgets/toasts
import ../rules/work { Work }
import ./decoding
import ./job
import ./showing

type Start = unpainted | other(Work)

// Only the first of several files is opened.
pub action open_files(files: List<File>) {
  restart if running

  file = files.first() else return
  work = await decoding.work_from(file) catch _ {
    toasts.show(
      "{Files.name(file)} couldn't be read as a picture. Try a JPEG or a PNG.",
      kind: :error,
    )
    return
  }

  start_again(:other(work))
}

pub fn open_sample() {
  open_files.stop()
  start_again(:other(Work.sample()))
}

pub fn clear() { start_again(:unpainted) }

// A picture can be dropped while the question is up, and the question is then about that picture.
action start_again(start: Start) {
  restart if running

  if job.work.has_own_paint() and not await is_confirmed(start) { return }
  match start {
    :unpainted => job.clear()
    :other(work) => start_on(work)
  }
}

fn is_confirmed(start: Start) -> Bool {
  outcome = match start {
    :unpainted => "All of its paint will be cleared."
    :other(work) => "“{work.source.title()}” will be opened in its place."
  }

  await dialog.confirm(
    "Replace your painting?",
    detail: "{outcome} Undo can bring your painting back, but not after a reload.",
    accept: "Replace",
    decline: "Keep",
    is_destructive: true,
  )
}

fn start_on(work: Work) {
  showing.show(:map)
  if work == job.work { return }
  job.replace_work(work)
  toasts.show("Opened “{work.source.title()}”. Undo brings back what you had.")
}
