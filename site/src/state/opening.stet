// Starting on another picture.
import widgets/toasts
import ../rules/work { Work }
import ./decoding
import ./job
import ./showing

// Only the first of several files is opened.
pub action open_files(files: List<File>) {
  restart if running

  file = files.first() else return
  work = await decoding.work_from(file) catch _ {
    toasts.show(
      "{Files.name(file)} couldn't be read as a picture. Try a JPEG or a PNG.",
      kind: :error,
    )
    return
  }

  start_on(work)
}

pub fn open_sample() {
  open_files.stop()
  start_on(Work.sample())
}

fn start_on(work: Work) {
  showing.show(:map)
  if work == job.work { return }
  job.replace_work(work)
  toasts.show("Opened “{work.source.title()}”. Undo brings back what you had.")
}
