import uploads
import widgets/dialog
import widgets/tabs
import widgets/toasts
import widgets/tooltips
import ./rules/work { Work }
import ./state/commands
import ./state/job
import ./state/opening
import ./state/showing
import ./views/accuracy { Accuracy, AccuracyFields, Remedy }
import ./views/card_rack { CardRack }
import ./views/easel { Easel }
import ./views/enlarger_fields { EnlargerFields, UsualHeight }
import ./views/help { Help }
import ./views/masthead { Masthead }
import ./views/meter { Meter }
import ./views/printout { Printout }
import ./views/test_strip { TestStrip }
import ./views/toolbar { Toolbar }
import ./views/transport { Transport }
import ./views/timer_sheet { TimerFields, TimerSheet }
import ./views/typed_fields

// The printer's own paint is never replaced unless she has said so.
claim before job.replace_work(_) {
  Work.has_own_paint returned false or dialog.confirm returned true
}

// Only a stroke or a card's height can make a new change to the work in any other way.
claim never uses job.change except [job.replace_work, job.end_stroke, job.change_heights]

// The page itself never prints while a field holds an entry that the plan doesn't follow.
claim before Window.print() { typed_fields.untaken.is_empty() }

view Page() {
  <div class="dark" on.keydown={commands.hear(event)}>
    <Darkroom/>
    <Printout/>
  </div>
}

view Darkroom() {
  <uploads.DropZone class="darkroom" on.files={opening.open_files(value)}>
    <Masthead/>
    <main class="bench">
      <section class="workspace" aria-label="The print">
        <Toolbar/>
        <tabs.Panel id="looks"><Easel/></tabs.Panel>
        if showing.look is :rehearsal {
          <Transport/>
        } else {
          <TestStrip/>
          <Meter/>
        }
      </section>
      <aside class="panel" aria-label="The plan">
        <h2>"Timer sheet"</h2>
        <TimerFields/>
        <AccuracyFields/>
        <TimerSheet/>
        <UsualHeight/>
        <Accuracy><Remedy/></Accuracy>
      </aside>
      <section class="stack" aria-label="Cards to cut">
        <hgroup>
          <h2>"Cards to cut"</h2>
          <p>
            "Dark is card, and light is where the lamp gets through. Each card covers more than the last."
          </p>
        </hgroup>
        <CardRack/>
      </section>
      <aside class="panel" aria-label="Enlarger">
        <h2>"Enlarger"</h2>
        <EnlargerFields/>
      </aside>
    </main>
    if commands.shows_help { <Help/> }
    <dialog.ConfirmDialog/>
    <tooltips.Tooltips/>
    <toasts.ToastList/>
  </uploads.DropZone>
}
