// What goes to the darkroom on paper. It's always drawn, so the browser's own Print gets it too.
import ../rules/preview { Light }
import ../rules/time_text { tenths_text }
import ../state/job
import ../state/setup
import ./accuracy { Accuracy }
import ./cutting_sheets { CuttingSheets }
import ./marks { Hatching, Marks }
import ./print_canvas { PrintCanvas }
import ./timer_sheet { TimerSheet }
import ./typed_fields

pub view Printout() {
  <div class="printout light">
    <section class="front">
      for field in typed_fields.untaken { <p class="caution">{typed_fields.warning_for(field)}</p> }
      <h2>{job.source.title()}</h2>
      <p class="setup">
        "Base time {tenths_text(setup.timer.base)} s · {setup.enlarger.print_length} mm print · "
        "{setup.enlarger.lens.millimeters} mm lens at {setup.enlarger.aperture.label}"
      </p>
      <TimerSheet/>
      if not job.is_all_usual {
        <p>"Each card's row gives its height, as a share of the way up to the lens."</p>
      } else if not job.cards.is_empty() {
        <p>{setup.enlarger.describe_height()}</p>
      }
      <div class="foot">
        <WorkPrint/>
        <div>
          <Accuracy/>
          for label in ["Paper", "Grade", "Developer"] { <p class="blank">{label}</p> }
        </div>
      </div>
    </section>
    for card in job.cards { <CuttingSheets card={card}/> }
  </div>
}

view WorkPrint() {
  <div class="work-print" style.--shape={job.grid.shape()}>
    <PrintCanvas light={Light.even(job.grid)} aria-label="A map of the changes"/>
    <svg viewBox="0 0 {job.grid.columns} {job.grid.rows}" aria-hidden="true">
      <Hatching id="paper-hatching"/>
      <Marks/>
    </svg>
  </div>
}
