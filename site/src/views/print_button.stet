// Prints the timer sheet and the cards, unless they'd be for a setting that its field doesn't show.
import icons { Icon }
import ./typed_fields

action print() {
  skip if running

  await typed_fields.enter_all()
  if typed_fields.untaken.first() is some(refused) {
    typed_fields.bring_into_view(refused)
  } else {
    Window.print()
  }
}

pub view PrintButton() {
  <button class="primary" on.click={print()}>
    <Icon name={icons.printer}/>
    <span>"Print" <span class="wide-only">" sheet and cards"</span></span>
  </button>
}
