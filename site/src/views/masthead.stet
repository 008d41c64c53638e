// The page's title, and the buttons that act on the whole job.
import icons { Icon }
import uploads
import ../state/commands
import ../state/opening
import ./print_button { PrintButton }

pub view Masthead() {
  <header class="masthead">
    <Icon name={icons.aperture}/>
    <hgroup>
      <h1>"Darkroom Exposure Map"</h1>
      <p>"Paint lighter and darker. Get the times to set and the cards to cut."</p>
    </hgroup>
    <div class="row">
      <button class="ghost" on.click={commands.run(:help)}>"Help"</button>
      <button class="ghost" on.click={opening.open_sample()}>"Sample"</button>
      <uploads.FileButton
        accept="image/*"
        multiple={false}
        data-tip="Or drop one anywhere on the page"
        on.files={opening.open_files(value)}
      >
        <Icon name={icons.image_plus}/>
        <span>"Open" <span class="wide-only">" a picture"</span></span>
      </uploads.FileButton>
      <PrintButton/>
    </div>
  </header>
}
