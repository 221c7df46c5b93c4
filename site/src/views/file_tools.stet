// Saves the design as a file, and opens one.
import browser
import icons { Icon }
import uploads
import ../rules/design_file
import ../state/refusals
import ../state/studio
import ../state/sway

pub view FileTools() {
  <button class="small" on.click={save()}><Icon name={icons.download}/>"Save design"</button>
  <uploads.FileButton
    class="small"
    accept=".json,application/json"
    multiple={false}
    on.files={for file in value { open(file) }}
  >
    <Icon name={icons.folder_open}/>"Open design"
  </uploads.FileButton>
}

fn save() {
  text = design_file.write(studio.piece.design)
  Files.download(File([text], design_file.name, type: "application/json"))
}

action open(file: File) {
  queue if running

  text = await Files.read_text(file) else return refuse("It couldn’t be read as text.")
  studio.start_from(design_file.open(text) catch refused { return refuse(refused.reason()) })
  sway.stand_up()
}

fn refuse(reason: Str) { refusals.refuse("That file wasn’t opened. {reason}") }
