// The ways to take a journey away with you.
import browser
import icons { Icon }
import ./studio
import ./svg_file

pub view Keepsakes() {
  <div class="keepsakes">
    <button class="primary" disabled={studio.message.words.is_empty()} on.click={save()}>
      <Icon name={icons.download}/>"Save the poster"
    </button>
    <p class="hint">
      "It saves as an SVG file, which plays the whole journey when it’s opened in a browser."
    </p>
  </div>
}

fn save() {
  title = studio.message.text()
  contents = svg_file.write(title, studio.picture, studio.trip.end())
  Files.download(File([contents], svg_file.name_for(title), type: "image/svg+xml"))
}
