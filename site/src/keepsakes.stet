// The ways to take a journey away with you.
import browser
import icons { Icon }
import widgets/toasts
import ./studio
import ./svg_file

pub view Keepsakes() {
  <div class="keepsakes">
    <button class="primary" disabled={studio.message.rows.is_empty()} on.click={save()}>
      <Icon name={icons.download}/>"Save the poster"
    </button>
    <button disabled={studio.message.rows.is_empty()} on.click={copy_link()}>
      <Icon name={icons.link}/>"Copy a link"
    </button>
    <p class="hint">
      "It saves as an SVG file, which plays the whole journey when it’s opened in a browser."
    </p>
  </div>
  <toasts.ToastList/>
}

action copy_link() {
  skip if running

  studio.update_address()
  if await Clipboard.write(window.location.href) {
    toasts.show("The link is copied.", kind: :success)
  } else {
    toasts.show(
      "This browser wouldn’t copy it, but the link is in your address bar.",
      kind: :warning,
    )
  }
}

fn save() {
  title = studio.message.text()
  contents = svg_file.write(title, studio.picture, studio.paper, studio.end)
  Files.download(File([contents], svg_file.name_for(title), type: "image/svg+xml"))
}
