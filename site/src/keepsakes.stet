// The ways to take a journey away with you.
import browser
import icons { Icon }
import widgets/toasts
import ./png_file
import ./studio
import ./svg_file

pub view Keepsakes() {
  <div class="keepsakes">
    <button class="primary" disabled={studio.message.rows.is_empty()} on.click={save_poster()}>
      <Icon name={icons.download}/>"Save the poster"
    </button>
    <button disabled={studio.message.rows.is_empty()} on.click={save_picture()}>
      <Icon name={icons.camera}/>"Save a picture"
    </button>
    <button class="share" disabled={studio.message.rows.is_empty()} on.click={copy_link()}>
      <Icon name={icons.link}/>"Copy a link"
    </button>
    <p class="hint">
      "The poster is an SVG file, which plays the whole journey when it’s opened in a browser. "
      "The picture is a PNG of it finished, to send or print."
    </p>
  </div>
  <toasts.ToastList/>
}

action copy_link() {
  skip if running

  studio.update_address()
  if await Clipboard.write(window.location.href) {
    toasts.show("The link is copied.", kind: :success)
  } else {
    toasts.show(
      "This browser wouldn’t copy it, but the link is in your address bar.",
      kind: :warning,
    )
  }
}

fn save_poster() {
  title = studio.message.text()
  contents = svg_file.write(title, studio.picture, studio.chosen.paper, studio.end)
  Files.download(File([contents], name_for(title) + ".svg", type: "image/svg+xml"))
}

action save_picture() {
  overlap if running

  // The words may change while the browser is working.
  name = name_for(studio.message.text()) + ".png"
  if await png_file.write(studio.picture, studio.chosen.paper, studio.end) is some(contents) {
    Files.download(File([contents], name, type: "image/png"))
  } else {
    toasts.show("This browser couldn’t make the picture, so nothing was saved.", kind: :error)
  }
}

fn name_for(title: Str) -> Text {
  words = title.lower_ascii()
    .words()
    .list()
    .map(word => word.bytes.filter(it => it is 'a'..='z' | '0'..='9').utf8_lossy())
  "courtier{words.filter(it => not it.is_empty()).map(it => "-{it}").join("")}"
}

expect name_for("IT'S 5 / LATE!") == "courtier-its-5-late"
expect name_for("?") == "courtier"
