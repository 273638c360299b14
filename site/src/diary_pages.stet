// All the captions together, for anyone who missed one or can't see the poster.
import ./calendar
import ./diary { Entry }
import ./specimen { Specimen }
import ./studio

pub view DiaryPages() {
  <section class="diary">
    <h2>"His travel diary"</h2>
    <p class="hint">
      "The dates are invented, and a month lasts until he has finished. Choose a letter to see him walk it again."
    </p>
    <ol>
      for entry in studio.entries { <li><DiaryPage entry={entry}/></li> }
    </ol>
  </section>
}

view DiaryPage(entry: Entry) {
  live caption = entry.caption()

  fn walk_again() {
    studio.set_out(from: entry.span.from)
    Window.scroll_into_view("poster")
  }

  <button class="plain leaf" on.click={walk_again()}>
    <Specimen legs={studio.trip.legs_of(entry.index)}/>
    <span class="account">
      <span class="date">{calendar.date(studio.chosen.taboo.direction, entry.day)}</span>
      <span class="report">{@caption.report}</span>
      <span class="hint">{@caption.aside}</span>
    </span>
  </button>
}
