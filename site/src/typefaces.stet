// The start of the message under each of the eight taboos, side by side.
import ./specimen { Specimen }
import ./studio
import ./taboo { Direction, Taboo }
import ./trip { Trip }

const sample_letters = 5

pub view Typefaces() {
  <section class="typefaces">
    <h2>"Eight inconvenienced typefaces"</h2>
    <p class="hint">
      "How your words begin in each month, and the nights that all of them would take."
    </p>
    <div class="cards">
      for direction in Direction.all {
        <Typeface taboo={Taboo { ..studio.chosen.taboo, direction }}/>
      }
    </div>
  </section>
}

view Typeface(taboo: Taboo) {
  live walked = Trip(studio.lines, taboo)
  live sample_size = min(sample_letters, studio.message.rows.first()?.first()?.size else 0)

  fn choose() {
    studio.change_taboo(taboo)
    Window.scroll_into_view("poster")
  }

  <button class="plain leaf" aria-pressed={taboo == studio.chosen.taboo} on.click={choose()}>
    <Specimen legs={@walked.timetable.filter(it => it.leg.stroke.letter < @sample_size)}/>
    <span class="face-name">
      <b>"Sans {taboo.direction.title()}"</b>
      " "
      <span class="hint">{@walked.journey.nights().with_noun("night", "nights")}</span>
    </span>
  </button>
}
