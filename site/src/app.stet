// A crayon courtier walks your words, and goes round by a cottage whenever that would be unlucky.
import ./crayons
import ./diary_pages { DiaryPages }
import ./easel { Easel }
import ./handwriting { Hand }
import ./keepsakes { Keepsakes }
import ./paper_picker { PaperPicker }
import ./stage { Shapes }
import ./studio
import ./taboo_picker { BreadthPicker, DirectionPicker }
import ./typefaces { Typefaces }
import ./words_field { WordsField }

view Page() {
  <main class="light">
    <div class="desk">
      <header>
        <Title/>
        <p>
          "He will gladly walk your words. But if a stroke points the unlucky way, he must go off "
          "at an angle, and stay the night at someone’s house."
        </p>
      </header>
      <div class="showcase">
        <Easel/>
        <Keepsakes/>
      </div>
      <div class="controls">
        <WordsField/>
        <PaperPicker/>
        <DirectionPicker/>
        <BreadthPicker/>
      </div>
    </div>
    if not studio.message.rows.is_empty() {
      <Typefaces/>
      <DiaryPages/>
    }
  </main>
}

view Title() {
  live lettering = [
    Hand { size: 34.0 }.write("The Courtier", 4.0, 6.0),
    Hand { size: 29.0, color: crayons.crimson }.write("Cannot Go South", 4.0, 54.0),
  ]

  <h1>
    <span class="sr-only">"The Courtier Cannot Go South"</span>
    <svg viewBox="0 0 320 90" aria-hidden="true"><Shapes shapes={@lettering}/></svg>
  </h1>
}
