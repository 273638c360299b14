// A crayon courtier walks your words, and goes round by a cottage whenever that would be unlucky.
import ./diary_pages { DiaryPages }
import ./easel { Easel }
import ./keepsakes { Keepsakes }
import ./studio
import ./taboo_picker { BreadthPicker, DirectionPicker }
import ./typefaces { Typefaces }
import ./words_field { WordsField }

view Page() {
  <main class="light">
    <div class="desk">
      <header>
        <h1>"The Courtier Cannot Go South"</h1>
        <p>
          "He will gladly walk your words. But if a stroke points the unlucky way, he must go off "
          "at an angle, and stay the night at someone’s house."
        </p>
      </header>
      <Easel/>
      <div class="controls">
        <WordsField/>
        <DirectionPicker/>
        <BreadthPicker/>
        <Keepsakes/>
      </div>
    </div>
    if not studio.message.words.is_empty() {
      <Typefaces/>
      <DiaryPages/>
    }
  </main>
}
