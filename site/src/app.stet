// A crayon courtier walks your words, and goes round by a cottage whenever that would be unlucky.
import ./crayons
import ./poster
import ./stage { Shapes }
import ./studio

view Page() {
  <main>
    <h1>"The Courtier Cannot Go South"</h1>
    <label>"Your words" <input value={studio.typed} on.input={studio.write(value)}/></label>
    <Poster/>
  </main>
}

view Poster() {
  <svg
    class="poster"
    viewBox="0 0 {poster.width} {poster.height}"
    role="img"
    aria-label={studio.message.text()}
  >
    <pattern
      id="tooth"
      width={crayons.tooth_size}
      height={crayons.tooth_size}
      patternUnits="userSpaceOnUse"
    >
      <Shapes shapes={crayons.tooth}/>
    </pattern>
    <Shapes shapes={studio.picture} now={studio.now}/>
  </svg>
}
