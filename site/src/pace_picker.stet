// The control that chooses how fast he goes.
import ./pace { Pace }
import ./studio

pub view PacePicker() {
  <div class="pace choices" role="radiogroup" aria-labelledby="pace">
    <b id="pace">"Pace"</b>
    for pace in Pace.all {
      <label>
        <input
          type="radio"
          name="pace"
          checked={pace == studio.chosen.pace}
          on.change={studio.change_pace(pace)}
        />
        {pace.title}
      </label>
    }
  </div>
}
