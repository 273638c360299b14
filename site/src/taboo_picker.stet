// The controls that choose the unlucky direction, and how wide it is.
import ./calendar
import ./compass
import ./stage { Shapes }
import ./studio
import ./taboo { Breadth, Direction, Taboo }

pub view DirectionPicker() {
  live chosen = studio.chosen.taboo.direction

  <fieldset>
    <legend>"Today’s unlucky direction"</legend>
    <div class="divination">
      <div class="dial">
        <svg viewBox="-80 -80 160 160" aria-hidden="true">
          <Shapes shapes={compass.draw(studio.chosen.taboo)}/>
          <circle r="48" fill="url(#tooth)"/>
        </svg>
        for direction in Direction.all {
          <label style.--bearing="{45 * Int(direction)}deg">
            <input
              type="radio"
              name="direction"
              aria-label={direction.name}
              checked={direction == @chosen}
              on.change={studio.change_taboo(Taboo { ..studio.chosen.taboo, direction })}
            />
            <span aria-hidden="true">{direction.initials}</span>
          </label>
        }
      </div>
      <p class="hint almanac">
        "It is the Month of the " <b>{calendar.month_of(@chosen)}</b> ", so he cannot go "
        <b>{@chosen.name}</b> ". We made this calendar up."
      </p>
    </div>
  </fieldset>
}

pub view BreadthPicker() {
  live chosen = studio.chosen.taboo.breadth
  live description = "{@chosen.name}, {@chosen.degrees}°"

  <div class="breadth">
    <label for="breadth">"Width of the taboo"</label>
    <span class="hint">{@description}</span>
    <input
      id="breadth"
      type="range"
      min="0"
      max={Breadth.all.size - 1}
      aria-valuetext={@description}
      value={Int(@chosen)}
      on.input={studio.change_taboo(Taboo { ..studio.chosen.taboo, breadth: Breadth.all[value] })}
    />
  </div>
}
