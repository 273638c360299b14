// The control that chooses the shape of the paper.
import ./paper { Paper }
import ./studio

pub view PaperPicker() {
  <fieldset>
    <legend>"Paper"</legend>
    <div class="papers choices">
      for paper in Paper.all {
        <label>
          <input
            type="radio"
            name="paper"
            checked={paper == studio.chosen.paper}
            on.change={studio.change_paper(paper)}
          />
          <span class="sheet" style.aspect-ratio="{paper.width} / {paper.height}"></span>
          {paper.title}
        </label>
      }
    </div>
  </fieldset>
}
