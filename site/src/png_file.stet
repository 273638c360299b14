// Paints one moment of a poster on a canvas, and makes a PNG of it. It paints the shapes itself,
// since having the browser draw the SVG file would take a permission to run any script.
import browser
import ./crayons
import ./paper { Paper }
import ./scene { Paint, Shape }

// The paper's shorter side comes to 1,800 pixels.
const pixels_a_unit = 2

// The poster is painted before anything is waited for. It's none if the browser can't make it.
pub fn write(picture: [Shape], paper: Paper, now: Int) -> Blob? {
  tile = try pen_for(crayons.tooth_size, crayons.tooth_size)
  Painter { pen: tile, now }.paint(crayons.tooth)

  pen = try pen_for(paper.width, paper.height)
  grain = try pen.create_pattern(tile.canvas, "repeat")
  grain.set_transform(a: 1.0 / F64(pixels_a_unit), d: 1.0 / F64(pixels_a_unit))
  Painter { pen, now, grain }.paint(picture)
  file = await pen.canvas.blob("image/png") catch _ { none }

  // A browser that's short of memory may wipe a canvas. An older one can't be asked about that.
  if (pen.is_context_lost() catch _ { false }) { none } else { file }
}

fn pen_for(width: Int, height: Int) -> CanvasRenderingContext2D? {
  canvas = document.create_element("canvas")
  canvas.width = width * pixels_a_unit
  canvas.height = height * pixels_a_unit
  pen = try (canvas.get_context("2d") catch _ { none })
  pen.scale(pixels_a_unit, pixels_a_unit)
  pen.line_cap = :round
  pen.line_join = :round
  pen
}

type Painter { pen: CanvasRenderingContext2D, now: Int, grain: CanvasPattern? = none }

fn Painter.paint(self, shapes: [Shape]) {
  for shape in shapes {
    @pen.save()
    match shape {
      :path(outline, paint) => @mark(outline, paint)
      :line(line) => if @now >= line.span.from {
        @pen.set_line_dash(numbers_in(line.dashes else ""))
        @mark(line.outline_at(@now), line.paint)
      }
      :group(group) => {
        @transform(group.transform else "")
        @paint(group.shapes)
      }
      :during(span, inner) => if span.has(@now) { @paint(inner) }
      :animated(track, inner) => {
        key = track.at(@now)
        if track.effect == :opacity {
          @pen.global_alpha = @pen.global_alpha * key.x
        } else {
          @transform("{track.effect.name}({track.effect.value_of(key)})")
        }

        @paint(inner)
      }
    }

    @pen.restore()
  }
}

fn Painter.mark(self, outline: Str, paint: Paint) {
  path = Path2D(outline)
  if paint.fill == crayons.tooth_fill {
    @pen.fill_style = @grain else panic("the grain has no grain of its own")
  } else {
    @pen.fill_style = paint.fill
  }

  if paint.fill != "none" { @pen.fill(path, :nonzero) }
  if paint.stroke == "none" { return }
  @pen.stroke_style = paint.stroke
  @pen.line_width = paint.width
  @pen.stroke(path)
}

// Follows an SVG transform, such as "rotate(4) skewX(9)".
fn Painter.transform(self, steps: Str) {
  for step in steps.split(')') {
    (name, some(arguments)) = step.trim().cut('(') else continue
    match (name, numbers_in(arguments)) {
      ("translate", [x, y]) => @pen.translate(x, y)
      ("scale", [size]) => @pen.scale(size, size)
      ("scale", [x, y]) => @pen.scale(x, y)
      ("rotate", [degrees]) => @pen.rotate(degrees.to_radians())
      ("skewX", [degrees]) => @pen.transform(1, 0, degrees.to_radians().tan(), 1, 0, 0)
      else => panic("a poster has no such transform")
    }
  }
}

fn numbers_in(text: Str) -> List<F64> {
  text.words().list().map(it => it.to_float() else panic("it isn't a number"))
}
