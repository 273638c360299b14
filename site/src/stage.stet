// Shows one moment of a scene, inside an <svg>.
import ./scene { Paint, Shape }

pub view Shapes(shapes: [Shape], now: Int = 0) {
  for i, shape in shapes key i {
    match shape {
      :path(outline, paint) => <Mark outline={outline} paint={paint}/>
      :line(line) => if now >= line.span.from {
        <Mark outline={line.outline_at(now)} paint={line.paint} dashes={line.dashes}/>
      }
      :group(group) => <g class={group.name} aria-label={group.label} transform={group.transform}>
        <Shapes shapes={group.shapes} now={now}/>
      </g>
      :during(span, inner) => if span.has(now) { <Shapes shapes={inner} now={now}/> }
      :animated(track, inner) => <Animated track={track} now={now}>
        <Shapes shapes={inner} now={now}/>
      </Animated>
    }
  }
}

view Mark(outline: Str, paint: Paint, dashes: Literal? = none) {
  <path
    d={outline}
    stroke={paint.stroke}
    stroke-width={paint.width}
    fill={paint.fill}
    stroke-dasharray={dashes}
  />
}

view Animated(track: scene.Track, now: Int, children: view()) {
  live value = track.effect.value_of(track.at(now))

  <g
    opacity={if track.effect == :opacity { @value }}
    transform={if track.effect != :opacity { "{track.effect.name}({@value})" }}
  >
    children()
  </g>
}
