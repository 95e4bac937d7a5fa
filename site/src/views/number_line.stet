import ../algebra/line { Line }
import ../drawing/scale { Scale, intervals }
import ../drawing/shading { Shading }

const width = 400.0
const margin = 22.0
const longest_label = 16

// Shows a line's solutions. A faulty line's go under them, on the same scale.
pub view NumberLines(
  line: Line,
  faulty: read Line? = none,
  title: Str = "",
  faulty_title: Str = "",
) {
  live shared =
    Scale([line.solutions.boundary(), faulty?.solutions.boundary()].filter_map(it => it))

  <figure class="number-line sound">
    <figcaption><strong>{line.answer()}</strong><span>{title}</span></figcaption>
    <Axis line={line} scale={@shared}/>
  </figure>
  if faulty is some(other) {
    <figure class="number-line faulty">
      <figcaption><strong>{other.answer()}</strong><span>{faulty_title}</span></figcaption>
      <Axis line={other} scale={@shared}/>
    </figure>
  }
}

view Axis(line: Line, scale: Scale) {
  <svg viewBox="0 -30 {width} 58" role="img" aria-label="Number line: {line.answer()}">
    <line class="axis" x1="0" x2={width}/>
    for index, label in scale.labels() key index {
      x = position(F64(index) / F64(intervals))
      <line class="axis" x1={x} x2={x} y1="-5" y2="5"/>
      <text class="tick" x={x} y="23">{label}</text>
    }
    <DotAndRays shading={Shading(line)} scale={scale}/>
  </svg>
}

view DotAndRays(shading: Shading, scale: Scale) {
  x = if shading.dot is some(dot) { position(scale.share(dot.value)) } else { width / 2.0 }

  if shading.goes_left { <Ray from={x} to={0.0}/> }
  if shading.goes_right { <Ray from={x} to={width}/> }
  if shading.dot is some(dot) {
    label = dot.value.written()
    <circle class.hollow={dot.is_hollow} cx={x} r="6.5"/>
    if label.size <= longest_label { <text class="value" x={x} y="-14">{label}</text> }
  }
}

view Ray(from: F64, to: F64) {
  neck = if to > from { to - 12.0 } else { to + 12.0 }

  <line class="ray" x1={from} x2={neck}/>
  <path d="M{to} 0 L{neck} -7.5 V7.5 Z"/>
}

fn position(share: F64) -> F64 { margin + share * (width - 2.0 * margin) }
