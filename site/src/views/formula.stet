import ../algebra/expression { Span }
import ../algebra/line { Line }
import ../algebra/rounding { RoundedAnswer }
import ../drawing/geometry { Area }
import ../drawing/typeset { Mark, em, extent, set_links, set_rounded, within }

// Lines that are given the same column have their first signs one above the other.
pub view Formula(links: [Line], column: Area? = none, highlights: [Span] = []) {
  <Typeset marks={set_links(links)} label={links[0].text} column={column} highlights={highlights}/>
}

pub view RoundedFormula(answer: RoundedAnswer, column: Area? = none) {
  <Typeset marks={set_rounded(answer)} label={answer.text.replace("~", "≈")} column={column}/>
}

view Typeset(marks: [Mark], label: Str, column: Area?, highlights: [Span] = []) {
  live frame = framed(extent(marks), column)

  <svg
    class="formula"
    role="img"
    aria-label={label}
    viewBox="{@frame.left} {@frame.top} {@frame.width()} {@frame.height()}"
    style.width="{@frame.width() / em}em"
  >
    <Marks marks={marks.filter(mark => not highlights.any(span => span.covers(mark.span)))}/>
    for index, span in highlights key index { <Highlight marks={within(marks, span)}/> }
  </svg>
}

view Highlight(marks: [Mark]) {
  area = extent(marks).grown(5.0, 3.0)

  <g class="highlight">
    <rect x={area.left} y={area.top} width={area.width()} height={area.height()} rx="9"/>
    <Marks marks={marks}/>
  </g>
}

fn framed(own: Area, column: Area?) -> Area {
  Area { ..(column else own), top: own.top, bottom: own.bottom }.grown(6.0, 4.0)
}

pub view Marks(marks: [Mark]) {
  for index, mark in marks key index {
    area = mark.area
    match mark.shape {
      :bar => <rect x={area.left} y={area.top} width={area.width()} height={area.height()}/>
      :open => <path d={crescent(area, area.right - 2.0, -1.0)}/>
      :close => <path d={crescent(area, area.left + 2.0, 1.0)}/>
      else => <text
        class="mark-{mark.shape.name}"
        x={area.center().x}
        y={area.center().y + 0.33 * em}
        font-size={em}
      >
        {mark.text}
      </text>
    }
  }
}

// A round bracket, whose tips are at `x` and which bulges to the left (-1) or the right (1).
fn crescent(area: Area, x: F64, side: F64) -> Text {
  middle = area.center().y
  "M{x} {area.top} Q{x + 19.0 * side} {middle} {x} {area.bottom} Q{x + 13.5 * side} {middle} {x} {area.top}"
}
