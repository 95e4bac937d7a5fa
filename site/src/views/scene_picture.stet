import ../drawing/geometry { Point }
import ../drawing/motion { Pose, ramp }
import ../drawing/scene { Journey, Label, Scene, Source }
import ../drawing/typeset { Mark }
import ./formula { Marks }

// A very long line scrolls sideways sooner than shrink below this many pixels for each unit.
const least_scale = 0.42

pub view ScenePicture(scene: Scene, progress: F64, description: Str) {
  frame = scene.frame

  <div class="squared">
    <svg
      class="scene"
      role="img"
      aria-label={description}
      viewBox="{frame.left} {frame.top} {frame.width()} {frame.height()}"
      style.min-width="{frame.width() * least_scale}px"
      style.min-height="{frame.height() * least_scale}px"
    >
      <g class="before"><Marks marks={scene.before}/></g>
      for index, (from, to) in scene.arcs key index {
        <g class="arc"><Stroke path={arc(from, to)} share={ramp(progress, 0.0, 0.35)}/></g>
      }
      for index, area in scene.struck key index {
        <g class="strike">
          <Stroke
            path="M{area.left} {area.bottom} L{area.right} {area.top}"
            share={ramp(progress, 0.3, 0.7)}
          />
        </g>
      }
      for index, journey in scene.journeys key index {
        <Trails journey={journey} share={motion.traveled(journey, progress)}/>
      }
      for index, journey in scene.journeys key index {
        <Traveler journey={journey} share={motion.traveled(journey, progress)}/>
      }
      <g
        class="fresh"
        opacity={
          if scene.journeys.is_empty() {
            ramp(progress, 0.0, 0.2)
          } else {
            ramp(progress, 0.4, 0.7)
          }
        }
      >
        <Marks marks={scene.fresh}/>
      </g>
    </svg>
  </div>
}

view Trails(journey: Journey, share: F64) {
  <g class="trails tone-{journey.tone.name}">
    for index, source in journey.sources key index {
      if journey.tone != :quiet { <g class="source"><Marks marks={source.marks}/></g> }
      <Stroke path={trail(source)} share={share}/>
      <circle cx={source.to.x} cy={source.to.y} r="2.6" opacity={ramp(share, 0.95, 1.0)}/>
    }
  </g>
}

view Traveler(journey: Journey, share: F64) {
  <g class="tone-{journey.tone.name}">
    if journey.label is some(label) { <Tag label={label} opacity={ramp(share, 0.8, 1.0)}/> }
    if share < 1.0 {
      for index, source in journey.sources key index {
        <Posed marks={source.marks} pose={motion.departing(journey, source, share)}/>
      }
    }
    <Posed class="arrival" marks={journey.arrival} pose={motion.arriving(journey, share)}/>
  </g>
}

view Posed(marks: [Mark], pose: Pose, ...g) {
  <g transform="translate({pose.dx.to_fixed(1)} {pose.dy.to_fixed(1)})" opacity={pose.opacity} ...>
    <Marks marks={marks}/>
  </g>
}

// Draws the first `share` of a path.
view Stroke(path: Str, share: F64) {
  <path d={path} pathLength="1" stroke-dasharray="{share} 2"/>
}

view Tag(label: Label, opacity: F64) {
  area = label.area

  <g class="tag" opacity={opacity}>
    <rect x={area.left} y={area.top} width={area.width()} height={area.height()} rx="10"/>
    <text x={area.center().x} y={area.center().y + 4.3}>{label.text}</text>
  </g>
}

fn trail(source: Source) -> Text {
  (from, to) = (source.from, source.to)
  middle = (from.y + to.y) / 2.0
  "M{from.x} {from.y} C{from.x} {middle} {to.x} {middle} {to.x} {to.y}"
}

fn arc(from: Point, to: Point) -> Text {
  lift = min(10.0 + 0.25 * (to.x - from.x), 42.0)
  "M{from.x} {from.y} Q{(from.x + to.x) / 2.0} {min(from.y, to.y) - lift} {to.x} {to.y}"
}
