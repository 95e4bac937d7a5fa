import ../drawing/geometry { Curve }
import ../drawing/motion { Pose, ramp }
import ../drawing/scene { Journey, Label, Scene }
import ../drawing/typeset { Mark }
import ./formula { Marks }

// A very long line scrolls sideways sooner than shrink below this many pixels for each unit.
const least_scale = 0.42

pub view ScenePicture(scene: Scene, progress: F64, description: Str) {
  frame = scene.frame
  fresh_start = if scene.journeys.is_empty() { 0.0 } else { 0.4 }

  <div class="squared">
    <svg
      class="scene"
      role="img"
      aria-label={description}
      viewBox="{frame.left} {frame.top} {frame.width()} {frame.height()}"
      style.min-width="{frame.width() * least_scale}px"
      style.min-height="{frame.height() * least_scale}px"
    >
      <g class="before"><Marks marks={scene.before}/></g>
      for index, arc in scene.arcs key index {
        <g class="arc"><Stroke curve={arc} share={ramp(progress, 0.0, 0.35)}/></g>
      }
      for index, strike in scene.struck key index {
        <g class="strike"><Stroke curve={strike} share={ramp(progress, 0.3, 0.7)}/></g>
      }
      for index, journey in scene.journeys key index {
        <Trails journey={journey} share={motion.traveled(journey, progress)}/>
      }
      for index, journey in scene.journeys key index {
        <Traveler journey={journey} share={motion.traveled(journey, progress)}/>
      }
      <g opacity={ramp(progress, fresh_start, fresh_start + 0.25)}><Marks marks={scene.fresh}/></g>
    </svg>
  </div>
}

view Trails(journey: Journey, share: F64) {
  <g class="trails tone-{journey.tone.name}">
    for index, source in journey.sources key index {
      if journey.tone != :quiet { <g class="source"><Marks marks={source.marks}/></g> }
      // The trail lags, so that it doesn't run through the term that it follows.
      <Stroke curve={source.trail} share={share * share}/>
      <circle
        cx={source.trail.to.x}
        cy={source.trail.to.y}
        r="2.6"
        opacity={ramp(share, 0.95, 1.0)}
      />
    }
  </g>
}

view Traveler(journey: Journey, share: F64) {
  <g class="tone-{journey.tone.name}">
    if journey.label is some(label) { <Tag label={label} opacity={ramp(share, 0.8, 1.0)}/> }
    if share < 1.0 {
      for index, source in journey.sources key index {
        <Posed marks={source.marks} pose={motion.departing(journey, source, share)}/>
      }
    }
    <Posed class="arrival" marks={journey.arrival} pose={motion.arriving(journey, share)}/>
  </g>
}

view Posed(marks: [Mark], pose: Pose, ...g) {
  <g transform="translate({pose.dx.to_fixed(1)} {pose.dy.to_fixed(1)})" opacity={pose.opacity} ...>
    <Marks marks={marks}/>
  </g>
}

// Draws the first `share` of a curve.
view Stroke(curve: Curve, share: F64) {
  onward = [curve.first_pull, curve.second_pull, curve.to].map(point => "{point.x} {point.y}")
  path = "M{curve.from.x} {curve.from.y} C{onward.join(" ")}"

  <path d={path} pathLength="1" stroke-dasharray="{share} 2"/>
}

view Tag(label: Label, opacity: F64) {
  area = label.area

  <g class="tag" opacity={opacity}>
    <rect x={area.left} y={area.top} width={area.width()} height={area.height()} rx="10"/>
    <text x={area.center().x} y={area.center().y + 4.3}>{label.text}</text>
  </g>
}
