import icons { Icon }
import ../drawing/scene { Scene }
import ../solver
import ./scene_picture { ScenePicture }

pub view Stage() {
  live step = solver.work.current()
  live picture = Scene(solver.work.steps.get(solver.work.position - 1)?.line, @step)

  <section class="paper stage">
    <div class="caption" aria-live="polite">
      <h2 class="by-{@step.author.name}">{@step.name}</h2>
      if solver.work.is_at_end() {
        <span class="badge success"><Icon name={icons.check}/>"Solved"</span>
      } else {
        <span class="place">"Line {solver.work.position + 1} of {solver.work.steps.size}"</span>
      }
      <p>{@step.explanation}</p>
      <span class="sr-only">{@step.line.text}</span>
    </div>
    <ScenePicture scene={@picture} progress={solver.progress} description={@step.line.text}/>
    <Controls/>
  </section>
}

view Controls() {
  is_at_start = solver.work.position == 0

  <div class="controls">
    <button disabled={is_at_start} title="Left arrow key" on.click={solver.back()}>
      <Icon name={icons.arrow_left}/>"Back"
    </button>
    <div class="playback">
      <button
        class="ghost"
        aria-label="Replay"
        disabled={is_at_start}
        on.click={solver.go_to(solver.work.position)}
      >
        <Icon name={icons.rotate_ccw}/><span class="wide-only">"Replay"</span>
      </button>
      <PlayButton/>
    </div>
    <button
      class="primary"
      disabled={solver.work.is_at_end()}
      title="Right arrow key"
      on.click={solver.next()}
    >
      "Next move"<Icon name={icons.arrow_right}/>
    </button>
  </div>
}

view PlayButton() {
  live is_playing = solver.play.running
  live label = if @is_playing { "Pause" } else { "Play" }

  <button
    class="ghost"
    aria-label={@label}
    disabled={solver.work.steps.size == 1}
    on.click={if @is_playing { solver.pause() } else { solver.play() }}
  >
    <Icon name={if @is_playing { icons.pause } else { icons.play }}/>
    <span class="wide-only">{@label}</span>
  </button>
}
