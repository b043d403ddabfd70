// The panel beside the chamber while a replay is on.
import icons { Icon }
import ./game
import ./playback { Speed }
import ./readout { Score, Tallies }
import ./rules/replay { Replay }
import ./rules/tenths { in_seconds }

pub view Viewer(replay: Replay) {
  live tenths = replay.tenths()

  <section class="panel viewer" aria-label="Replay">
    <div class="figures">
      <Score survey={replay.survey}/>
      <p class="figure second"><strong role="timer">{in_seconds(@tenths)}</strong>"seconds in"</p>
    </div>
    <input
      type="range"
      aria-label="Time"
      aria-valuetext="{in_seconds(@tenths)} seconds"
      min="0"
      max={replay.length()}
      value={@tenths}
      on.input={playback.go_to(value)}
    />
    <div class="actions">
      <button
        autofocus
        on.click={if playback.is_running { playback.stop() } else { playback.play() }}
      >
        <Icon name={if playback.is_running { icons.pause } else { icons.play }}/>
        if playback.is_running { "Stop" } else { "Play" }
      </button>
      <div class="segmented" role="group" aria-label="Speed">
        for speed in Speed.all {
          <button
            aria-label={speed.title}
            aria-pressed={playback.speed == speed}
            on.click={playback.set_speed(speed)}
          >
            {speed.label}
          </button>
        }
      </div>
      <button on.click={game.return_to_verdict()}><Icon name={icons.arrow_left}/>"Back"</button>
      <button class="primary" disabled={not replay.can_be_taken_over()} on.click={game.take_over()}>
        "Take over from here"
      </button>
    </div>
    <Tallies survey={replay.survey}/>
  </section>
}
