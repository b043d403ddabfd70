// The canvas, which shows the chamber and hears the fingertip.
import browser
import ./animation { animate }
import ./coach { Advice, advice_for }
import ./game
import ./hand
import ./marks { PatchPins, RootMark }
import ./playback

live advice: Advice? = match game.phase {
  :menu => :demo
  :playing if game.countdown > 0 => none
  :playing => advice_for(game.round.chamber())
  :paused | :finished | :watching => none
}

pub view Stage() {
  <div class="stage">
    <canvas
      id="chamber"
      role="application"
      tabindex="0"
      autofocus={game.phase == :playing}
      aria-label="The chamber"
      class.playing={game.phase == :playing}
      on.mount={await animate(element)}
      on.pointerdown={hand.pointer_down(event)}
      on.pointermove={hand.pointer_move(event)}
      on.pointerup={hand.pointer_up(event)}
      on.pointercancel={hand.pointer_up(event)}
      on.pointerleave={hand.pointer_leave(event)}
      on.keydown={if game.phase == :playing { hand.key_down(event) }}
      on.keyup={hand.key_up(event)}
      on.blur={hand.release_keys()}
      on.contextmenu={if game.phase == :playing { event.prevent_default() }}
    ></canvas>
    if game.phase == :menu {
      <button
        class="plain cover"
        aria-label="Play"
        on.click={game.start(game.rain_number)}
      ></button>
    }
    if game.phase == :finished and game.outcome is some(outcome) {
      <PatchPins crystal={outcome.crystal(game.showing)}/>
    }
    if game.phase == :watching {
      <p class="corner">"Replay: {game.showing.title}"</p>
      if playback.mark is some(root) { <RootMark at={root}/> }
    }
    if game.is_practicing { <p class="corner">"Practice"</p> }
    <div class="advice" role="status">
      if game.phase == :playing and game.countdown > 0 { <p class="countdown">{game.countdown}</p> }
      if @advice is some(shown) { <p class.hot={shown.is_warning}>{shown.text}</p> }
    </div>
  </div>
}
