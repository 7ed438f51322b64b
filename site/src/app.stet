import ./controls
import ./game
import ./views/review { Review }
import ./views/riding { Riding }
import ./views/start { Start }

fn press_key(event: KeyEvent) {
  if game.stage != :riding { return }
  if event.key == "Escape" {
    // Otherwise the same press would close the dialog that it opens.
    event.prevent_default()
    if not event.repeat { game.pause() }
  } else {
    controls.press_key(event)
  }
}

view Page() {
  <main class="light" on.keydown={press_key(event)} on.keyup={controls.release(:key(event.code))}>
    match game.stage {
      :choosing => <Start/>
      :riding | :paused => <Riding/>
      :reviewing => <Review ride={game.ride}/>
    }
  </main>
}
