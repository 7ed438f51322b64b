import ./controls
import ./game
import ./views/riding { Riding }
import ./views/start { Start }

view Page() {
  <main
    class="light"
    on.keydown={if game.stage == :riding { controls.press_key(event) }}
    on.keyup={controls.release(:key(event.code))}
  >
    match game.stage {
      :choosing | :reviewing => <Start/>
      :riding => <Riding/>
    }
  </main>
}
