import widgets/dialog
import ./controls
import ./current_ride
import ./history
import ./input
import ./scene/chase
import ./scene/saddle
import ./scene/trees
import ./scene/world
import ./screens
import ./settings
import ./views/logbook { LogbookScreen }
import ./views/replay
import ./views/review { Review }
import ./views/riding { Riding }
import ./views/start { Start }

// The road and its shadows are painted only by the two functions whose claims cover them.
claim never uses world.draw except [saddle.draw_road, chase.draw]
claim never uses trees.draw_shadows except [world.draw]

// Saved rides are forgotten only after a yes.
claim before history.forget(_) { dialog.confirm returned true }
claim before history.forget_all() { dialog.confirm returned true }

// Only finishing a ride saves one, so opening a ride can't.
claim never uses history.record except [current_ride.advance]

// Every press and release reaches the ride with its own time.
claim never uses controls.hold except [current_ride.hold]
claim never uses controls.release except [current_ride.release]

// Only the replay reads its speed, so that can't change a ride or a figure.
claim never uses settings.replay_speed except [replay.Replay]

view Page() {
  <main
    class="light"
    on.pointerdown={input.press_pointer(event)}
    on.keydown={input.press_key(event)}
    on.keyup={input.release_key(event)}
  >
    match screens.stage {
      :choosing => <Start/>
      :riding => <Riding/>
      :reviewing_new_ride(id) => <Review ride={current_ride.ride} id={id}/>
      :reviewing_saved_ride(id, ride) => <Review ride={ride} id={id}/>
      :reading_logbook(pace) => <LogbookScreen first_pace={pace}/>
    }
    <dialog.ConfirmDialog/>
  </main>
}
