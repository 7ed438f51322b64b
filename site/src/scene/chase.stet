// The replay's view, from behind the rider and the ghost. When they draw too far apart for one
// picture, it splits in two, so that the ghost always rides beside the replay.
import browser
import ../rules/ghost
import ../rules/poplars
import ../rules/replay_speed { ReplaySpeed }
import ../rules/ride { Ride }
import ../rules/route { Route }
import ./camera { Camera, Eye }
import ./curves { blend, ease }
import ./cyclist { Cyclist }
import ./screen { Screen }
import ./shapes { at }
import ./trees
import ./world

const following_meters = 4.2
const crank_per_second = 8.0

// `progress` goes from 0 for one picture to 1 for two.
pub data Split { is_apart: Bool = false, progress: F64 = 0.0 }

fn Split.parting(self) -> F64 { ease(@progress, 0.0, 1.0) }

// The pictures part at a wider gap than they join at, so that they don't flutter in between.
fn Split.parts_at(self, gap: F64) -> Bool {
  gap.abs() > if @is_apart { 5.0 } else { 8.0 }
}

pub fn Split.follow(edit self, gap: F64, seconds: F64) {
  @is_apart = @parts_at(gap)
  @progress = (@progress + seconds * if @is_apart { 1.5 } else { -1.5 }).clamp(0.0, 1.0)
}

// An opening split carries the leader's camera across the gap. After a skip that may be hundreds of
// meters, so there it opens or closes at once.
pub fn Split.cut_to(edit self, gap: F64) {
  @is_apart = @parts_at(gap)
  @progress = if @is_apart { 1.0 } else { 0.0 }
}

pub type Playback = paused | playing(ReplaySpeed)

// What a picture of the replay depends on, besides its ride and its size.
pub data Frame { time: F64, split: Split, playback: Playback, wants_shadows: Bool }

// How one pane shows the road.
data Shot { eye: Eye, has_shadows: Bool }

fn Shot.of(route: Route, frame: Frame, subject: Cyclist, hindmost: F64) -> Shot {
  split = frame.split
  eye = Eye {
    meter: blend(hindmost, subject.meter, split.parting()) - following_meters,
    side: split.parting() * subject.side / 2.0,
    height: 1.9,
  }

  // Shadows that go by faster than a bicycle could pass them would flicker. In a fast replay that's
  // all of them, and as the picture splits, it's the close poplars' in the leader's pane.
  is_fast = frame.playback is :playing(speed) and speed.factor > 1
  is_gliding = split.is_apart and split.progress < 1.0 and subject.meter > hindmost
  would_flicker = is_fast or (is_gliding and trees.are_close_shadows_in_sight(route, eye.meter))
  Shot { eye, has_shadows: frame.wants_shadows and not would_flicker }
}

pub fn draw(screen: Screen, ride: Ride, frame: Frame) {
  claim if not frame.wants_shadows { trees.draw_shadow never called }
  claim before world.draw(has_shadows: is_shaded) {
    if frame.playback is :playing(speed) {
      poplars.never_strobe(ride.route, is_shaded, speed.factor)
    }
  }

  // The eye keeps its height in every kind of scenery, as it does in the saddle.
  claim before Camera.new(route, viewpoint) {
    identical(route, ride.route) and viewpoint.height == 1.9
  }

  // Only the ride and its moment decide where the two are, however fast the replay got there.
  claim before world.draw(cyclists: shown) {
    shown.size == 2
      and shown[0].is_ghost
      and identical(shown[0].meter, ghost.meter_at(ride, frame.time))
      and not shown[1].is_ghost
      and identical(shown[1].meter, ride.meter_at(frame.time))
  }

  cyclists = [ghost_at(ride, frame.time), rider_at(ride, frame.time)]
  hindmost = min(cyclists[0].meter, cyclists[1].meter)
  parting = frame.split.parting()
  edges = [0.0, (parting * screen.width / 2.0).round(), screen.width]
  for pane, subject in cyclists {
    (left, width) = (edges[pane], edges[pane + 1] - edges[pane])
    if width < 1.0 { continue }
    shot = Shot.of(ride.route, frame, subject, hindmost)

    // A pane that's still opening shows the middle of its picture.
    camera = Camera(ride.route, shot.eye, max(width, screen.width / 2.0), screen.height)
    shapes.clipped(screen.pen, at(left, 0.0), width, screen.height, () => {
      screen.pen.translate(left + ((width - camera.width) / 2.0).round(), 0)
      world.draw(screen, camera, shot.has_shadows, cyclists: cyclists)
    })
  }

  if parting > 0.0 {
    shapes.block(screen.pen, screen.paper_color(), at(edges[1] - 2.0, 0.0), 4.0, screen.height)
  }
}

fn ghost_at(ride: Ride, time: F64) -> Cyclist {
  meter = ghost.meter_at(ride, time)
  crank = crank_per_second * min(time, ghost.finish_time(ride))
  Cyclist { meter, side: -0.75, crank, is_ghost: true }
}

// The rider's pedals turn only while they were really pedaling.
fn rider_at(ride: Ride, time: F64) -> Cyclist {
  Cyclist {
    meter: ride.meter_at(time),
    side: 0.75,
    crank: crank_per_second * ride.seconds_pedaled(time),
    is_braking: ride.bicycle_at(time).effort == :braking,
  }
}

test "the picture splits beyond 8 m either way, and joins again within 5 m" {
  var split = Split {}
  for (gap, progress) in [(7.0, 0.0), (9.0, 1.0), (6.0, 1.0), (4.0, 0.0), (-9.0, 1.0)] {
    split.follow(gap, 1.0)
    expect split.progress == progress
  }
}
