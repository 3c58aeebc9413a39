// The paths that one burst's drops have taken. They're only for show, and the rain never meets
// them.
import ./aim { burst_size }
import ./night { Night }
import ./vector { Vector }

// A path has a point about this often, which is enough to show each bounce.
const stride = 4.0

// There's a path for each drop, in the order that they leave the cloud.
pub type Trails { pub readonly paths: List<List<Vector>> = [], age: Int = 0 }

pub fn Trails.new() -> Trails { Trails {} }

// Starts on the burst that this night has just released.
pub fn Trails.of_last_burst(released: Night) -> Trails {
  Trails { paths: released.water[released.water.size - burst_size..].map(wet => [wet.drop.at]) }
}

// This is called after each tick. A burst's drops are all the same age, and no others are.
pub fn Trails.follow(edit self, ticked: Night) {
  if @paths.is_empty() { return }
  @age += 1
  for wet in ticked.water {
    if wet.age == @age { extend(edit @paths[wet.place_in_burst()], wet.drop.at) }
  }
}

// The last point moves with the drop until it's a stride past the one before.
fn extend(edit path: List<Vector>, to: Vector) {
  if path is [.., before, last] and before.distance_to(last) < stride { _ = path.pop() }
  path.push(to)
}
