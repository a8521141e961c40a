// What the keeper knows about the kit's skill. It's worked out by trying hunts all over the pit,
// with a fed kit and no noise.
import ./game { Game }
import ./ground { Bearing, Beetle, Depth, Distance, farthest, nearest, widest_bearing }
import ./hunt { Kit, no_noise }
import ./wild

const bearing_step = 5
const distance_step = 10

// This stands for a reach that doesn't get as far as the pit.
pub const no_reach = nearest - distance_step

pub type Reach = Int where no_reach <= it <= farthest

pub data Ray {
  bearing: Bearing,
  // Where the kit thinks that a sound from this bearing comes from.
  believed: Int,
  // For each depth, the distance up to which the kit finds every beetle.
  reaches: List<Reach>,
} where reaches.size == Depth.all.size

pub fn Ray.reach(self, depth: Depth) -> Reach { @reaches[Int(depth)] }

pub fn Ray.error(self) -> Int { (@believed - @bearing).abs() }

pub data Survey { rays: List<Ray> } where rays.size == 29

pub fn Survey.new(of_game: Game) -> Survey {
  claim never panics

  // It's of tonight's ears and the latest map, and doesn't depend on how hungry the kit is.
  spec fed = Kit { ears: of_game.tonight.ears, map: of_game.map, is_hungry: false }
  claim result.rays.size == 29
  claim every i, ray in result.rays { is_ray_of(fed, 5 * i - 70, ray) }

  Survey.of_kit(Kit { ..of_game.kit(), is_hungry: false })
}

spec fn is_ray_of(kit: Kit, bearing: Int, ray: Ray) -> Bool {
  ray.bearing == bearing
    and ray.reaches.size == 3
    and every depth: Depth { ray.reach(depth) == reach(kit, ray.bearing, depth) }
}

pub fn Survey.of_kit(kit: Kit) -> Survey {
  claim every i, ray in result.rays { is_ray_of(kit, 5 * i - 70, ray) }

  var rays = List<Ray>()
  for bearing in -widest_bearing..=widest_bearing by bearing_step {
    rays.push(Ray {
      bearing,
      believed: kit.map.best_match(kit.ears.lag_from(bearing)),
      reaches: Depth.all.map(depth => reach(kit, bearing, depth)),
    })
  }

  Survey { rays }
}

fn reach(kit: Kit, bearing: Bearing, depth: Depth) -> Reach {
  claim never panics

  // The kit finds the beetle at every 10 cm up to its reach, and misses the next.
  claim 70 <= result <= 300 and result % 10 == 0
  claim every distance: Distance {
    if distance % 10 == 0 and distance <= result + 10 {
      is_found(kit, Beetle { bearing, distance, depth }) == (distance <= result)
    }
  }

  for distance in nearest..=farthest by distance_step {
    outcome = kit.hunt(Beetle { bearing, distance, depth }, no_noise).outcome()
    if outcome != :caught { return distance - distance_step }
  }

  farthest
}

spec fn is_found(kit: Kit, beetle: Beetle) -> Bool {
  kit.hunt(beetle, no_noise).outcome() == :caught
}

// Whether there's any gold at this depth, even if it's all short of the wild beetles' ground.
pub fn Survey.reaches_pit(self, depth: Depth) -> Bool {
  @rays.any(ray => ray.reach(depth) >= nearest)
}

// How much of the wild beetles' ground is within the kit's reach at this depth, rounded down.
pub fn Survey.percent_in_reach(self, depth: Depth) -> Int {
  places = @rays.sum(ray => wild_places_within(ray.reach(depth)))
  100 * places / (@rays.size * wild_places_within(farthest))
}

fn wild_places_within(distance: Int) -> Int {
  max(0, (distance - wild.nearest) / distance_step + 1)
}

// The same, over all the depths.
pub fn Survey.readiness(self) -> Int {
  claim never panics

  Depth.all.sum(depth => @percent_in_reach(depth)) / Depth.all.size
}

pub fn Survey.mean_error(self) -> F64 { F64(@rays.sum(ray => ray.error())) / F64(@rays.size) }
