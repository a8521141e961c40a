// Turns the state of play into what should be on the screen.
import math { pi }
import ../acts { Act }
import ../rules/game { Game }
import ../rules/ground { Beetle }
import ../rules/hunt { Hunt, Listen }
import ./fennec { Fennec }
import ./geometry { Point, eased, lookout, point_of }
import ./pose { Pose }

pub data Frame {
  shown: Game,
  act: Act,
  progress: F64,
  latest: Hunt?,
  listen: Listen?,
  finished: List<Hunt>,
  // The edge of the kit's reach, from west to east.
  reach: List<Point>,
  aim: Beetle?,
  // Where that edge would be after finding the aimed beetle. With no aim, it's empty.
  reach_if_found: List<Point> = [],
}

pub fn Frame.is_catch(self) -> Bool { @latest?.outcome() == some(:caught) }

pub fn Frame.is_farewell(self) -> Bool { @shown.stage() == :released and @act == :rest }

// The night wears on as its beetles are used up, and the day goes by while the kit sleeps.
pub fn Frame.hour(self) -> F64 {
  tonight = @shown.tonight
  since_dusk = 2.0 * F64(tonight.turns.size) / F64(tonight.plan?.beetles else 1)
  slept = if @act == :sleep { (4.0 - since_dusk) * @progress } else { 0.0 }
  4.0 * F64(@shown.past.size) + since_dusk + slept
}

pub fn Frame.kit(self) -> Fennec {
  (from, to) = @path()
  ears = @shown.tonight.ears
  Fennec {
    place: from.toward(to, eased(@progress)),
    pose: @pose(),
    west_ear: F64(ears.west),
    east_ear: F64(ears.east),
    faces_east: if from.x == to.x { (@listen?.guess.bearing else 0) >= 0 } else { to.x > from.x },
    leap: if @act == :pounce { 60.0 * (@progress * pi).sin() } else { 0.0 },
    size: 1.1,
  }
}

// Where the kit is at the start of this act, and at its end.
fn Frame.path(self) -> (Point, Point) {
  (some(done), some(heard)) = (@latest, @listen) else return (lookout, lookout)
  here = point_of(heard.from)
  end = point_of(done.hole?.spot else heard.from)
  match @act {
    :listen => (here, here)
    :creep => (here, point_of(heard.next_spot()))
    :pounce => (here, end)
    :dig | :react => (end, end)
    :go_back => (end, lookout)
    else => (lookout, lookout)
  }
}

fn Frame.pose(self) -> Pose {
  match @act {
    :rest => if @shown.belly == 0 { pose.glum } else { pose.sitting }
    :notice => pose.sitting
    :listen => pose.listening
    :creep | :go_back => pose.trotting
    :pounce => pose.leaping
    :dig => pose.digging
    :eat => pose.proud
    :sleep => pose.asleep
    :react => if @is_catch() { pose.proud } else { pose.glum }
  }
}
