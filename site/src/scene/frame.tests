test "the kit is drawn at each place that it listens from, and then at its own hole" {
  var played = Game(2)
  done = played.play(:bury(Beetle { bearing: -35, distance: 230, depth: :shallow }))
    else panic("no hunt")
  first = Frame {
    shown: played,
    act: :listen,
    progress: 1.0,
    latest: done,
    listen: done.listens[0],
    finished: [],
    reach: [],
    aim: none,
  }

  expect first.kit().place == lookout

  crept = Frame { ..first, act: :creep }.kit().place - point_of(done.listens[1].from)
  expect crept.x.hypot(crept.y) < 0.001

  digging = Frame { ..first, act: :dig, listen: done.last_listen() }
  expect done.outcome() == :dug_wide
  expect digging.kit().place == point_of(done.last_listen().estimate().spot)
}
