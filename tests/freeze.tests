// Checks freezes on the show, which also compares each tick with a twin that has no freeze.
import airdelay { Frame, Settings, Stretch }
import ./show { Show, shot, speech, usual }

const with_freeze = Settings { ..usual, floor: 2s, freeze: 1s }

// Each frame's shade is its number, modulo 256, so a frozen picture says which frame it's from.
fn numbered(number: Int) -> Frame { shot(speech, shade: u8.wrap(number)) }

fn numbered_show_at(tick: Int, settings: Settings = with_freeze) -> Show {
  Show.at(tick, settings, numbered)
}

test "a cover freezes the picture, and then goes to the holding one" {
  var show = numbered_show_at(250)
  show.dump_all()
  expect show.airs_on(250) is :holding and show.delay.countdown() == 1.96s
  expect show.airs_on(300) == :fresh(250)
  expect show.holds == [(250, 274, :frozen(74)), (275, 299, :holding)]
}

test "by default nothing is frozen" {
  unset = Settings { ..usual, floor: 2s }
  var show = numbered_show_at(250, each(unset, Settings { ..with_freeze, freeze: 0s }))
  show.dump_all()
  expect show.airs_on(300) == :fresh(250)
  expect show.holds == [(250, 299, :holding)]
}

test "a freeze rounds up to whole ticks" {
  var show = numbered_show_at(250, Settings { ..with_freeze, freeze: 50ms })
  show.dump_all()
  expect show.airs_on(300) == :fresh(250)
  expect show.holds == [(250, 251, :frozen(74)), (252, 299, :holding)]
}

test "a long freeze ends when the program is back" {
  var show = numbered_show_at(250, Settings { ..with_freeze, freeze: each(2s, 5s, 1_000_000h) })
  show.dump_all()
  expect show.airs_on(300) == :fresh(250)
  expect show.holds == [(250, 299, :frozen(74))]
}

test "a gap that's just longer than the freeze shows the holding picture briefly" {
  var show =
    numbered_show_at(250, Settings { ..with_freeze, freeze: 1.96s, dwell: each(0s, 1s, 2s) })
  show.dump_all()
  expect show.airs_on(300) == :fresh(250)
  expect show.holds == [(250, 298, :frozen(74)), (299, 299, :holding)]
}

test "a lost frame doesn't flash the holding picture" {
  var show = numbered_show_at(250, Settings { ..with_freeze, floor: 7s })
  show.run_to(251, has_input: false)
  expect show.airs_on(424) == :fresh(249)
  expect show.airs_on(426) == :fresh(251)
  show.run_to(600)
  expect show.holds == [(425, 425, :frozen(249))]
}

test "a dropout and the cover after it share one freeze" {
  var show = numbered_show_at(250)
  show.run_to(500, has_input: false)
  expect show.airs_on(550) == :fresh(500)
  expect show.holds == [(425, 449, :frozen(249)), (450, 549, :holding)]
}

test "a program's last picture is frozen, and then the holding one stays up" {
  var show = numbered_show_at(250, Settings { ..with_freeze, floor: 0s })
  show.run_to(1000, has_input: false)
  expect show.holds == [(425, 449, :frozen(249)), (450, 999, :holding)]
}

test "a second cover has its own freeze" {
  var show = numbered_show_at(250)
  show.dump_all()
  show.run_to(310)
  expect show.dump_last(1.6s) is :in_time(_)
  expect show.airs_on(360) == :fresh(310)
  expect show.holds[2..] == [(320, 344, :frozen(u8.wrap(269))), (345, 359, :holding)]
}

test "commands during a cover don't start the freeze afresh" {
  var show = numbered_show_at(250)
  show.dump_all()
  show.run_to(260)
  show.rebuild()
  show.run_to(270)
  expect show.dump_last(200ms) is :in_time(_)
  expect show.airs_on(425) == :fresh(250)
  expect show.holds == [(250, 274, :frozen(74)), (275, 424, :holding)]
}

test "a picture that a late dump has named isn't frozen, and the next to air can be" {
  var show = numbered_show_at(250)
  expect show.dump(Stretch { from: 74, to: 250 }) == :late(175) and show.held_picture() == :holding
  expect show.airs_on(300) == :fresh(250)
  show.dump_all()
  show.run_to(310)
  expect show.holds == [(250, 299, :holding), (301, 309, :frozen(250))]
}

test "dumping the frozen picture takes it off the air at once" {
  var show = numbered_show_at(250)
  show.dump_all()
  show.run_to(260)
  expect show.dump(Stretch { from: 74, to: 75 }) == :late(0) and show.held_picture() == :holding
  expect show.airs_on(300) == :fresh(250)
  expect show.holds == [(250, 259, :frozen(74)), (260, 299, :holding)]
}

test "muting the frozen frame, or dumping those before it, leaves the freeze alone" {
  var show = numbered_show_at(250)
  show.dump_all()
  show.run_to(260)
  expect show.mute(Stretch { from: 74, to: 75 }) == :late(0)
  expect show.dump(Stretch { from: 0, to: 74 }) == :late(0)
  expect show.airs_on(300) == :fresh(250)
  expect show.holds == [(250, 274, :frozen(74)), (275, 299, :holding)]
}

const all_calm = Settings { ..with_freeze, calm: 5000, grain: 255 }

test "a frozen tick isn't a repeat for the spacing" {
  var show = numbered_show_at(250, Settings { ..all_calm, freeze: 5s })
  show.dump_all()
  expect show.airs_on(301) == :repeat(250)
  expect show.holds == [(250, 299, :frozen(74))]
}

test "a repeat doesn't use up any of the freeze that follows it" {
  var show = numbered_show_at(250, all_calm)
  show.dump_all()
  expect show.airs_on(301) == :repeat(250)
  show.dump_all()
  expect show.airs_on(352) == :fresh(302)
  expect show.holds[2..] == [(302, 326, :frozen(250)), (327, 351, :holding)]
}
