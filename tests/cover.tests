// Checks covers, rebuilds and the countdown on the show.
import airdelay { Settings, Stretch }
import ./show { Show, shot, silence, speech, usual }

const with_floor = Settings { ..usual, floor: 2s }
const no_floor = Settings { ..usual, floor: 0s }

test "a dump of everything is covered until the floor is back" {
  (floor, back, protection) = each((2s, 300, 2s), (1961ms, 300, 2s), (10s, 425, 7s))
  var show = Show.at(250, Settings { ..usual, floor })
  show.dump_all()
  expect show.airs_on(back) == :fresh(250)
  expect show.holds == [(250, back - 1, :holding)] and show.delay.protection() == protection
}

test "by default there's no floor, and the program goes out live" {
  var show = Show.at(250)
  show.dump_all()
  expect show.airs_on(250) == :fresh(250)
}

test "a second dump is in time, and its cover falls on the cut" {
  var show = Show.at(250, with_floor)
  show.dump_all()
  show.run_to(310)
  expect show.dump_last(1.6s) == :in_time(40)
  for tick in 310..=319 { expect show.airs_on(tick) == :fresh(tick - 50) }
  expect show.airs_on(360) == :fresh(310)
  expect show.holds == [(250, 299, :holding), (320, 359, :holding)]
}

test "a dump that leaves just the floor isn't covered" {
  var show = Show.at(250, with_floor)
  _ = show.dump_last(5s)
  expect show.airs_on(299) == :fresh(124)
  expect show.airs_on(300) == :fresh(250)
  expect show.holds == []
}

test "the frame after a dropout waits for the floor, even if it's the program's last" {
  (floor, back) = each((2s, 550), (200ms, 505))
  var show = Show.at(250, Settings { ..usual, floor })
  show.run_to(500, has_input: false)
  show.run_to(501)
  show.run_to(back + 1, has_input: each(true, false))
  expect show.aired[424] == :fresh(249) and show.aired[back] == :fresh(500)
  expect show.holds == [(425, back - 1, :holding)]
}

test "dumps and mutes work during a cover" {
  var show = Show.at(250, with_floor)
  show.dump_all()
  show.run_to(275)
  expect show.dump_last(1s) == :in_time(25)
  show.run_to(280)
  expect show.mute(show.delay.last(200ms)) == :in_time(5)

  // Muted frames are quiet, so ticks 326 and 331 are repeats.
  for (tick, number) in [(325, 275), (327, 276), (328, 277), (329, 278), (330, 279), (332, 280)] {
    expect show.airs_on(tick) == :fresh(number)
    expect show.delay.output().sound == [if number < 280 { 0 } else { 5000 }]
  }

  expect show.holds == [(250, 324, :holding)]
}

test "a cover repeats nothing, and then repeats win back the rest" {
  var show = Show.at(250, with_floor, silence)
  show.dump_all()
  expect show.airs_on(300) == :fresh(250)
  expect show.airs_on(301) == :repeat(250)
  show.run_to(922)
  expect show.delay.protection() == 7s
  show.run_to(1000)
  expect show.holds == [(250, 299, :holding)]
  expect show.repeats.map(repeat => repeat.tick) == List.filled_by(125, i => 301 + 5 * i)
}

test "a cover spends no patience" {
  var show = Show.at(250, with_floor)
  show.dump_all()
  show.run_to(400)
  expect show.repeats.map(repeat => repeat.tick) == [301 + 75]
}

test "a dump of one frame more than the floor allows is covered for the whole dwell" {
  var show = Show.at(250, each(with_floor, Settings { ..with_floor, dwell: 961ms }))
  _ = show.dump_last(5.04s)
  expect show.airs_on(324) == :fresh(250)
  expect show.holds == [(299, 323, :holding)] and show.delay.protection() == 2.96s
}

test "a frame that has waited the whole delay airs, whatever the dwell" {
  var show = Show.at(250, Settings { ..usual, floor: 7s, dwell: each(1s, 1_000_000h) })
  _ = show.dump_last(200ms)
  expect show.airs_on(425) == :fresh(250)
  show.run_to(500)
  expect show.holds == [(420, 424, :holding)]
}

test "at the floor, one lost frame brings up the holding frame for the whole dwell" {
  var show = Show.at(250, with_floor)
  show.dump_all()
  show.run_to(310)
  show.run_to(311, has_input: false)
  expect show.airs_on(385) == :fresh(311)
  expect show.holds == [(250, 299, :holding), (360, 384, :holding)]
}

test "ticks with nothing waiting count toward the dwell" {
  var show = Show.at(250, Settings { ..usual, floor: 200ms })
  show.dump_all()
  show.run_to(260, has_input: false)
  expect show.airs_on(275) == :fresh(260)
  expect show.holds == [(250, 274, :holding)]
}

test "a tick whose frame a late dump withdrew doesn't count toward the dwell" {
  var show = Show.at(250, Settings { ..usual, floor: 200ms })
  expect show.dump_last(8s) == :late(175) and show.delay.output().source is :holding
  expect show.airs_on(275) == :fresh(250)
}

test "a tick with nothing waiting starts no cover, so it can still repeat" {
  var show = Show.at(250, with_floor, silence)
  show.receive(shot(0))
  show.dump_all()
  show.run_to(251, has_input: false)
  expect show.airs_on(301) == :fresh(251)
  expect show.repeats.map(repeat => repeat.tick) == [250]
  expect show.holds == [(251, 300, :holding)]
}

test "a rebuild covers every cut until a newer frame has aired, and then it's over" {
  var show = Show.at(250, no_floor)
  _ = show.dump(Stretch { from: 100, to: 110 })
  _ = show.dump_last(3s)
  show.rebuild()
  expect show.delay.output().source == :fresh(74)
  expect show.airs_on(425) == :fresh(250)
  expect show.repeats.map(repeat => repeat.tick) == [] and show.delay.protection() == 7s

  show.run_to(500)
  _ = show.dump_last(3s)
  expect show.airs_on(600) == :fresh(500)
  expect show.holds == [(275, 284, :holding), (350, 424, :holding)]
}

test "a rebuild covers a cut that's made after it" {
  var show = Show.at(250, no_floor)
  show.rebuild()
  show.run_to(300)
  _ = show.dump_last(3s)
  expect show.airs_on(475) == :fresh(300)
  expect show.holds == [(400, 474, :holding)]
}

test "a second rebuild counts from its own moment, even within a tick" {
  var show = Show.at(250, no_floor)
  show.rebuild()
  show.run_to(300)
  show.receive(shot(speech))
  show.rebuild()
  show.run_to(310, has_input: false)
  expect show.airs_on(485) == :fresh(310)
  expect show.aired[475] == :fresh(300) and show.holds == [(476, 484, :holding)]
}

test "a resume calls a rebuild off, and leaves the floor and the dwell" {
  (floor, resumed, back) = each((2s, 260, 300), (0s, 260, 275), (2s, 350, 350))
  var show = Show.at(250, Settings { ..usual, floor })
  show.dump_all()
  show.rebuild()
  show.run_to(resumed)
  show.resume()
  expect show.delay.output().source is :holding
  expect show.airs_on(back) == :fresh(250)
  expect show.holds == [(250, back - 1, :holding)]
  expect show.delay.protection() == (back - 250) * 40ms
}

test "the program's first frame waits the whole delay, even after a resume" {
  var show = Show.at(10, with_floor)
  if each(false, true) { show.rebuild() }
  show.resume()
  expect show.delay.countdown() == 6.6s
  expect show.airs_on(175) == :fresh(0)
}

test "a tick with nothing waiting doesn't end a cover" {
  var show = Show.at(250, no_floor)
  show.dump_all()
  show.rebuild()
  show.run_to(255)
  show.dump_all()
  show.resume()
  show.run_to(260, has_input: false)
  expect show.airs_on(275) == :fresh(260)
}

test "the countdown runs from a cover's first tick to its last" {
  var show = Show.at(250, with_floor)
  show.dump_all()
  expect show.delay.countdown() is none
  show.run_to(251)
  expect show.delay.countdown() == 1.96s
  show.run_to(300)
  expect show.delay.countdown() == 0s
  show.run_to(301)
  expect show.delay.countdown() is none
}

test "the countdown follows a rebuild and a resume" {
  var show = Show.at(250, with_floor)
  show.dump_all()
  show.rebuild()
  show.run_to(251)
  expect show.delay.countdown() == 6.96s
  show.run_to(260)
  show.resume()
  expect show.delay.countdown() == 1.6s
}

test "after a late dump, the countdown knows whether a cover is about to start" {
  (to, countdown, back) = each((200, 0s, 250), (201, 1s, 275), (240, 1.6s, 290))
  var show = Show.at(250, with_floor)
  expect show.dump(Stretch { from: 74, to }) is :late(_)
  expect show.delay.countdown() == countdown
  expect show.airs_on(back) == :fresh(to)
}
