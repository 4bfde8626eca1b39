// "Best from here", and sniffing out the best next stride.
import ./player { up }
import ./situations { after_a_late_turn, practicing_the_dash, practicing_the_manor }

test "a sniff chooses nothing, and stays until the next stride begins" {
  var player = practicing_the_dash()
  chosen = player.app.current_raid().next_stride()
  player.press("s")
  expect player.shows(["Best from here: 83  Sniff: short walk, one lane down "])
  expect player.app.current_raid().next_stride() == chosen
    and not player.app.current_raid().is_running

  player.press("3{up}pp")
  player.fast_forward(1m)
  expect player.shows(["Sniff: short walk, one lane down "])
  player.run_nonstop("ws2")
  expect player.scent() is none

  // One that's made in mid-stride outlasts that stride, if he sits.
  player.press("s ")
  player.fast_forward(1m)
  expect player.shows(["Sniff: long walk, one lane down "])
}

test "the best falls as soon as a poor stride begins, and the sniff goes on from there" {
  var player = practicing_the_dash()
  player.run_nonstop("wl1")
  player.press("s")
  expect player.app.current_raid().under_way?.ticks == 0
  expect player.shows(["Best from here: 58  Sniff: short trot, one lane up "])
  _ = player.follow_his_nose(58)
  expect player.wait_for_report().contains("Score    58 ")
}

test "with no way out in time, there's nothing to sniff, and running on gets him caught" {
  var player = after_a_late_turn("tm2 tm2 tm2", 3150ms)
  player.press("hs")
  expect player.shows(["No way out in time"]) and not player.shows(["Best"])
  expect player.scent() is none
  player.press(" ")
  _ = player.wait_for_report()
  expect player.shows(["Practice: Caught in the act", "No way out in time from your turn"])
}

test "in practice too, the best way gets him out on the clock's last tick" {
  var player = after_a_late_turn("tm2 tm2 tm2", 3600ms)
  player.press("h")
  expect player.follow_his_nose(-6) == "bl3 tl2 bl2"
  expect player.wait_for_report().contains("Out with 0:00 to spare")
    and player.shows(["Score    -6 "])
}

test "a last stride that will be too late shows no way out as it begins" {
  var player = after_a_late_turn("tm2 tm2 tm2", 3600ms)
  player.press("h")
  player.run_nonstop("bl3 tl2 bm2")
  expect player.shows(["No way out in time", "Last stride!"])
}

test "in the Manor, following every sniff takes 27 strides and scores 120" {
  var player = practicing_the_manor()
  player.press("s")
  expect player.shows(["Sniff: medium walk, one lane down "])
  expect player.follow_his_nose(120).words().count() == 27
  _ = player.wait_for_report()
  expect player.shows(["Snacks  210 ", "Prints  -90 ", "Score   120 "])
}
