import test_tabs { css }
import ./helpers { finish, land_on, start }

with test_tabs

test "equalling the record isn't a new one" {
  tab = start()
  viewers = 1100 - 100 * land_on(tab, [:noun, :adjective]).size
  tab.store(:local, "best audience", "{viewers}")
  finish(tab)
  expect tab.texts(css(".record")) == ["Your record {viewers} viewers"]
}

test "another tab's record isn't announced as this run's" {
  set_time_limit(2m)
  tab = start()
  _ = land_on(tab, [:noun, :adjective])
  finish(tab)
  tab.store(:local, "best audience", "99000")
  expect tab.texts(css(".record")) == ["Your record 99,000 viewers"]
}

test "a run is a new record only if no tab has done better, even unheard" {
  set_time_limit(2m)
  tab = start()
  viewers = 1100 - 100 * land_on(tab, [:noun, :adjective]).size
  rival = viewers + each(-50, 50)
  tab.store(:local, "best audience", "{rival}", is_heard: each(true, false))
  finish(tab)
  expected = if viewers > rival { "New record {viewers}" } else { "Your record {rival}" }
  expect tab.texts(css(".record")) == ["{expected} viewers"]
}

test "a record is kept after a reload, and a worse run doesn't replace it" {
  set_time_limit(2m)
  tab = start()
  viewers = 1100 - 100 * land_on(tab, [:noun, :adjective]).size
  finish(tab)
  expect tab.texts(css(".record")) == ["New record {viewers} viewers"]

  tab.reload()
  tab.click("Make your own")
  finish(tab)
  expect tab.texts(css(".record")) == ["Your record {viewers} viewers"]
}
