import test_tabs { open_tab }
import ./rules/helpers { cactus_link }

with test_tabs

test "nothing that's pressed at random makes the page panic" {
  set_time_limit(2m)
  tab = open_tab(each("/", "/?bulletin=pig-weds-nasa-again", "/?bulletin={cactus_link}"))
  tab.set_frame_rate(10)
  tab.run_random_steps(60)
}
