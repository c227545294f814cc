import ./helpers { cactus_route, cactus_seed, play_moves, play_route }
import ./writer { Seed }

test "the lead counts the rival's viewers on each line that's been reached, even by a miss" {
  rival = Recording.of(play_route(cactus_seed, cactus_route))
  (route, expected) = each(
    ("", 0),
    ("_", -500),
    ("ZEUS", 200),
    ("ZEUS BANS NASA", 400),
    ("ZEUS BANS NASA SOGGY", -400),
    ("CACTUS BANS WIZARD BUT SNAIL SUES SOCK OVERNIGHT. CLOWN", 1200),
    ("CACTUS BANS WIZARD BUT SNAIL SUES SOCK OVERNIGHT. CLOWN _", 1000),
  )
  expect lead(play_route(cactus_seed, route), rival) == expected
}

test "a run that copies its rival is level all the way" (seed: Seed, moves: [u8; 12], done: u8) {
  rival = Recording.of(play_moves(seed, moves))
  expect lead(play_moves(seed, moves[..Int(done) % 13]), rival) == 0
}

test "the outcome compares the final audiences" {
  rival = Recording.of(play_route(cactus_seed, cactus_route))
  (route, expected) = each(
    ("", Outcome.lost(4800)),
    ("ZEUS BANS NASA SOGGY MAYBE?", Outcome.lost(2200)),
    ("CACTUS BANS WIZARD BUT SNAIL SUES SOCK OVERNIGHT. CLOWN", Outcome.won(1000)),
    (cactus_route, Outcome.dead_heat),
  )
  expect outcome(play_route(cactus_seed, route), rival) == expected
}
