import ./model
import ./samples { RandomGames, groups_in, results_of }

fn reveals(text: Str) -> Bool { reveals_advantage(groups_in(text)[0]) }

test reveals {
  "A,1,B,0; A,3,B,0"                   => false
  "A,1,B,0; B,1,A,0"                   => true
  "A,1,B,0; A,1,B,0,neutral"           => true
  "A,1,B,0,neutral; B,1,A,0,neutral"   => false
  "A,1,B,0; B,1,C,0; A,1,C,0"          => true
  "A,1,B,0; B,1,C,0,neutral; A,1,C,0"  => false
  "A,1,C,0; A,2,D,0; B,3,C,0; B,9,D,0" => false
}

test "a group reveals one just if the textbook's equations have only one answer" (
  games: RandomGames,
) {
  results = results_of(games)
  expect groups.split(results).any(group => reveals_advantage(group))
    == (model.solve(results).home_advantage is not none)
}
