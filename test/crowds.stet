// No subscribers hold up the feed, however many there are and whatever keeps them busy. Each case
// draws a crowd, in which every connection is busy in one of the ways that the case allows.
import random
import ./steady_feed { Team, loop_pattern }

const max_kept = 99  // beside the modest one

type Work = matching | keeping | resending

fn random_team(name: Str, work: Work, edit rng: random.Rng) -> Team {
  pattern = [loop_pattern, "arrived THEN NO left WITHIN 2s", "arrived"][rng.below(3)]
  match work {
    :matching => Team {
      commands: List.filled_by([1, 1, 2, 32][rng.below(4)], i => "SUBSCRIBE s{i} {pattern}"),
    }
    :keeping => Team { commands: ["KEEP {name} {pattern}"] }
    :resending => Team { commands: ["KEEP {name} arrived"], repeated: "RESUME {name} 0\n" }
  }
}

fn check_crowd(size: Int, allowed: [Work], modest_verb: Str) {
  var rng = random.new(size), teams = List<Team>()
  for at in 0..size {
    work: Work = if at < max_kept { allowed[rng.below(allowed.size)] } else { :matching }
    teams.push(random_team("k{at}", work, edit rng))
  }

  steady_feed.check_beside(teams, 6, modest_verb)
}

fn main() {
  check_crowd(60, [:matching], "KEEP")
  check_crowd(90, [:resending], "SUBSCRIBE")
  check_crowd(99, [:keeping], "KEEP")
  check_crowd(200, Work.all, "SUBSCRIBE")
}
