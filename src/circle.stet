// Ranks within a small circle, such as a player and their friends.
import ./rankings { Entry }

// `rank` is on the whole board, and `circle_rank` is within the circle.
pub data CircleEntry { circle_rank: Int, rank: Int, name: Text, points: Int }

fn rank_in(circle: [Entry], points: Int) -> Int { 1 + circle.count(other => other.points > points) }

// The highest points rank first, and the next rank skips by the size of a tie.
pub proof fn ranks_skip_ties(circle: [Entry], higher: Int, lower: Int) {
  claim if circle.all(entry => entry.points <= higher) { rank_in(circle, higher) == 1 }
  claim if lower < higher and circle.all(entry => not (lower < entry.points < higher)) {
    rank_in(circle, lower)
      == rank_in(circle, higher) + circle.count(entry => entry.points == higher)
  }
}

pub fn ranked(circle: [Entry]) -> List<CircleEntry> {
  claim result.size == circle.size
  claim every entry in result { entry.circle_rank == rank_in(circle, entry.points) }

  circle.sorted_by(entry => (entry.rank, entry.name[..])).map(entry => CircleEntry {
    circle_rank: rank_in(circle, entry.points),
    rank: entry.rank,
    name: entry.name,
    points: entry.points,
  })
}
