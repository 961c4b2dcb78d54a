// Adds up ratings, so that each owner counts once.
import ./catalog { Origin }

pub type Stars = Int where 1 <= it <= 5, "must be 1 to 5"
pub type Average = Decimal(2)

// One rating that applies to a page. A later one has a greater `sequence`.
pub data Vote {
  owner: Text,
  origin: Origin,
  same_parts: Bool,
  is_borrowed: Bool,
  sequence: Text,
  stars: Stars,
}

// Returns each owner's highest-ranking vote.
pub fn one_each(votes: [Vote]) -> List<Vote> {
  claim every chosen in result { votes.has(chosen) }
  claim every vote in votes {
    any chosen in result { chosen.owner == vote.owner and not vote.outranks(chosen) }
  }

  // Nobody gets a second vote by owning a second machine, or by repairing one.
  claim every i in 0..result.size {
    every j in 0..i { result[i].owner != result[j].owner }
  }

  var best = Map<Text, Vote>()
  for done, vote in votes {
    invariant every owner, chosen in best { chosen.owner == owner and votes.has(chosen) }
    invariant every seen in votes[..done] {
      best.get(seen.owner) is some(chosen) and not seen.outranks(chosen)
    }

    if best.get(vote.owner) is some(earlier) and not vote.outranks(earlier) { continue }
    best[vote.owner] = vote
  }

  best.values()
}

// The page's own parts come first, then its own model, and then the later rating.
pub fn Vote.outranks(self, other: Vote) -> Bool {
  if @same_parts != other.same_parts { return @same_parts }
  if @is_borrowed != other.is_borrowed { other.is_borrowed } else { @sequence > other.sequence }
}

// A low rating has the same chance to count as a high one.
pub proof fn stars_never_decide(vote: Vote, other: Vote, stars: Stars, other_stars: Stars) {
  claim vote.outranks(other)
    == Vote { ..vote, stars }.outranks(Vote { ..other, stars: other_stars })
}

// How many gave one star, two stars, and so on.
pub fn histogram(votes: [Vote]) -> List<Int> {
  claim is_histogram(result, votes)

  // No vote is lost, or counted under two numbers of stars.
  claim result.sum() == votes.size

  List.filled_by(5, at => votes.count(vote => vote.stars == at + 1))
}

// This is none if there are no votes.
pub fn average(votes: [Vote]) -> Average? {
  claim is_average(result, votes)
  claim if result is some(mean) { 100 <= mean.units <= 500 }

  Average.from_ratio(votes.sum(vote => Int(vote.stars)), votes.size, :half_even)
}

// ## For claims

pub spec fn is_histogram(counts: [Int], votes: [Vote]) -> Bool {
  counts.size == 5 and every stars in 1..=5 {
    counts[stars - 1] == votes.count(vote => vote.stars == stars)
  }
}

// It's the nearest hundredth to the mean, or the even one of two that are as near.
pub spec fn is_average(shown: Average?, votes: [Vote]) -> Bool {
  mean = shown else return votes.size == 0
  error = (mean.units * votes.size - 100 * votes.sum(vote => Int(vote.stars))).abs()
  votes.size > 0 and (2 * error < votes.size or (2 * error == votes.size and mean.units % 2 == 0))
}
