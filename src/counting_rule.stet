// Which ratings count on a page, and what its figures then have to be. This is only for claims, and
// figures.stet is proved to follow it.
import ./catalog { BuildId, Code, Origin }
import ./figures { Share, Summary }
import ./lending
import ./matching
import ./posts { build_in, owner_in, quality_in, Rating, RatingKey }
import ./state { State }
import ./tally { Vote }

// Both are worked out from the votes that count, and the second from just those of the same parts.
pub spec fn are_true(
  all: Summary,
  same_parts: Summary,
  state: State,
  page: BuildId,
  quality: Code,
) -> Bool {
  any votes: [Vote] {
    are_counted(votes, state, page, quality)
      and adds_up(all, votes, state, page, quality)
      and adds_up(same_parts, votes.filter(vote => vote.same_parts), state, page, quality)
  }
}

spec fn adds_up(
  summary: Summary,
  votes: [Vote],
  state: State,
  page: BuildId,
  quality: Code,
) -> Bool {
  summary.owners == votes.size
    and tally.is_average(summary.average, votes)
    and tally.is_histogram(summary.stars, votes)
    and are_shares(summary.sources, votes, state, page, quality)
}

// Each kind of machine that has votes is named once, with how many it has, and no other is.
spec fn are_shares(
  shares: [Share],
  votes: [Vote],
  state: State,
  page: BuildId,
  quality: Code,
) -> Bool {
  (every share in shares {
    any vote in votes {
      lending.describes(share.source, state, vote.origin, page, quality)
        and share.owners == votes.count(other => other.origin == vote.origin)
    }
  })
    and (every vote in votes {
      any share in shares {
        lending.describes(share.source, state, vote.origin, page, quality)
      }
    })
    and every i in 0..shares.size {
      every j in 0..i { shares[i].source != shares[j].source }
    }
}

// There's one vote for each owner who has a rating that applies to the page, and no others.
pub spec fn are_counted(votes: [Vote], state: State, page: BuildId, quality: Code) -> Bool {
  votes.all_distinct(vote => vote.owner)
    and (every vote in votes { is_cast(vote, state, page, quality) })
    and every key: RatingKey {
      if rating_on(state, key, page, quality) is some(rating) {
        any vote in votes {
          vote.owner == owner_in(key)
            and stands_for(vote, rating.origin(key), rating.sequence, state, page, quality)
        }
      }
    }
}

// Whether a vote may count in place of its owner's rating of `other`. The page's own parts come
// first, then its own model, and then the later rating. Neither's stars come into it.
spec fn stands_for(
  vote: Vote,
  other: Origin,
  sequence: Str,
  state: State,
  page: BuildId,
  quality: Code,
) -> Bool {
  has_same_parts = matching.is_equivalent(state, vote.origin, page, quality)
  if has_same_parts != matching.is_equivalent(state, other, page, quality) { return has_same_parts }

  match (vote.origin.build.model == page.model, other.build.model == page.model) {
    (true, false) => true
    (false, true) => false
    else => vote.sequence >= sequence
  }
}

// The rating with this key, if there's one and it applies to the page.
pub spec fn rating_on(state: State, key: RatingKey, page: BuildId, quality: Code) -> Rating? {
  rating = state.ratings.row(key) else return none
  if quality_in(key) == quality and lending.applies(state, rating.origin(key), page, quality) {
    rating
  } else {
    none
  }
}

// It's a saved rating that applies to the page, and it's truly marked.
pub spec fn is_cast(vote: Vote, state: State, page: BuildId, quality: Code) -> Bool {
  vote.same_parts == matching.is_equivalent(state, vote.origin, page, quality)
    and vote.is_borrowed == (vote.origin.build.model != page.model)
    and any key: RatingKey {
      rating_on(state, key, page, quality) is some(rating) and is_vote_for(vote, key, rating)
    }
}

pub spec fn is_vote_for(vote: Vote, key: RatingKey, rating: Rating) -> Bool {
  vote.owner == owner_in(key)
    and vote.origin.build == build_in(key)
    and vote.origin.repairs == rating.repairs
    and vote.stars == rating.stars
    and vote.sequence == rating.sequence
}
