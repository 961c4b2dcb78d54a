// Works out a section's `rating` and `same_parts_rating` from the ratings that apply to its page.
import json { Json }
import ./catalog { Origin }
import ./counting_rule { are_counted, are_true, is_cast, is_vote_for, rating_on }
import ./lending { Scope, Source }
import ./matching
import ./posts { build_in, owner_in, quality_in, Rating, RatingKey }
import ./state { State }
import ./tally { Average, Vote }

// `sources` says how many of the owners rated each build with each list of repairs, so a borrowed
// rating names those too.
pub data Summary { owners: Int, average: Average?, stars: List<Int>, sources: List<Share> }
pub Summary is Json { writes_null = true }
pub data Share { source: Source, owners: Int }

// Returns a section's `rating` and its `same_parts_rating`.
pub fn summaries(state: State, scope: Scope) -> (Summary, Summary) {
  claim if scope.is_true_of(state) {
    are_true(result.0, result.1, state, scope.page, scope.quality)
  }

  // An owner who rated the same parts is always counted by them, so the second misses nobody.
  counted = counted_votes(state, scope)
  (Summary(counted, scope), Summary(counted.filter(vote => vote.same_parts), scope))
}

fn Summary.new(votes: [Vote], scope: Scope) -> Summary {
  Summary {
    owners: votes.size,
    average: tally.average(votes),
    stars: tally.histogram(votes),
    sources: shares_of(votes, scope),
  }
}

// How many of the votes are about each kind of machine that has any. They're sorted, so that their
// order says nothing about who voted.
fn shares_of(votes: [Vote], scope: Scope) -> List<Share> {
  claim every share in result {
    any vote in votes {
      scope.sources.get(vote.origin) == some(share.source)
        and share.owners == votes.count(other => other.origin == vote.origin)
    }
  }

  claim every vote in votes {
    any share in result { scope.sources.get(vote.origin) == some(share.source) }
  }

  claim if every origin, source in scope.sources {
    source.model == origin.build.model
      and source.build == origin.build.build
      and source.repairs == origin.repairs
  } {
    every i in 0..result.size {
      every j in 0..i { result[i].source != result[j].source }
    }
  }

  by_origin = votes.group_by(vote => vote.origin)
  prove every origin, group in by_origin {
    identical(group, votes.filter(vote => vote.origin == origin))
  }

  prove every origin, group in by_origin {
    group.size == votes.count(vote => vote.origin == origin)
  }

  prove every origin, group in by_origin { votes.has(group[0]) and group[0].origin == origin }
  origins = by_origin.keys().sorted()
  prove every origin in origins { by_origin.has(origin) }
  prove every vote in votes { origins.has(vote.origin) }
  prove origins.all_distinct(origin => origin)
  origins.map(origin => Share { source: scope.sources[origin], owners: by_origin[origin].size })
}

fn counted_votes(state: State, scope: Scope) -> List<Vote> {
  claim if scope.is_true_of(state) { are_counted(result, state, scope.page, scope.quality) }

  // What an owner said of a page's parts is never replaced by what they said of others.
  claim if scope.is_true_of(state) {
    every vote in result {
      every key: RatingKey {
        if owner_in(key) == vote.owner
            and rating_on(state, key, scope.page, scope.quality) is some(rating)
            and matching.is_equivalent(state, rating.origin(key), scope.page, scope.quality) {
          matching.is_equivalent(state, vote.origin, scope.page, scope.quality)
        }
      }
    }
  }

  tally.one_each(votes_in(state, scope))
}

// Every rating in the scope, high or low, and no others.
//
// They're gathered in two ways, for speed. A rating's key has its build, so those of a build as
// built are one range of keys, and the builds outside the scope are never read. But a key can't
// hold repairs, and reading that range for each list of them would read it over and over. So the
// ratings of repaired machines come from one pass over their index.
fn votes_in(state: State, scope: Scope) -> List<Vote> {
  claim if scope.is_true_of(state) {
    every vote in result { is_cast(vote, state, scope.page, scope.quality) }
  }

  claim if scope.is_true_of(state) {
    every key: RatingKey {
      if rating_on(state, key, scope.page, scope.quality) is some(rating) {
        any vote in result { is_vote_for(vote, key, rating) }
      }
    }
  }

  var votes = repaired_votes(state, scope)
  for origin, source in scope.sources {
    invariant if scope.is_true_of(state) {
      every key: RatingKey {
        if rating_on(state, key, scope.page, scope.quality) is some(rating)
            and (rating.repairs.size > 0 or not _rest.has(rating.origin(key))) {
          any vote in votes { is_vote_for(vote, key, rating) }
        }
      }
    }

    if origin.repairs.is_empty() { votes.append(as_built_votes(state, scope, origin, source)) }
  }

  votes
}

fn as_built_votes(state: State, scope: Scope, origin: Origin, source: Source) -> List<Vote> {
  claim if scope.is_true_of(state)
      and scope.sources.get(origin) == source
      and origin.repairs.size == 0 {
    every vote in result { is_cast(vote, state, scope.page, scope.quality) }
  }

  claim every key: RatingKey {
    if quality_in(key) == scope.quality
        and build_in(key) == origin.build
        and state.ratings.row(key) is some(rating)
        and rating.repairs.size == 0 {
      any vote in result { is_vote_for(vote, key, rating) }
    }
  }

  rows = state.ratings.all().under((scope.quality, origin.build)).to_list()
  prove every (key, rating) in rows {
    quality_in(key) == scope.quality
      and build_in(key) == origin.build
      and identical(state.ratings.row(key), some(rating))
  }

  prove every (key, rating) in rows {
    if rating.repairs.size == 0 and origin.repairs.size == 0 {
      identical(rating.origin(key), origin)
    }
  }

  prove every (key, rating) in rows { is_vote_for(to_vote(key, rating, source), key, rating) }

  rows.filter_map(((key, rating)) => {
    if rating.repairs.is_empty() { to_vote(key, rating, source) } else { none }
  })
}

fn repaired_votes(state: State, scope: Scope) -> List<Vote> {
  claim if scope.is_true_of(state) {
    every vote in result { is_cast(vote, state, scope.page, scope.quality) }
  }

  claim if scope.is_true_of(state) {
    every key: RatingKey {
      if rating_on(state, key, scope.page, scope.quality) is some(rating)
          and rating.repairs.size > 0 {
        any vote in result { is_vote_for(vote, key, rating) }
      }
    }
  }

  state.ratings
    .all_with_key(it => it.repaired, scope.quality)
    .to_list()
    .filter_map(((key, rating)) => {
      to_vote(key, rating, try scope.sources.get(rating.origin(key)))
    })
}

fn to_vote(key: RatingKey, rating: Rating, source: Source) -> Vote {
  Vote {
    owner: owner_in(key),
    origin: rating.origin(key),
    same_parts: source.same_parts,
    is_borrowed: source.borrowed,
    sequence: rating.sequence,
    stars: rating.stars,
  }
}
