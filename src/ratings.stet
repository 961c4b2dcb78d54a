// Owners' ratings of one quality of a machine.
import error
import json { Json }
import server/http { Request, Response, SignedIn }
import server/saved_state
import server/verbs { Verbs }
import ./catalog { BuildId, BuildNumber, Code, Origin, Repairs }
import ./lending { Scope, Source }
import ./machines
import ./matching
import ./paging { Listing, Wanted }
import ./posts { Rating, RatingKey }
import ./state { database, State }
import ./tally { Average, Stars, Vote }

pub fn add_routes(edit router: http.Router<Text>) {
  router.write("PUT /me/ratings/:model/:build/:quality", rate)
  router.write("DELETE /me/ratings/:model/:build/:quality", delete)
  router.read("GET /me/ratings", list_own)
}

data NewRating is Json { stars: Stars }

fn rate(
  caller: SignedIn<Text>,
  request: Request,
  model: Code,
  build: BuildNumber,
  quality: Code,
  new: NewRating,
) -> Response {
  database.write(request, caller, (state, tx) => {
    // An owner's rating is accepted whatever its stars, which play no part in its sequence.
    claim succeeds
      == ((old state).qualities.has(quality)
        and (old state).owns(tx.user_id, BuildId { model, build }))
    claim if succeeds {
      any saved_state.Tx.new_id(_) returned sequence {
        (old state).machine(tx.user_id, BuildId { model, build }) is some(origin)
          and saves_only(state, old state, (quality, origin.build, tx.user_id), Rating {
            stars: new.stars,
            sequence,
            repairs: origin.repairs,
          })
      }
    }

    id = BuildId { model, build }
    if not state.qualities.has(quality) { fail error.not_found() }
    repairs = machines.owned(state, tx.user_id, id).repairs

    rating = Rating { stars: new.stars, sequence: tx.new_id(), repairs }
    save(edit state, (quality, id, tx.user_id), rating)
    http.empty(204)
  })
}

// The quality, build and owner, which all of one machine's ratings of that quality share.
type Rated = (Code, BuildId, Text)

fn save(edit state: State, rated: Rated, rating: Rating) {
  claim saves_only(state, old state, rated, rating)

  earlier = state.ratings.all().under(rated).to_list()
  if earlier.first_where(((_, other)) => other.repairs == rating.repairs) is some((key, _)) {
    prove state.ratings.row(key)?.repairs == rating.repairs
    prove key == (rated.0, rated.1, rated.2, key.3)
    state.ratings.put(key, rating)
    prove state.ratings.row((rated.0, rated.1, rated.2, key.3)) == some(rating)
  } else {
    state.ratings.insert((rated.0, rated.1, rated.2, earlier.size), rating)
  }
}

// The rating takes the place of the one that has the same repairs, if any, and of no other.
spec fn saves_only(after: State, before: State, rated: Rated, rating: Rating) -> Bool {
  (quality, build, owner) = rated
  any number: Int {
    after.ratings.row((quality, build, owner, number)) == some(rating)
      and after.ratings.differs_only_at(before.ratings, (quality, build, owner, number))
      and match before.ratings.row((quality, build, owner, number)) {
        some(replaced) => replaced.repairs == rating.repairs
        none => every other: Int {
          before.ratings.row((quality, build, owner, other))?.repairs != rating.repairs
        }
      }
  }
}

// This removes the rating for every list of repairs, so their numbers never have a gap.
fn delete(
  caller: SignedIn<Text>,
  request: Request,
  model: Code,
  build: BuildNumber,
  quality: Code,
) -> Response {
  database.write(request, caller, (state, tx) => {
    claim if succeeds {
      every key: RatingKey {
        state.ratings.row(key)
          == if (key.0, key.1, key.2) == (quality, BuildId { model, build }, tx.user_id) {
            none
          } else {
            (old state).ratings.row(key)
          }
      }
    }

    rated = (quality, BuildId { model, build }, tx.user_id)
    if state.ratings.remove_range(:under(rated)).is_empty() { fail error.not_found() }
    http.empty(204)
  })
}

data OwnRating is Json { model: Text, build: Int, repairs: Repairs, quality: Text, stars: Int }

fn list_own(caller: SignedIn<Text>, request: Request, wanted: Wanted) -> Listing<OwnRating> {
  database.read(request, state => {
    rows = state.ratings.all_with_key(it => it.author, caller.id)
    Listing(rows.page(wanted.from, wanted.limit, ((quality, id, _, _), rating) => {
      OwnRating {
        model: id.model,
        build: id.build,
        repairs: rating.repairs,
        quality,
        stars: rating.stars,
      }
    }))
  })
}

// ## On a page

// `sources` says how many of the owners rated each build with each list of repairs, so a borrowed
// rating names those too.
pub data Summary { owners: Int, average: Average?, stars: List<Int>, sources: List<Share> }
pub Summary is Json { writes_null = true }
pub data Share { source: Source, owners: Int }

// Returns a section's `rating` and its `same_parts_rating`.
pub fn summaries(state: State, scope: Scope) -> (Summary, Summary) {
  claim if scope.is_true_of(state) {
    are_true(result.0, result.1, state, scope.page, scope.quality)
  }

  // An owner who rated the same parts is always counted by them, so the second misses nobody.
  counted = counted_votes(state, scope)
  (Summary(counted, scope), Summary(counted.filter(vote => vote.same_parts), scope))
}

fn Summary.new(votes: [Vote], scope: Scope) -> Summary {
  Summary {
    owners: votes.size,
    average: tally.average(votes),
    stars: tally.histogram(votes),
    sources: shares_of(votes, scope),
  }
}

// How many of the votes are about each kind of machine that has any. They're sorted, so that their
// order says nothing about who voted.
fn shares_of(votes: [Vote], scope: Scope) -> List<Share> {
  claim every share in result {
    any vote in votes {
      scope.sources.get(vote.origin) == some(share.source)
        and share.owners == votes.count(other => other.origin == vote.origin)
    }
  }

  claim every vote in votes {
    any share in result { scope.sources.get(vote.origin) == some(share.source) }
  }

  claim if every origin, source in scope.sources {
    source.model == origin.build.model
      and source.build == origin.build.build
      and source.repairs == origin.repairs
  } {
    every i in 0..result.size {
      every j in 0..i { result[i].source != result[j].source }
    }
  }

  by_origin = votes.group_by(vote => vote.origin)
  prove every origin, group in by_origin {
    identical(group, votes.filter(vote => vote.origin == origin))
  }

  prove every origin, group in by_origin {
    group.size == votes.count(vote => vote.origin == origin)
  }

  prove every origin, group in by_origin { votes.has(group[0]) and group[0].origin == origin }
  origins = by_origin.keys().sorted()
  prove every origin in origins { by_origin.has(origin) }
  prove every vote in votes { origins.has(vote.origin) }
  prove origins.all_distinct(origin => origin)
  origins.map(origin => Share { source: scope.sources[origin], owners: by_origin[origin].size })
}

fn counted_votes(state: State, scope: Scope) -> List<Vote> {
  claim if scope.is_true_of(state) { are_counted(result, state, scope.page, scope.quality) }

  // What an owner said of a page's parts is never replaced by what they said of others.
  claim if scope.is_true_of(state) {
    every vote in result {
      every key: RatingKey {
        if key.2 == vote.owner
            and rating_on(state, key, scope.page, scope.quality) is some(rating)
            and matching.is_equivalent(state, rating.origin(key), scope.page, scope.quality) {
          matching.is_equivalent(state, vote.origin, scope.page, scope.quality)
        }
      }
    }
  }

  tally.one_each(votes_in(state, scope))
}

// Every rating in the scope, high or low, and no others.
fn votes_in(state: State, scope: Scope) -> List<Vote> {
  claim if scope.is_true_of(state) {
    every vote in result { is_cast(vote, state, scope.page, scope.quality) }
  }

  claim if scope.is_true_of(state) {
    every key: RatingKey {
      if rating_on(state, key, scope.page, scope.quality) is some(rating) {
        any vote in result { is_vote_for(vote, key, rating) }
      }
    }
  }

  var votes = repaired_votes(state, scope)
  for origin, source in scope.sources {
    invariant if scope.is_true_of(state) {
      every key: RatingKey {
        if rating_on(state, key, scope.page, scope.quality) is some(rating)
            and (rating.repairs.size > 0 or not _rest.has(rating.origin(key))) {
          any vote in votes { is_vote_for(vote, key, rating) }
        }
      }
    }

    if origin.repairs.is_empty() { votes.append(as_built_votes(state, scope, origin, source)) }
  }

  votes
}

fn as_built_votes(state: State, scope: Scope, origin: Origin, source: Source) -> List<Vote> {
  claim if scope.is_true_of(state)
      and scope.sources.get(origin) == source
      and origin.repairs.size == 0 {
    every vote in result { is_cast(vote, state, scope.page, scope.quality) }
  }

  claim every key: RatingKey {
    if key.0 == scope.quality
        and key.1 == origin.build
        and state.ratings.row(key) is some(rating)
        and rating.repairs.size == 0 {
      any vote in result { is_vote_for(vote, key, rating) }
    }
  }

  rows = state.ratings.all().under((scope.quality, origin.build)).to_list()
  prove every (key, rating) in rows {
    key.0 == scope.quality
      and key.1 == origin.build
      and identical(state.ratings.row(key), some(rating))
  }

  prove every (key, rating) in rows {
    if rating.repairs.size == 0 and origin.repairs.size == 0 {
      identical(rating.origin(key), origin)
    }
  }

  prove every (key, rating) in rows { is_vote_for(to_vote(key, rating, source), key, rating) }

  rows.filter_map(((key, rating)) => {
    if rating.repairs.is_empty() { to_vote(key, rating, source) } else { none }
  })
}

fn repaired_votes(state: State, scope: Scope) -> List<Vote> {
  claim if scope.is_true_of(state) {
    every vote in result { is_cast(vote, state, scope.page, scope.quality) }
  }

  claim if scope.is_true_of(state) {
    every key: RatingKey {
      if rating_on(state, key, scope.page, scope.quality) is some(rating)
          and rating.repairs.size > 0 {
        any vote in result { is_vote_for(vote, key, rating) }
      }
    }
  }

  state.ratings
    .all_with_key(it => it.repaired, scope.quality)
    .to_list()
    .filter_map(((key, rating)) => {
      to_vote(key, rating, try scope.sources.get(rating.origin(key)))
    })
}

fn to_vote(key: RatingKey, rating: Rating, source: Source) -> Vote {
  Vote {
    owner: key.2,
    origin: rating.origin(key),
    same_parts: source.same_parts,
    is_borrowed: source.borrowed,
    sequence: rating.sequence,
    stars: rating.stars,
  }
}

// ## The rule, for claims

// Both are worked out from the votes that count, and the second from just those of the same parts.
pub spec fn are_true(
  all: Summary,
  same_parts: Summary,
  state: State,
  page: BuildId,
  quality: Code,
) -> Bool {
  any votes: [Vote] {
    are_counted(votes, state, page, quality)
      and all.adds_up(votes, state, page, quality)
      and same_parts.adds_up(votes.filter(vote => vote.same_parts), state, page, quality)
  }
}

spec fn Summary.adds_up(self, votes: [Vote], state: State, page: BuildId, quality: Code) -> Bool {
  @owners == votes.size
    and tally.is_average(@average, votes)
    and tally.is_histogram(@stars, votes)
    and are_shares(@sources, votes, state, page, quality)
}

// Each kind of machine that has votes is named once, with how many it has, and no other is.
spec fn are_shares(
  shares: [Share],
  votes: [Vote],
  state: State,
  page: BuildId,
  quality: Code,
) -> Bool {
  (every share in shares {
    any vote in votes {
      lending.describes(share.source, state, vote.origin, page, quality)
        and share.owners == votes.count(other => other.origin == vote.origin)
    }
  })
    and (every vote in votes {
      any share in shares {
        lending.describes(share.source, state, vote.origin, page, quality)
      }
    })
    and every i in 0..shares.size {
      every j in 0..i { shares[i].source != shares[j].source }
    }
}

// There's one vote for each owner who has a rating that applies to the page, and no others.
spec fn are_counted(votes: [Vote], state: State, page: BuildId, quality: Code) -> Bool {
  votes.all_distinct(vote => vote.owner)
    and (every vote in votes { is_cast(vote, state, page, quality) })
    and every key: RatingKey {
      if rating_on(state, key, page, quality) is some(rating) {
        any vote in votes {
          vote.owner == key.2
            and stands_for(vote, rating.origin(key), rating.sequence, state, page, quality)
        }
      }
    }
}

// Whether a vote may count in place of its owner's rating of `other`. The page's own parts come
// first, then its own model, and then the later rating. Neither's stars come into it.
spec fn stands_for(
  vote: Vote,
  other: Origin,
  sequence: Str,
  state: State,
  page: BuildId,
  quality: Code,
) -> Bool {
  has_same_parts = matching.is_equivalent(state, vote.origin, page, quality)
  if has_same_parts != matching.is_equivalent(state, other, page, quality) { return has_same_parts }

  match (vote.origin.build.model == page.model, other.build.model == page.model) {
    (true, false) => true
    (false, true) => false
    else => vote.sequence >= sequence
  }
}

// The rating with this key, if there's one and it applies to the page.
spec fn rating_on(state: State, key: RatingKey, page: BuildId, quality: Code) -> Rating? {
  rating = state.ratings.row(key) else return none
  if key.0 == quality and lending.applies(state, rating.origin(key), page, quality) {
    rating
  } else {
    none
  }
}

// It's a saved rating that applies to the page, and it's truly marked.
spec fn is_cast(vote: Vote, state: State, page: BuildId, quality: Code) -> Bool {
  vote.same_parts == matching.is_equivalent(state, vote.origin, page, quality)
    and vote.is_borrowed == (vote.origin.build.model != page.model)
    and any key: RatingKey {
      rating_on(state, key, page, quality) is some(rating) and is_vote_for(vote, key, rating)
    }
}

spec fn is_vote_for(vote: Vote, key: RatingKey, rating: Rating) -> Bool {
  vote.owner == key.2
    and vote.origin.build == key.1
    and vote.origin.repairs == rating.repairs
    and vote.stars == rating.stars
    and vote.sequence == rating.sequence
}
