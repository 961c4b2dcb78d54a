// Owners' ratings of one quality of a machine.
import error
import json { Json }
import server/http { Request, Response, SignedIn }
import server/saved_state
import server/verbs { Verbs }
import ./catalog { BuildId, BuildNumber, Code }
import ./lending { Scope, Source }
import ./machines
import ./paging { Listing, Wanted }
import ./posts { Rating }
import ./state { database, State }
import ./tally { Average, Stars, Vote }

pub fn add_routes(edit router: http.Router<Text>) {
  router.write("PUT /me/ratings/:model/:build/:quality", rate)
  router.write("DELETE /me/ratings/:model/:build/:quality", delete)
  router.read("GET /me/ratings", list_own)
}

data NewRating is Json { stars: Stars }

fn rate(
  caller: SignedIn<Text>,
  request: Request,
  model: Code,
  build: BuildNumber,
  quality: Code,
  new: NewRating,
) -> Response {
  database.write(request, caller, (state, tx) => {
    // An owner's rating is accepted whatever its stars, which play no part in its sequence.
    claim succeeds
      == ((old state).qualities.has(quality)
        and (old state).owns(tx.user_id, BuildId { model, build }))
    claim if succeeds {
      any saved_state.Tx.new_id(_) returned sequence {
        state.ratings.row((quality, BuildId { model, build }, tx.user_id))
          == some(Rating { stars: new.stars, sequence })
      }
    }

    id = BuildId { model, build }
    if not state.qualities.has(quality) { fail error.not_found() }
    _ = machines.owned(state, tx.user_id, id)

    state.ratings.put((quality, id, tx.user_id), Rating { stars: new.stars, sequence: tx.new_id() })
    http.empty(204)
  })
}

fn delete(
  caller: SignedIn<Text>,
  request: Request,
  model: Code,
  build: BuildNumber,
  quality: Code,
) -> Response {
  database.write(request, caller, (state, tx) => {
    key = (quality, BuildId { model, build }, tx.user_id)
    if not state.ratings.has(key) { fail error.not_found() }

    state.ratings.remove(key)
    http.empty(204)
  })
}

data OwnRating is Json { model: Text, build: Int, quality: Text, stars: Int }

fn list_own(caller: SignedIn<Text>, request: Request, wanted: Wanted) -> Listing<OwnRating> {
  database.read(request, state => {
    rows = state.ratings.all_with_key(it => it.author, caller.id)
    Listing(rows.page(wanted.from, wanted.limit, ((quality, id, _), rating) => {
      OwnRating { model: id.model, build: id.build, quality, stars: rating.stars }
    }))
  })
}

// ## On a page

// `sources` says how many of the owners rated each build, so a borrowed rating names its model too.
pub data Summary { owners: Int, average: Average?, stars: List<Int>, sources: List<Share> }
pub Summary is Json { writes_null = true }
pub data Share { source: Source, owners: Int }

pub fn summary(state: State, scope: Scope) -> Summary {
  claim if scope.is_true_of(state) { result.is_true_of(state, scope.page, scope.quality) }

  counted = counted_votes(state, scope)
  Summary {
    owners: counted.size,
    average: tally.average(counted),
    stars: tally.histogram(counted),
    sources: shares_of(counted, scope),
  }
}

// How many of the votes are about each build that has any.
fn shares_of(votes: [Vote], scope: Scope) -> List<Share> {
  claim every share in result {
    any vote in votes {
      scope.as_built.get(vote.build) == some(share.source)
        and share.owners == votes.count(other => other.build == vote.build)
    }
  }

  claim every vote in votes {
    if scope.as_built.get(vote.build) is some(source) {
      any share in result { share.source == source }
    }
  }

  claim if every build, source in scope.as_built {
    source.model == build.model and source.build == build.build
  } {
    every i in 0..result.size {
      every j in 0..i { result[i].source != result[j].source }
    }
  }

  by_build = votes.group_by(vote => vote.build)
  prove every build, group in by_build {
    identical(group, votes.filter(vote => vote.build == build))
  }

  prove every build, group in by_build { group.size == votes.count(vote => vote.build == build) }
  prove every build, group in by_build { votes.has(group[0]) and group[0].build == build }
  scope.as_built.filter_map((build, source) => {
    Share { source, owners: (try by_build.get(build)).size }
  })
}

fn counted_votes(state: State, scope: Scope) -> List<Vote> {
  claim if scope.is_true_of(state) { are_counted(result, state, scope.page, scope.quality) }

  // What an owner said of a page's parts is never replaced by what they said of others.
  claim if scope.is_true_of(state) {
    every vote in result {
      every build: BuildId {
        if state.builds.row(build) is not none
            and lending.is_equivalent(state, build.as_built(), scope.page, scope.quality)
            and state.ratings.row((scope.quality, build, vote.owner)) is not none {
          lending.is_equivalent(state, vote.build.as_built(), scope.page, scope.quality)
        }
      }
    }
  }

  tally.one_each(votes_in(state, scope))
}

// Every rating in the scope, high or low, and no others.
fn votes_in(state: State, scope: Scope) -> List<Vote> {
  claim every vote in result {
    scope.as_built.get(vote.build) is some(source)
      and vote.same_parts == source.same_parts
      and vote.is_borrowed == source.borrowed
      and is_saved(vote, state, scope.quality)
  }

  claim every build: BuildId {
    if scope.as_built.has(build) { has_all_of(result, state, scope.quality, build) }
  }

  var votes = List<Vote>()
  for build, source in scope.as_built {
    votes.append(votes_on(state, scope.quality, build, source))
  }

  votes
}

fn votes_on(state: State, quality: Code, build: BuildId, source: Source) -> List<Vote> {
  claim every vote in result {
    vote.build == build
      and vote.same_parts == source.same_parts
      and vote.is_borrowed == source.borrowed
  }

  claim every vote in result { is_saved(vote, state, quality) }
  claim has_all_of(result, state, quality, build)

  state.ratings.all().under((quality, build)).to_list().map((((_, _, owner), rating)) => {
    Vote {
      owner,
      build,
      same_parts: source.same_parts,
      is_borrowed: source.borrowed,
      sequence: rating.sequence,
      stars: rating.stars,
    }
  })
}

// ## The rule, for claims

// Every figure is worked out from the same votes, which are the ones that count.
pub spec fn Summary.is_true_of(self, state: State, page: BuildId, quality: Code) -> Bool {
  any votes: [Vote] {
    are_counted(votes, state, page, quality)
      and @owners == votes.size
      and tally.is_average(@average, votes)
      and tally.is_histogram(@stars, votes)
      and are_shares(@sources, votes, state, page, quality)
  }
}

// Each build that has votes is named once, with how many it has, and no other is.
spec fn are_shares(
  shares: [Share],
  votes: [Vote],
  state: State,
  page: BuildId,
  quality: Code,
) -> Bool {
  (every share in shares {
    any vote in votes {
      lending.describes(share.source, state, vote.build.as_built(), page, quality)
        and share.owners == votes.count(other => other.build == vote.build)
    }
  })
    and (every vote in votes {
      any share in shares {
        lending.describes(share.source, state, vote.build.as_built(), page, quality)
      }
    })
    and every i in 0..shares.size {
      every j in 0..i { shares[i].source != shares[j].source }
    }
}

// There's one vote for each owner who has a rating that applies to the page, and no others.
spec fn are_counted(votes: [Vote], state: State, page: BuildId, quality: Code) -> Bool {
  (every i in 0..votes.size {
    every j in 0..i { votes[i].owner != votes[j].owner }
  })
    and (every vote in votes {
      is_saved(vote, state, quality)
        and lending.applies(state, vote.build.as_built(), page, quality)
    })
    and every build: BuildId {
      every owner: Text {
        if lending.applies(state, build.as_built(), page, quality)
            and state.ratings.row((quality, build, owner)) is some(rating) {
          any vote in votes {
            vote.owner == owner and stands_for(vote, build, rating.sequence, state, page, quality)
          }
        }
      }
    }
}

// Whether a vote may count in place of its owner's rating of `build`. The page's own parts come
// first, then its own model, and then the later rating. Neither's stars come into it.
spec fn stands_for(
  vote: Vote,
  build: BuildId,
  sequence: Str,
  state: State,
  page: BuildId,
  quality: Code,
) -> Bool {
  has_same_parts = lending.is_equivalent(state, vote.build.as_built(), page, quality)
  if has_same_parts != lending.is_equivalent(state, build.as_built(), page, quality) {
    return has_same_parts
  }

  match (vote.build.model == page.model, build.model == page.model) {
    (true, false) => true
    (false, true) => false
    else => vote.sequence >= sequence
  }
}

spec fn is_saved(vote: Vote, state: State, quality: Code) -> Bool {
  state.ratings.row((quality, vote.build, vote.owner)) is some(rating)
    and vote.stars == rating.stars
    and vote.sequence == rating.sequence
}

spec fn has_all_of(votes: [Vote], state: State, quality: Code, build: BuildId) -> Bool {
  every owner: Text {
    if state.ratings.row((quality, build, owner)) is not none {
      any vote in votes { vote.owner == owner and vote.build == build }
    }
  }
}
