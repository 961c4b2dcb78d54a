// The routes by which owners rate one quality of a machine. figures.stet adds the ratings up.
import error
import json { Json }
import server/http { Request, Response, SignedIn }
import server/saved_state
import server/verbs { Verbs }
import ./catalog { BuildId, BuildNumber, Code, Repairs }
import ./machines
import ./paging { Listing, Wanted }
import ./posts { build_in, owner_in, quality_in, Rating, RatingKey }
import ./state { database, State }
import ./tally { Stars }

pub fn add_routes(edit router: http.Router<Text>) {
  router.write("PUT /me/ratings/:model/:build/:quality", rate)
  router.write("DELETE /me/ratings/:model/:build/:quality", delete)
  router.read("GET /me/ratings", list_own)
}

data NewRating is Json { stars: Stars }

fn rate(
  caller: SignedIn<Text>,
  request: Request,
  model: Code,
  build: BuildNumber,
  quality: Code,
  new: NewRating,
) -> Response {
  database.write(request, caller, (state, tx) => {
    // An owner's rating is accepted whatever its stars, which play no part in its sequence.
    claim succeeds
      == ((old state).qualities.has(quality)
        and (old state).owns(tx.user_id, BuildId { model, build }))
    claim if succeeds {
      any saved_state.Tx.new_id(_) returned sequence {
        (old state).machine(tx.user_id, BuildId { model, build }) is some(origin)
          and saves_only(state, old state, (quality, origin.build, tx.user_id), Rating {
            stars: new.stars,
            sequence,
            repairs: origin.repairs,
          })
      }
    }

    id = BuildId { model, build }
    if not state.qualities.has(quality) { fail error.not_found() }
    repairs = machines.owned(state, tx.user_id, id).repairs

    rating = Rating { stars: new.stars, sequence: tx.new_id(), repairs }
    save(edit state, (quality, id, tx.user_id), rating)
    http.empty(204)
  })
}

// The quality, build and owner, which all of one machine's ratings of that quality share.
type Rated = (Code, BuildId, Text)

fn save(edit state: State, rated: Rated, rating: Rating) {
  claim saves_only(state, old state, rated, rating)

  (quality, build, owner) = rated
  earlier = state.ratings.all().under(rated).to_list()
  if earlier.first_where(((_, other)) => other.repairs == rating.repairs) is some((key, _)) {
    spec (_, _, _, number) = key
    prove state.ratings.row(key)?.repairs == rating.repairs
    prove key == (quality, build, owner, number)
    state.ratings.put(key, rating)
    prove state.ratings.row((quality, build, owner, number)) == some(rating)
  } else {
    state.ratings.insert((quality, build, owner, earlier.size), rating)
  }
}

// The rating takes the place of the one that has the same repairs, if any, and of no other.
spec fn saves_only(after: State, before: State, rated: Rated, rating: Rating) -> Bool {
  (quality, build, owner) = rated
  any number: Int {
    after.ratings.row((quality, build, owner, number)) == some(rating)
      and after.ratings.differs_only_at(before.ratings, (quality, build, owner, number))
      and match before.ratings.row((quality, build, owner, number)) {
        some(replaced) => replaced.repairs == rating.repairs
        none => every other: Int {
          before.ratings.row((quality, build, owner, other))?.repairs != rating.repairs
        }
      }
  }
}

// This removes the rating for every list of repairs, so their numbers never have a gap.
fn delete(
  caller: SignedIn<Text>,
  request: Request,
  model: Code,
  build: BuildNumber,
  quality: Code,
) -> Response {
  database.write(request, caller, (state, tx) => {
    claim if succeeds {
      every key: RatingKey {
        state.ratings.row(key)
          == if (quality_in(key), build_in(key), owner_in(key))
              == (quality, BuildId { model, build }, tx.user_id) {
                none
              } else {
                (old state).ratings.row(key)
              }
      }
    }

    rated = (quality, BuildId { model, build }, tx.user_id)
    if state.ratings.remove_range(:under(rated)).is_empty() { fail error.not_found() }
    http.empty(204)
  })
}

data OwnRating is Json { model: Text, build: Int, repairs: Repairs, quality: Text, stars: Int }

fn list_own(caller: SignedIn<Text>, request: Request, wanted: Wanted) -> Listing<OwnRating> {
  database.read(request, state => {
    rows = state.ratings.all_with_key(it => it.author, caller.id)
    Listing(rows.page(wanted.from, wanted.limit, ((quality, id, _, _), rating) => {
      OwnRating {
        model: id.model,
        build: id.build,
        repairs: rating.repairs,
        quality,
        stars: rating.stars,
      }
    }))
  })
}
