// Finds the kinds of machine that a page may have posts about. Owners can combine kits in too many
// ways to list, so the repaired ones come from the posts themselves.
import ./catalog { Code, Origin }
import ./posts { quality_in, RatingKey }
import ./state { State }

// Every build as built, and once each, the repaired machines that have posts about this quality.
pub fn in_use(state: State, quality: Code) -> List<Origin> {
  claim every origin in result { state.builds.row(origin.build) is not none }
  claim every origin: Origin {
    if is_in_use(state, origin, quality) and state.builds.row(origin.build) is not none {
      result.has(origin)
    }
  }

  var repaired = Set<Origin>()
  repaired.extend(remarked_on(state, quality))
  repaired.extend(rated(state, quality))
  repaired.extend(answered_from(state, quality))
  state.builds.all().keys().map(build => build.as_built())
    + repaired.keys().filter(origin => state.builds.has(origin.build))
}

fn remarked_on(state: State, quality: Code) -> List<Origin> {
  claim every id: Text {
    if state.remarks.row(id) is some(remark)
        and remark.quality == quality
        and remark.by.repairs.size > 0 {
      result.has(remark.by.origin())
    }
  }

  state.remarks.all_with_key(it => it.repaired, quality).map(row => row.value().by.origin())
}

fn rated(state: State, quality: Code) -> List<Origin> {
  claim every key: RatingKey {
    if state.ratings.row(key) is some(rating)
        and quality_in(key) == quality
        and rating.repairs.size > 0 {
      result.has(rating.origin(key))
    }
  }

  state.ratings.all_with_key(it => it.repaired, quality).map(row => row.value().origin(row.key()))
}

fn answered_from(state: State, quality: Code) -> List<Origin> {
  claim every id: Text {
    if state.answers.row(id) is some(answer)
        and state.questions.row(answer.question)?.quality == quality
        and answer.by.repairs.size > 0 {
      result.has(answer.by.origin())
    }
  }

  state.answers.all_with_key(it => it.repaired, 0).filter_map(row => {
    answer = row.value()
    if state.questions.read(answer.question, question => question.quality == quality) == true {
      answer.by.origin()
    } else {
      none
    }
  })
}

// ## For claims

// It's a machine as built, or one that has a remark, a rating or an answer about this quality.
pub spec fn is_in_use(state: State, origin: Origin, quality: Code) -> Bool {
  origin.repairs.size == 0
    or (any id: Text {
      state.remarks.row(id) is some(remark)
        and remark.quality == quality
        and remark.by.origin() == origin
    })
    or (any key: RatingKey {
      state.ratings.row(key) is some(rating)
        and quality_in(key) == quality
        and rating.origin(key) == origin
    })
    or any id: Text {
      state.answers.row(id) is some(answer)
        and state.questions.row(answer.question)?.quality == quality
        and answer.by.origin() == origin
    }
}
