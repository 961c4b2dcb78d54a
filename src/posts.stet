// What members write, as it's stored: remarks, questions, ratings and answers.
import error
import server/saved_state { Tx }
import server/store
import ./catalog { BuildId, Code, Origin, Repairs }
import ./tally { Stars }

pub type Words = Text
  where not it.is_blank() and it.char_count() <= 4_000, "must be 1 to 4,000 characters"

// Who wrote a remark or an answer and when, and which machine it's about, with the repairs that it
// had then.
pub data Byline {
  author_id: Text,
  author_name: Text,
  build: BuildId,
  repairs: Repairs = [],
  posted_at: Moment,
}

pub fn Byline.new(tx: Tx, origin: Origin) -> Byline {
  Origin { build, repairs } = origin
  Byline { author_id: tx.user_id, author_name: poster_name(tx), build, repairs, posted_at: tx.now }
}

fn poster_name(tx: Tx) -> Text {
  tx.members.get(tx.user_id)?.name else panic("only a member posts")
}

pub fn Byline.origin(self) -> Origin {
  claim result.build == @build and result.repairs == @repairs

  Origin { build: @build, repairs: @repairs }
}

pub fn check_author(author_id: Str, member: Str) {
  if author_id != member { fail error.forbidden(code: "not_the_author") }
}

pub data Remark { by: Byline, quality: Code, text: Words }

// Each `repaired` index has just the posts about repaired machines, so that finding those machines
// doesn't visit every post.
pub data RemarkIndexes {
  author: store.Index<Text>,
  quality: store.Index<Text>,
  repaired: store.Index<Text>,
}

pub RemarkIndexes is store.Indexes<Text, Remark> {
  fn add_keys(edit self, _id: Text, remark: Remark) {
    @author.add_amount(remark.by.author_id, remark.text.size)
    @quality.add(remark.quality)
    if not remark.by.repairs.is_empty() { @repaired.add(remark.quality) }
  }
}

// These are kept by id, and ids sort by age.
pub type Remarks = store.Table<Text, Remark, store.InMemory, RemarkIndexes>

// A question is about a build as built. Withdrawing it erases `asked`, and the rest stays for its
// answers to appear under.
pub data Question { asked: Asked?, build: BuildId, quality: Code, posted_at: Moment }
pub data Asked { author_id: Text, author_name: Text, text: Words }

pub fn Asked.new(tx: Tx, text: Words) -> Asked {
  Asked { author_id: tx.user_id, author_name: poster_name(tx), text }
}

// Refuses anyone but the asker. A withdrawn question is nobody's, so it isn't found.
pub fn Question.asked_by(self, member: Str) -> Asked {
  asked = error.found(@asked)
  check_author(asked.author_id, member)
  asked
}

// The first release saved a question in this shape, and never with repairs.
data QuestionV1 { by: Byline, quality: Code, text: Words }

pub Question is store.Row {
  version = 2

  fn upgrade(take old: QuestionV1) -> Question { from_first_release(old) }
}

fn from_first_release(saved: QuestionV1) -> Question {
  claim result.asked?.author_id == saved.by.author_id
    and result.asked?.author_name == saved.by.author_name
    and result.asked?.text == saved.text
    and result.build == saved.by.build
    and result.quality == saved.quality
    and result.posted_at == saved.by.posted_at

  Byline { author_id, author_name, build, posted_at, .. } = saved.by
  Question {
    asked: Asked { author_id, author_name, text: saved.text },
    build,
    quality: saved.quality,
    posted_at,
  }
}

pub data QuestionIndexes { author: store.Index<Text>, quality: store.Index<Text> }

pub QuestionIndexes is store.Indexes<Text, Question> {
  fn add_keys(edit self, _id: Text, question: Question) {
    if question.asked is some(asked) { @author.add_amount(asked.author_id, asked.text.size) }
    @quality.add(question.quality)
  }
}

pub type Questions = store.Table<Text, Question, store.InMemory, QuestionIndexes>

// Keyed by quality, build, owner and a number. An owner has one rating for each list of repairs,
// which a key can't hold, so they're numbered from 0. It's a tuple because the store can't find
// rows by the first fields of a record.
pub type RatingKey = (Code, BuildId, Text, Int)

pub fn quality_in(key: RatingKey) -> read Code { key.0 }
pub fn build_in(key: RatingKey) -> read BuildId { key.1 }
pub fn owner_in(key: RatingKey) -> Str { key.2 }

// A later rating has a greater `sequence`, even if the clock is set back.
pub data Rating { stars: Stars, sequence: Text, repairs: Repairs = [] }

pub fn Rating.origin(self, key: RatingKey) -> Origin {
  claim result.build == build_in(key) and result.repairs == @repairs

  Origin { build: build_in(key), repairs: @repairs }
}

pub data RatingIndexes { author: store.Index<Text>, repaired: store.Index<Text> }

pub RatingIndexes is store.Indexes<RatingKey, Rating> {
  fn add_keys(edit self, key: RatingKey, rating: Rating) {
    @author.add(owner_in(key))
    if not rating.repairs.is_empty() { @repaired.add(quality_in(key)) }
  }
}

// Before there were repairs, an owner had one rating of a build's quality.
pub fn number_rating(old: (Code, BuildId, Text)) -> RatingKey? { (old.0, old.1, old.2, 0) }

pub type Ratings = store.Table<RatingKey, Rating, store.InMemory, RatingIndexes>

// Its question may be missing, since earlier releases deleted one that was withdrawn.
pub data Answer { by: Byline, question: Text, text: Words }

pub data AnswerIndexes {
  author: store.Index<Text>,
  question: store.Index<Text>,
  author_and_question: store.Index<(Text, Text)>,
  repaired: store.Index<Int>,  // all under 0, since an answer doesn't hold its quality
}

pub AnswerIndexes is store.Indexes<Text, Answer> {
  fn add_keys(edit self, _id: Text, answer: Answer) {
    @author.add_amount(answer.by.author_id, answer.text.size)
    @question.add(answer.question)
    @author_and_question.add_unique((answer.by.author_id, answer.question))
    if not answer.by.repairs.is_empty() { @repaired.add(0) }
  }
}

pub type Answers = store.Table<Text, Answer, store.InMemory, AnswerIndexes>
