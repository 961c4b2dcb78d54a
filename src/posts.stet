// What members write, as it's stored, and what remarks and questions have in common.
import error
import json { Json }
import server/saved_state { Tx }
import server/store
import ./catalog { BuildId, Code }
import ./paging { Listing, Wanted }
import ./tally { Stars }

pub type Words = Text
  where not it.is_blank() and it.char_count() <= 4_000, "must be 1 to 4,000 characters"

// Who wrote a post and when, and which build it's about.
pub data Byline { author_id: Text, author_name: Text, build: BuildId, posted_at: Moment }

pub fn Byline.new(tx: Tx, build: BuildId) -> Byline {
  member = tx.members.get(tx.user_id) else panic("only a member posts")
  Byline { author_id: tx.user_id, author_name: member.name, build, posted_at: tx.now }
}

pub fn Byline.check_author(self, member: Str) {
  if @author_id != member { fail error.forbidden(code: "not_the_author") }
}

// A remark or a question.
pub data Post { by: Byline, quality: Code, text: Words }
pub data PostIndexes { author: store.Index<Text>, quality: store.Index<Text> }

pub PostIndexes is store.Indexes<Text, Post> {
  fn add_keys(edit self, _id: Text, post: Post) {
    @author.add(post.by.author_id)
    @quality.add(post.quality)
  }
}

// These are kept by id, and ids sort by age.
pub type Posts = store.Table<Text, Post, store.InMemory, PostIndexes>

// A post as its author sees it.
pub data OwnPost { id: Text, model: Text, build: Int, quality: Text, text: Text, posted_at: Moment }
pub OwnPost is Json

pub fn OwnPost.new(id: Str, post: Post) -> OwnPost {
  BuildId { model, build } = post.by.build
  OwnPost { id, model, build, quality: post.quality, text: post.text, posted_at: post.by.posted_at }
}

pub fn list_own(posts: Posts, member: Str, wanted: Wanted) -> Listing<OwnPost> {
  rows = posts.all_with_key(it => it.author, member).reversed()
  Listing(rows.page(wanted.from, wanted.limit, (id, post) => OwnPost(id, post)))
}

pub fn remove_own(edit posts: Posts, member: Str, id: Str) {
  error.found(posts.get(id)).by.check_author(member)
  posts.remove(id)
}

// Keyed by quality, build and owner, so rating again replaces the earlier one. A later rating has a
// greater `sequence`, even if the clock is set back.
pub type RatingKey = (Code, BuildId, Text)
pub data Rating { stars: Stars, sequence: Text }
pub data RatingIndexes { author: store.Index<Text> }

pub RatingIndexes is store.Indexes<RatingKey, Rating> {
  fn add_keys(edit self, key: RatingKey, _rating: Rating) { @author.add(key.2) }
}

pub type Ratings = store.Table<RatingKey, Rating, store.InMemory, RatingIndexes>

// If its question is withdrawn, an answer is on no page, and stays in its author's own list.
pub data Answer { by: Byline, question: Text, text: Words }

pub data AnswerIndexes {
  author: store.Index<Text>,
  question: store.Index<Text>,
  author_and_question: store.Index<(Text, Text)>,
}

pub AnswerIndexes is store.Indexes<Text, Answer> {
  fn add_keys(edit self, _id: Text, answer: Answer) {
    @author.add(answer.by.author_id)
    @question.add(answer.question)
    @author_and_question.add_unique((answer.by.author_id, answer.question))
  }
}

pub type Answers = store.Table<Text, Answer, store.InMemory, AnswerIndexes>
