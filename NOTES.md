# Notes

## Rules that must always hold
1. I'm shown another model's remark, rating or answer only if every assembly that determines that quality is the same in both machines, as repaired, down to its production revision. If nobody has recorded what determines it, nothing is borrowed.
2. Whatever is borrowed tells me which model it was written about, and which repairs that machine had.
3. Bad reviews reach me just as good ones do: everything that applies is on the page, whatever it says.
4. I count once in each figure, however many machines I have and however often I rate or repair them, and by my rating of the same parts if I gave one.
5. My question, as I asked it or last corrected it, goes to exactly the owners of machines that are equivalent in that respect, with their present repairs, and only they can answer it.
6. I can only review a machine that I've registered, and nobody else can correct, change or remove what I post.
7. Only engineers and admins can change the record of what a build or a repair kit is made of, or decide which build is on sale.
8. While my answer stands, its question can be withdrawn but never changed, and nothing that the asker does takes my answer off a page.
9. Nothing that I later do to my machine changes which parts my earlier posts are about.
10. No admin can dismiss or demote one who was added after them.
11. No post takes a member beyond 20 kinds of repaired machine.

## Other rules

### The catalog
- Part numbers and revisions are compared exactly, so "b" isn't "B". Builds whose engineers marked different assemblies as relevant don't match.
- A new build never replaces an old one. Correcting a build or a kit does, and every page and inbox follows at once, even for earlier posts.
- A stored record that reads back at over 1 MiB has to be shortened when it's corrected.
- Qualities, models, builds and kits can't be deleted. A model has no page until it has a build.
- A kit never adds a slot at its path. Its `fits` may be empty, and reads back as it was sent. The limit of 1,000 assemblies is on the kit alone, so a repaired machine may have more.

### Machines and repairs
- Giving up a machine forgets its repairs and stops its questions, and what was posted about it stays. Registering it again while it's still owned keeps its repairs.
- Dropping a model from a kit's `fits` undoes no repair. An owner may keep that kit in any place in a new list, but once they leave it out, it has to fit again.
- An owner can still remark on and rate a machine whose kit has lost its path.
- A list of repairs that's wrong in several ways gets the first of 400, 403, 404 and 409 that applies.

### Posts
- An owner may post several remarks on one quality, but answers a question just once, unless they remove that answer.
- A question stays about the build that it was asked about, until its asker corrects that. An inbox also has the questions from before its owner registered.
- A sibling's question that's on a page only for its answers has `same_parts` false, and just the answers that apply.
- A correction to a question that's wrong in several ways gets the first that applies of 400, 404 for the question, 403, 404 for what the body names, and 409.
- A withdrawn question keeps its place on the pages where one of its answers applies, and its list of answers is 404 on the others. It's in no inbox, and isn't in its asker's own list or limits. Answering, correcting or withdrawing it gets 404. Once it has no answer, nothing of it is kept.
- Corrections keep no history. Words that were replaced or removed are on no page or list, but can stay in the store's files for a day. Words sent with an `idempotency-key` outlast their removal in its stored reply, which their author gets back by repeating the request within a day, and which can stay in the files beyond a day.
- A rating's `sources` are in order of model, build and then repairs. Its average has two decimal places, with halves rounded to even, and is null if there are no ratings.

### Members and their limits
- The `role` in a login's reply is 0 for a member, 1 for an engineer and 2 or more for an admin. A later admin's is higher. Admins whom an earlier release added rank equally, so none of them can dismiss another, and a demoted admin is like any other engineer.
- A wrong old password, or a new one that joining would refuse, changes nothing.
- A member who is already over the limit on text or on kinds of repaired machine keeps every post, and can do everything but add to what's over.
- Giving up a machine frees no place among those kinds, and an answer to a withdrawn question still holds one. An inbox takes no account of limits, so it can name a machine whose answer would get 409.
