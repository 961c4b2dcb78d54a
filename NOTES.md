# Notes

## Open questions
- Should an admin be able to list the engineers? A dismissed admin's engineers stay, and no route says who they are, so a thief who appointed an account of their own keeps an engineer's rights until someone learns its name.

## Rules that must always hold
1. I'm shown another model's remark, rating or answer only if every assembly that determines that quality is the same in both machines, as repaired, down to its production revision. If nobody has recorded what determines it, nothing is borrowed.
2. Whatever is borrowed tells me which model it was written about, and which repairs that machine had.
3. Bad reviews reach me just as good ones do: everything that applies is on the page, whatever it says.
4. I count once in each figure, however many machines I have and however often I rate or repair them, and by my rating of the same parts if I gave one.
5. My question goes to the owners of every machine that's equivalent in that respect, with its present repairs, and only they can answer it.
6. I can only review a machine that I've registered, and nobody else can change or remove what I post.
7. Only engineers can change the record of what a build or a repair kit is made of.
8. Nothing that an asker does takes my answer off a page.
9. Only engineers and admins decide which build is on sale.
10. Nothing that I later do to my machine changes which parts my earlier posts are about.
11. Only I can correct my question.
12. Once I've corrected my question, it goes to exactly the owners who'd have got it had I asked it that way.
13. While my answer stands, its question can be withdrawn but never changed.
14. No admin can dismiss or demote one who was added after them.
15. No post takes a member beyond 20 kinds of repaired machine.

## Other rules
- Ownership and repairs are self-declared. Nothing checks a purchase, one person with two accounts is two owners, and the maker's staff can be owners too.
- A model's reviews of its other builds and of its repaired machines stay on its page, marked if they're about other parts. They're lent to a sibling only if that very machine matches.
- Nobody moderates posts.
- Corrections keep no history. Words that were replaced or removed are on no page or list, but can stay in the store's files for a day. Words sent with an `idempotency-key` outlast their removal in its stored reply, which their author gets back by repeating the request within a day, and which can stay in the files beyond a day.
- Part numbers and revisions are compared exactly, so "b" isn't "B". The same part in a slot of another name doesn't match, and nor do builds whose engineers marked different assemblies as relevant.
- A new build never replaces an old one. Correcting a build's record or a kit does, and every page and inbox follows at once, even for earlier posts.
- A record that's accepted can be sent back as it reads. One that an earlier release accepted may read back over the limit, and a correction then has to shorten it.
- Qualities, models, builds and kits can't be deleted. A model has no page until it has a build.
- A kit replaces an assembly, and never adds a slot at its path. Its `fits` may be empty, and reads back as it was sent. Its limit of 1,000 assemblies is on the kit alone, so a repaired machine may have more.
- A list of repairs that's wrong in several ways gets the first of 400, 403, 404 and 409 that applies.
- Dropping a model from a kit's `fits` undoes no repair, and an owner may keep that kit in any new list, in any place. Once they leave it out, it has to fit again. If a correction leaves a repair without its path, that machine is equivalent to no build until that's mended. Its owner can still remark on it and rate it.
- If nothing determines a quality either in a repaired machine or in its build, it's equivalent to that build alone. If something does in just one of the two, it isn't equivalent to that build.
- Giving up a machine forgets its repairs, and registering it again while it's still owned keeps them.
- Pages and questions are for builds as built, so a question's source has no repairs, even if its asker's machine has.
- The build on sale is the one that engineers have named, or else the highest. Pages, their lists and new questions use it when no build is given. The choice survives renaming the model and adding builds.
- A question stays about the build that it was asked about, until its asker corrects that. It isn't sent to owners of the same model whose relevant parts differ.
- A question that an earlier release changed after it was answered stays as it is, with its answers. It isn't sent again to those who gave them.
- A correction to a question that's wrong in several ways gets the first that applies of 400, 404 for the question, 403, 404 for what the body names, and 409.
- A page lists an open question if it applies, or if any of its answers does. So a sibling's question can be there with `same_parts` false, and it then has only the answers that apply.
- Questions are delivered only to the inbox, which also has those from before the owner registered. It leaves out the ones that they asked or have answered. No mail is sent.
- An owner answers a question once, unless they remove that answer. They may post several remarks on one quality.
- Withdrawing a question, or leaving, at once erases the asker's name and words and nothing else. The question stays in its old place, with `author` and `text` null, on just the pages where one of its answers applies. Its list of answers is 404 on the others.
- A withdrawn question is in no inbox, and isn't in its asker's own list or limits. Answering it, or withdrawing it again, gets 404. Once it has no answer, nothing of it is kept.
- Questions that an earlier release deleted stay gone. Their answers are only in their authors' own lists.
- Giving up a machine stops its questions, and keeps what was posted about it.
- Remarks, questions and answers show their author's account name, and are listed from the newest. A rating bears no name, but a rare build or list of repairs can give its author away.
- Of an owner's ratings that apply to a page, one with `same_parts` true comes first. Among those that tie, the page's own model comes before a borrowed one, and then the latest wins.
- Rating again replaces only a rating that was given with the same kits in the same order. Each one that's kept counts toward the limit, and deleting removes all of them for that build and quality.
- A rating's `sources` are in order of model, build and then repairs.
- An average has two decimal places, with halves rounded to even, and is null if there are no ratings.
- Only engineers can read a build's assemblies, or a kit's path and assembly.
- Only a member sees their list of machines, though each of their remarks and answers names one, with its repairs.
- Changing a password ends all of the member's earlier sessions. A wrong old password, or a new one that joining would refuse, changes nothing. There's no reset.
- Admins whom an earlier release added rank equally, so none of them can dismiss another. An admin who's been made an engineer is like any other engineer, whom any admin can dismiss.
- The `role` in a login's reply is 0 for a member, 1 for an engineer and 2 or more for an admin. A later admin's is higher.
- A member's remarks, questions and answers may together hold 200,000 bytes of UTF-8 text. A post or a correction that would pass that gets 409, and removing one frees its share. A member who is already over keeps every post, and can do everything but add another or lengthen a question.
- A member who is over the limit on kinds of repaired machine keeps every post, and can do everything but add a kind. Giving up a machine frees no place, and an answer to a withdrawn question still holds one.
- An inbox takes no account of quotas, so it can name a machine whose answer would get 409.
