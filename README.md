# Sibling reviews

An HTTP review service for an appliance maker. Engineers record what each model is made of, and which assemblies determine each quality, such as noise. A model's page then has its own remarks, ratings and answers, and those of the siblings whose relevant parts are the same. Shoppers' questions go to the owners of all those machines. NOTES.md has the rules and the open questions.

## Running it

    stet build
    ADMIN_NAME=admin ADMIN_PASSWORD='a long password' tmp/main

It listens on `HOST` and `PORT` (127.0.0.1:8080), and keeps its data in the folder `DATA` (data/). The admin is added at the first start.

It opens an earlier release's data, but an earlier release can't open its data. So back that folder up before you upgrade.

In another shell, record two washers with one motor, review one, and read the other's page:

    api=127.0.0.1:8080
    token() { curl -s $api/$1 --json "{\"name\": \"$2\", \"password\": \"a long password\"}" | sed 's/.*"token":"\([^"]*\)".*/\1/'; }
    admin="Authorization: Bearer $(token login admin)"
    ann="Authorization: Bearer $(token join ann)"

    curl -X PUT $api/qualities/noise -H "$admin" --json '{"name": "Noise"}'
    for model in aqua brook; do
      curl -X PUT $api/models/$model -H "$admin" --json "{\"name\": \"The $model\"}"
      curl $api/models/$model/builds -H "$admin" --json '{"build": 1, "assemblies": {
        "motor": {"part": "M-200", "revision": "B", "determines": ["noise"], "contains": {
          "bearing": {"part": "6204", "revision": "A"}}},
        "panel": {"part": "PANEL-'$model'", "revision": "A"}}}'
    done

    curl -X PUT $api/me/machines/aqua/1 -H "$ann"
    curl -X PUT $api/me/ratings/aqua/1/noise -H "$ann" --json '{"stars": 2}'
    curl $api/remarks -H "$ann" --json '{"model": "aqua", "build": 1, "quality": "noise", "text": "It whines."}'
    curl $api/models/brook

Ann's remark and rating are there, each with `"source":{"model":"aqua","name":"The aqua","build":1,"repairs":[],"borrowed":true,"same_parts":true}`.

### Replacing an admin

If an admin leaves, or their password is lost or stolen:

1. Restart the server with a new `ADMIN_PASSWORD`, and an `ADMIN_NAME` that no member has, and that it has never been started with. That adds an admin, and dismisses nobody.
2. Log in as the new admin. If you get 401, nobody was added, and the log says why. Go back to step 1.
3. Send `DELETE /engineers/OLD_NAME`, or `PUT` to make them an engineer. It holds from their next request, with any token, and no restart undoes it. A dismissed admin is an ordinary member, and keeps their posts.
4. Their engineers stay, so dismiss any that you don't trust in the same way, and check the records. No route lists them.

An admin can dismiss or demote only those who were added before them. Trying it on yourself or on a later admin gets 403.

## What's borrowed

A *build* is a production run of a model, whose number is on the machine's rating plate. When a part is revised in production, engineers add a build. A *repair kit* replaces one assembly, with all that's inside it, in machines that are already sold. Pages and questions are about a build as built. A remark, rating or answer is about a build with the kits that its owner had fitted when they posted it, which its `repairs` lists.

Each assembly sits in a named *slot*, such as `motor`. It's *relevant* to a quality if it `determines` it, or is inside one that does. A machine, as repaired, is *equivalent* to a build for a quality if they have relevant assemblies, in the same slots, with the same parts and revisions, and neither has any more. If neither it nor its own build has any, it's equivalent to that build alone. If a correction leaves one of its kits without its path, it's equivalent to none.

## Routes

Bodies are JSON, and a `?` marks an optional field. An error is `{"error": CODE, "message": …}`. A list of posts or ratings is `{"items": […], "next": CURSOR}`, and takes `?from=CURSOR&limit=50` (up to 200).

| Anyone | |
|-|-|
| `POST /join`, `POST /login` | `{name, password}`. Returns a `token`, to send as `Authorization: Bearer`. Joining under a name that has an `@` gets 400 |
| `GET /qualities`, `GET /models` | The qualities, and the models with their build numbers and `on_sale`, which is null for one with no build |
| `GET /kits` | Each repair kit's code, `name` and the models that it `fits` |
| `GET /models/:model` | The page: for each quality, its `rating`, its `same_parts_rating`, which leaves out ratings of other parts, its 5 newest remarks, and its 5 newest questions with up to 3 answers each |
| `GET /models/:model/qualities/:quality/remarks` | All of a page's remarks |
| `GET /models/:model/qualities/:quality/questions` | All of its questions |
| `GET /models/:model/questions/:id/answers` | All of a question's answers on that page |
| `GET /healthz` | Whether it's ready |

A page and its lists are for the build on sale, unless you add `?build=N`. That's the model's highest, unless engineers have named another.

| Members | |
|-|-|
| `PUT`, `DELETE /me/machines/:model/:build` | Register a machine, or give it up |
| `PUT /me/machines/:model/:build/repairs` | `{kits}`. The whole list of kits fitted to it, in order: up to five, or `[]` for as built. An unknown kit gets 404. One whose path isn't there gets 409, as does one that doesn't fit the model, unless the machine has it already |
| `PUT`, `DELETE /me/ratings/:model/:build/:quality` | `{stars}`, from 1 to 5. You have one for each list of repairs, and deleting removes them all |
| `POST /remarks` | `{model, build, quality, text}` |
| `POST /questions` | `{model, build?, quality, text}`. This needs no machine |
| `PUT /questions/:id` | The same body, to correct your own. It keeps its id, its time and its place in lists. Without `build`, it keeps its build if the model is the same. While it has an answer, a change to its words, model, build or quality gets 409 |
| `GET /me/inbox` | The questions that you can answer, each with the machine to answer from |
| `POST /questions/:id/answers` | `{model, build, text}`, naming your own machine |
| `DELETE /remarks/:id`, `/questions/:id`, `/answers/:id` | Remove your own. A question that has answers stays above them, with `author` and `text` null |
| `GET /me/machines`, `/me/ratings`, `/me/remarks`, `/me/questions`, `/me/answers` | List your own |
| `PUT /me/password` | `{old_password, new_password}`. Returns a new `token`, and all your earlier ones stop working. There's no reset |
| `POST /logout`, `DELETE /me` | Leaving removes all of yours in that way, and needs `{password}` ten minutes after logging in |

| Engineers | |
|-|-|
| `PUT /qualities/:quality`, `PUT /models/:model` | `{name}`. The code in the path has lower-case letters, digits, `-` and `_`, as a slot does |
| `POST /models/:model/builds` | `{build, assemblies}`. Each slot has `{part, revision, determines?, contains?}` |
| `GET`, `PUT /models/:model/builds/:build` | `{assemblies}`. Read a record, or correct a wrong one |
| `GET`, `PUT /kits/:kit` | `{name, fits, path, assembly}`. Read, record or correct a kit. `fits` lists models, and `path` the slots that lead to the assembly that it replaces, such as `["motor", "bearing"]` |
| `PUT`, `DELETE /models/:model/on-sale` | `{build}`. Name the build on sale, or go back to the highest |
| `PUT`, `DELETE /engineers/:name` | Appoint or dismiss an engineer, or demote or dismiss an earlier admin. Only an admin may. Anyone can join under any free name, so ask the person for theirs first |

There can be 50 qualities and 200 kits. A build or a kit has up to 1,000 assemblies, 16 deep from the machine's top. Its record has to fit in 1 MiB (1,048,576 bytes) of JSON both as it's sent and as it reads back, or it gets 413. It reads back without spaces, and with `determines` and `contains` in every assembly, which adds up to 30 bytes to each.

A member has up to 20 machines and 1,000 posts of each kind, each of up to 4,000 characters. Their remarks, questions and answers together hold up to 200,000 bytes of UTF-8 text, and a post or a correction that would pass that gets 409.

Their remarks, ratings and answers may together be about 20 *kinds* of repaired machine. A kind is a model, a build and a list of kits, in order, that isn't empty. A post that would add a kind beyond that gets 409, and removing the last post about a kind frees its place. Setting repairs isn't limited.

These limits slow a flood and don't stop one, since anyone can open more accounts.

## What's proved, and what isn't

These are the rules of NOTES.md, in short. Rules 1 to 4 are proved of a model's page and of its three lists, for the build that was asked for. A post *applies* to a page if it's about that model, or about a machine that's equivalent to the page's build.

1. **A review is borrowed only where the parts are the same.**
   - Proved: Every remark or answer that's listed, and every rating that's counted, applies to the page. So does every question, unless it's there for an answer that does. Machines are found equivalent exactly as "What's borrowed" says, and never if a part differs anywhere inside an assembly that determines the quality. A repaired machine has its build's parts, except where a kit replaced them, and a later kit overrides an earlier one. Recording or correcting a build or a kit saves what was sent, and changes no other.
   - Only tested: That a valid build or kit is accepted, and accepted again as it reads back, and that one with a misspelled quality or model isn't.
2. **Whatever is borrowed says where it came from.**
   - Proved: Every remark, question or answer that's listed names its own model, build and repairs, and says truly whether it's borrowed and has the same parts. It's saved and shown with its author's name and words, unless it's a withdrawn question. A rating names each build and list of repairs that it counts, once, with its number of owners. A page has its own model's name.
   - Only tested: Qualities' names, the times of posts, the order of a rating's `sources`, and a member's own lists.
3. **Bad reviews reach me just as good ones do.**
   - Proved: An owner's remark or rating is accepted whatever it says, and saved as it was sent. A page has every quality. Each list is drawn from all the posts that apply, and none is dropped for its words or its author. An answer that applies brings its question with it, unless an earlier release deleted that. Every owner with a rating that applies is counted.
   - Only tested: That following a list's cursors reaches all of it, from the newest.
4. **I count once in each figure.**
   - Proved: Of my ratings that apply, just one counts, and its stars play no part in which. One of the page's own parts comes first, then one of its own model, and then the latest. The number of owners, the stars and the average come from just the ratings that count, and `same_parts_rating` from those of them that have the same parts. Rating again replaces only my rating with the same repairs. Deleting removes all my ratings of that build and quality, and no others.
   - Only tested: That the store's ids, which say what's latest, keep rising.
5. **My question goes to the owners of equivalent machines, and only they can answer it.**
   - Proved: An owner's inbox takes exactly the open questions for which they have an equivalent machine, with its present repairs, except those that they asked or have answered. Each names such a machine, and an answer from it is accepted. No answer is saved from a machine that isn't equivalent, or to a withdrawn question.
   - Only tested: The inbox's cursors, and the asker's name in it.
6. **I review only my own machines, and nobody else can change my posts.**
   - Proved: No remark, rating or answer is saved for a machine that its author hasn't registered. Nobody can change or delete someone else's post. Only leaving closes an account.
   - Only tested: Signing in, changing a password, and that leaving deletes all of the leaver's data and nobody else's.
7. **Only engineers change what a build or a kit is made of.**
   - Proved: Nobody but an engineer or an admin can change a quality, a model, a build or a kit.
   - Only tested: That only an admin appoints and dismisses engineers.
8. **Nothing that an asker does takes my answer off a page.**
   - Proved: A question that has an answer is never deleted. A correction leaves each answer on just the pages that it was on, under its question. The asker can always withdraw the question, which erases their name and words. It's then listed, without them, exactly where one of its answers applies.
   - Only tested: That leaving withdraws every question, that a withdrawn one keeps its place, source and time, and that it's deleted with its last answer.
9. **Only engineers and admins decide which build is on sale.**
   - Proved: Nobody else can change it, and it's always a recorded build. Naming one puts it on sale, and renaming the model or adding a build keeps that choice. A page, a list or a new question without a build is for the named one, or else the highest.
   - Only tested: That a recorded build can be named, and the `on_sale` in replies.
10. **Nothing that I later do to my machine changes which parts my earlier posts are about.**
    - Proved: A remark, rating or answer is saved with the repairs that my machine has then, and its build and repairs never change. A list of repairs is accepted exactly when the machine is mine, every kit finds its path, and every kit fits the model or is on that machine already. It's saved for that machine alone.
    - Only tested: Which status a refused list gets, the limit of five different kits, that giving up a machine forgets its repairs and registering again doesn't, and that data from before repairs opens with none.
11. **Only I can correct my question.**
    - Proved: Nobody else can change it. My correction is accepted exactly when the question is still open, the build and quality are recorded, and either it has no answer or I leave its words, model, build and quality as they are.
    - Only tested: Which status a refused correction gets, and that it saves nothing.
12. **My corrected question goes to the owners who'd have got it had I asked it that way.**
    - Proved: It's saved with the words and quality that I sent, under the same id, name and time, and no other question changes. Its build is the one that I sent, or else the one that it had if the model is the same, or else the one on sale. Rule 5 then holds of it as corrected.
    - Only tested: The reply, and its place in lists.
13. **While my answer stands, its question can be withdrawn but never changed.**
    - Proved: Nothing changes a question that has an answer, except to erase its asker's name and words.
    - Not promised: That I answer the words that I read. A question can still change while its first answer is being written, and nothing tells whoever is writing it. Questions that an earlier release let change stay as they are.
14. **No admin can dismiss or demote one who was added after them.**
    - Proved: The role that's worked out for a new admin is above that of every member whom the store lists.
    - Only tested: That they get that role, that nobody can change an equal or a higher one, and that a dismissal holds for old tokens and after a restart.
15. **No post takes a member beyond 20 kinds of repaired machine.**
    - Checked at run time, on every change to the data, as all the quotas are. Counting the kinds is only tested.

The proofs stop in three places:
- **At the store,** whose word they take for what its tables do. It also cuts each list into parts, and promises a proof nothing about which rows are in which. So what's proved is that it's given every row and the caller's cursor, that the right rows become items, and that its answer isn't altered.
- **At HTTP.** They begin where a route reads or changes the data, and end at the value that it returns. Reading a request and writing JSON are only tested. "Accepted" is of a request that has got that far, and is within its member's quota.
- **At a panic or a limit.** A request that's stopped has no answer for a proof to describe.

Names are public, since every remark, question and answer shows its author's, and they can't be changed. It's proved that nobody joins under one that has an `@`, but nothing else in a name is checked for privacy. `ADMIN_NAME` may have one, and so may an account from an earlier release.

Other privacy is only tested: that nobody else sees a member's list of machines, that no rating names who gave it, and that only engineers can read which parts a build has. But a remark or an answer shows its author's build and repairs, and so does a rating's `sources`. Where few owners have that kind of machine, a reader can work out who gave a rating, and its stars.

The tests also compare every page and inbox with a plain model, to the end of every list, as five members repair their machines, post, correct questions, remove posts and leave. Others send requests at the same time, cut the power during writes, and try each route as the wrong person.

With 120 builds of 300 assemblies, 10 qualities, 60,000 ratings and 60,000 remarks, a page took about 20 ms and the server 90 MB. Every page compares every build for every quality, so its time grows with the catalog: about 0.1 s for 1,000 such builds, and 0.8 s for 400 builds of 1,000 assemblies with 50 qualities. With 160 builds in which each of 1,000 assemblies names all 50 qualities, a page took 3 s and a 20-machine inbox 17 s. Many such pages at once get 429 or 504.

For repaired machines, a page compares each build and each kit once for each quality, and puts no machine together. With 120 builds of 300 assemblies and 10 qualities, a page took 0.01 s, and 0.12 s once 3,000 repaired machines had been rated for every quality.

Many accounts can still slow every page, since its time grows with all the posts about repaired machines, and nobody but their authors can remove those. With builds of 1,000 assemblies, where a page took 0.04 s, members each rated 20 kinds for 10 qualities. It took 0.08 s after 16 of them, 0.2 s after 128 and 0.6 s after 500. Sixteen who had each posted 1,000 lists before the limit made it 0.14 s. Questions and answers count too: at 240,000 of each, a page took 0.8 to 1.5 s.

A post about a repaired machine counts its author's kinds, which adds about 2 ms for each 1,000 posts that they have.
