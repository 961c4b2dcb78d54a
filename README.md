# Sibling reviews

An HTTP review service for an appliance maker. Engineers record what each model is made of, and which assemblies determine each quality, such as noise. A model's page then has its own remarks, ratings and answers, and those of the siblings whose relevant parts are the same. Shoppers' questions go to the owners of all those machines. NOTES.md has the rules and the open questions.

## Running it

    stet build
    ADMIN_NAME=admin ADMIN_PASSWORD='a long password' tmp/main

It listens on `HOST` and `PORT` (127.0.0.1:8080), and keeps its data in the folder `DATA` (data/). The admin is added at the first start. If they leave or lose their password, start it with an `ADMIN_NAME` that hasn't been used, which adds another.

It opens an earlier release's data, but an earlier release can't open its data. So back that folder up before you upgrade.

In another shell, record two washers with one motor, review one, and read the other's page:

    api=127.0.0.1:8080
    token() { curl -s $api/$1 --json "{\"name\": \"$2\", \"password\": \"a long password\"}" | sed 's/.*"token":"\([^"]*\)".*/\1/'; }
    admin="Authorization: Bearer $(token login admin)"
    ann="Authorization: Bearer $(token join ann)"

    curl -X PUT $api/qualities/noise -H "$admin" --json '{"name": "Noise"}'
    for model in aqua brook; do
      curl -X PUT $api/models/$model -H "$admin" --json "{\"name\": \"The $model\"}"
      curl $api/models/$model/builds -H "$admin" --json '{"build": 1, "assemblies": {
        "motor": {"part": "M-200", "revision": "B", "determines": ["noise"], "contains": {
          "bearing": {"part": "6204", "revision": "A"}}},
        "panel": {"part": "PANEL-'$model'", "revision": "A"}}}'
    done

    curl -X PUT $api/me/machines/aqua/1 -H "$ann"
    curl -X PUT $api/me/ratings/aqua/1/noise -H "$ann" --json '{"stars": 2}'
    curl $api/remarks -H "$ann" --json '{"model": "aqua", "build": 1, "quality": "noise", "text": "It whines."}'
    curl $api/models/brook

Ann's remark and rating are there, each with `"source":{"model":"aqua","name":"The aqua","build":1,"repairs":[],"borrowed":true,"same_parts":true}`.

## What's borrowed

A *build* is a production run of a model, whose number is on the machine's rating plate. When a part is revised in production, engineers add a build. A *repair kit* replaces one assembly, with all that's inside it, in machines that are already sold. Pages and questions are about a build as built. A remark, rating or answer is about a build with the kits that its owner had fitted when they posted it, which its `repairs` lists.

Each assembly sits in a named *slot*, such as `motor`. It's *relevant* to a quality if it `determines` it, or is inside one that does. A machine, as repaired, is *equivalent* to a build for a quality if they have relevant assemblies, in the same slots, with the same parts and revisions, and neither has any more. If neither it nor its own build has any, it's equivalent to that build alone. If a correction leaves one of its kits without its path, it's equivalent to none.

## Routes

Bodies are JSON, and a `?` marks an optional field. An error is `{"error": CODE, "message": …}`. A list of posts or ratings is `{"items": […], "next": CURSOR}`, and takes `?from=CURSOR&limit=50` (up to 200).

| Anyone | |
|-|-|
| `POST /join`, `POST /login` | `{name, password}`. Returns a `token`, to send as `Authorization: Bearer` |
| `GET /qualities`, `GET /models` | The qualities, and the models with their build numbers and `on_sale`, which is null for one with no build |
| `GET /kits` | Each repair kit's code, `name` and the models that it `fits` |
| `GET /models/:model` | The page: for each quality, its `rating`, its `same_parts_rating`, which leaves out ratings of other parts, its 5 newest remarks, and its 5 newest questions with up to 3 answers each |
| `GET /models/:model/qualities/:quality/remarks` | All of a page's remarks |
| `GET /models/:model/qualities/:quality/questions` | All of its questions |
| `GET /models/:model/questions/:id/answers` | All of a question's answers on that page |
| `GET /healthz` | Whether it's ready |

A page and its lists are for the build on sale, unless you add `?build=N`. That's the model's highest, unless engineers have named another.

| Members | |
|-|-|
| `PUT`, `DELETE /me/machines/:model/:build` | Register a machine, or give it up |
| `PUT /me/machines/:model/:build/repairs` | `{kits}`. The whole list of kits fitted to it, in order: up to five, or `[]` for as built. An unknown kit gets 404. One whose path isn't there gets 409, as does one that doesn't fit the model, unless the machine has it already |
| `PUT`, `DELETE /me/ratings/:model/:build/:quality` | `{stars}`, from 1 to 5. You have one for each list of repairs, and deleting removes them all |
| `POST /remarks` | `{model, build, quality, text}` |
| `POST /questions` | `{model, build?, quality, text}`. This needs no machine |
| `PUT /questions/:id` | The same body, to correct your own. It keeps its id, its time and its place in lists. Without `build`, it keeps its build if the model is the same. Once it has an answer, another quality gets 409 |
| `GET /me/inbox` | The questions that you can answer, each with the machine to answer from |
| `POST /questions/:id/answers` | `{model, build, text}`, naming your own machine |
| `DELETE /remarks/:id`, `/questions/:id`, `/answers/:id` | Remove your own. A question that has answers stays above them, with `author` and `text` null |
| `GET /me/machines`, `/me/ratings`, `/me/remarks`, `/me/questions`, `/me/answers` | List your own |
| `PUT /me/password` | `{old_password, new_password}`. Returns a new `token`, and all your earlier ones stop working. There's no reset |
| `POST /logout`, `DELETE /me` | Leaving removes all of yours in that way, and needs `{password}` ten minutes after logging in |

| Engineers | |
|-|-|
| `PUT /qualities/:quality`, `PUT /models/:model` | `{name}`. The code in the path has lower-case letters, digits, `-` and `_`, as a slot does |
| `POST /models/:model/builds` | `{build, assemblies}`. Each slot has `{part, revision, determines?, contains?}` |
| `GET`, `PUT /models/:model/builds/:build` | `{assemblies}`. Read a record, or correct a wrong one |
| `GET`, `PUT /kits/:kit` | `{name, fits, path, assembly}`. Read, record or correct a kit. `fits` lists models, and `path` the slots that lead to the assembly that it replaces, such as `["motor", "bearing"]` |
| `PUT`, `DELETE /models/:model/on-sale` | `{build}`. Name the build on sale, or go back to the highest |
| `PUT`, `DELETE /engineers/:name` | Appoint or dismiss an engineer. Only the admin may. Anyone can join under any free name, even an email address, so ask the person for theirs first |

There can be 50 qualities and 200 kits. A build or a kit has up to 1,000 assemblies, 16 deep from the machine's top. Its record has to fit in 1 MiB (1,048,576 bytes) of JSON both as it's sent and as it reads back, or it gets 413. It reads back without spaces, and with `determines` and `contains` in every assembly, which adds up to 30 bytes to each.

A member has up to 20 machines and 1,000 posts of each kind, each of up to 4,000 characters. Their remarks, questions and answers together hold up to 200,000 bytes of UTF-8 text, and a post or a correction that would pass that gets 409. This slows a flood and doesn't stop one, since anyone can open more accounts.

## What's proved, and what isn't

The numbers are those of the rules in NOTES.md. Rules 1 to 4 are proved of a model's page and of its three lists, for the build that was asked for.

| Rule | Proved | Only tested |
|-|-|-|
| 1 | A repaired machine has, at each path, what the last kit to cover that path put there, or else what its build has. It's found equivalent to a build exactly when the definition above holds, and never if a part differs anywhere inside an assembly that determines the quality. Every remark or answer listed, and every rating counted, is from the page's own model or an equivalent machine. So is every question, unless it's there for such an answer. Adding or correcting a build or a kit saves what was sent, and changes no other | That a valid build or kit is accepted, and accepted again as it reads back, and that a misspelled quality or model isn't |
| 2 | Every remark, question or answer listed has its own model, build and repairs, and its own words and author unless it was withdrawn, and says truly whether it's borrowed and has the same parts. A rating names each build and list of repairs that it counts, once, with its number of owners. A post is saved under its author's own name, and a page has its model's | Qualities' names, the times of posts, the order of a rating's `sources`, and a member's own lists |
| 3 | An owner's remark or rating is accepted whatever it says, and saved as it was sent. A page has every quality. Each list is drawn from all the posts that apply, and none is dropped for its words or its author. An answer that applies brings its question with it, unless an earlier release deleted that. Every owner with a rating that applies is counted | That following a list's cursors reaches all of it, from the newest |
| 4 | A rating counts one vote for each owner, whatever its stars. It's of the page's own parts if they rated those. Among those that tie, it's of the page's own model if there is one, and then the latest. The count of owners, the stars and the average are those of just these votes, and `same_parts_rating` is of just those among them that have the same parts. Rating again replaces one with the same repairs and no other, and deleting removes just that owner's ratings of that build and quality, all of them | That the store's ids, which say what's latest, keep rising |
| 5 | A member is sent their own inbox. It's drawn from all the questions, and takes exactly the open ones of other people that they haven't answered and have an equivalent machine for, with its present repairs. Each names such a machine, and an answer from it is accepted. No route can save an answer from a machine that isn't equivalent, or to a withdrawn question | Its cursors |
| 6 | No route can save a remark, rating or answer for a machine that its author hasn't registered, or change or delete someone else's post. Only leaving closes an account. | Signing in, changing a password, and that leaving deletes all of the leaver's data and nobody else's |
| 7 | No route changes a quality, a model, a build or a kit for anyone but an engineer or the admin | That only the admin appoints and dismisses engineers |
| 8 | No change deletes a question that has an answer, or moves it to another quality. After a correction, each answer belongs on just the pages that it did, with its question above it. Its asker can always withdraw it, which erases their name and words. It's then listed, without them, exactly where one of its answers applies | That leaving withdraws every question, that a withdrawn one keeps its place, source and time, and that it's deleted with its last answer |
| 9 | No route changes the build on sale for anyone but an engineer or the admin, or names one that isn't recorded. Naming one puts it on sale, and renaming a model or adding a build keeps that choice. A page, a list or a question without a build is for the named one, or else the highest | That a recorded build can be named, and the `on_sale` that's sent |
| 10 | No route saves a remark, rating or answer with any repairs but its machine's present ones, or changes the build or repairs of one that's saved. A list of repairs is saved, for that machine alone, exactly when it's the caller's, and every kit finds its path, and either fits its model or is on that machine already | Which status a refused list gets, the limit of five different kits, that giving up a machine forgets its repairs and registering again doesn't, and that earlier data opens with none |
| 11 | No route changes an open question for anyone but its asker. A correction is accepted exactly when the question is open and the caller's, its build and quality are recorded, and it doesn't change the quality of one that has an answer | Which status a refused correction gets, and that it saves nothing |
| 12 | A correction saves the words and quality that were sent, under the same id, asker and time, and changes no other question. Its build is the one that was sent, or else its own if the model is the same, or else the one on sale. Inboxes go by the question as it's now saved, so what's proved of rule 5 holds of it as corrected | The reply, and its place in lists |

The proofs stop in three places:
- **At the store,** whose word they take for what its tables do. It also cuts each list into parts, and promises a proof nothing about which rows are in which. So what's proved is that it's given every row and the caller's cursor, that the right rows become items, and that its answer isn't altered.
- **At HTTP.** They begin where a route reads or changes the data, and end at the value that it returns. Reading a request and writing JSON are only tested. "Accepted" is of a request that has got that far, and is within its member's quota.
- **At a panic or a limit.** A request that's stopped has no answer for a proof to describe.

The quotas are checked at run time, on every change to the data. It's only tested that nobody else can tell which machines a member has registered or who gave a rating, and that only engineers can tell which parts a build has.

The tests also compare every page and inbox with a plain model, to the end of every list, as five members repair their machines, post, correct questions, remove posts and leave. Others send requests at the same time, cut the power during writes, and try each route as the wrong person.

With 120 builds of 300 assemblies, 10 qualities, 60,000 ratings and 60,000 remarks, a page took about 20 ms and the server 90 MB. Every page compares every build for every quality, so its time grows with the catalog: about 0.1 s for 1,000 such builds, and 0.8 s for 400 builds of 1,000 assemblies with 50 qualities. With 160 builds in which each of 1,000 assemblies names all 50 qualities, a page took 3 s and a 20-machine inbox 17 s. Many such pages at once get 429 or 504.

A page also fits the kits and compares the parts once for each quality and each kind of repaired machine that has posts about it. With 120 builds of 300 assemblies and 10 qualities, about 230 such kinds took a page from 10 ms to 90 ms. A member can make a new kind for each post, if there are enough kits. With builds and kits of 1,000 assemblies, one member's 3,000 posts added 0.7 s to every page.
