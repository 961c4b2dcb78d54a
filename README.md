# Sibling reviews

This is an HTTP review service for an appliance maker whose models share parts. Engineers record what each model is made of, and which assemblies determine each quality, such as noise. A model's page then has its own remarks, ratings and answers, and those of the siblings whose relevant parts are the same. Shoppers' questions go to the owners of all those machines.

## Running it

    stet build
    ADMIN_NAME=admin ADMIN_PASSWORD='a long password' tmp/main

It listens on `HOST` and `PORT` (127.0.0.1:8080), and keeps its data in the folder `DATA` (data/). Back that up before you upgrade, since an earlier release may not open a later one's data.

In another shell, record two washers with one motor, review one, and read the other's page:

    api=127.0.0.1:8080
    token() { curl -s $api/$1 --json "{\"name\": \"$2\", \"password\": \"a long password\"}" | sed 's/.*"token":"\([^"]*\)".*/\1/'; }
    admin="Authorization: Bearer $(token login admin)"
    ann="Authorization: Bearer $(token join ann)"

    curl -X PUT $api/qualities/noise -H "$admin" --json '{"name": "Noise"}'
    for model in aqua cove; do
      curl -X PUT $api/models/$model -H "$admin" --json "{\"name\": \"The $model\"}"
      curl $api/models/$model/builds -H "$admin" --json '{"build": 1, "assemblies": {
        "motor": {"part": "M-200", "revision": "B", "determines": ["noise"]},
        "panel": {"part": "PANEL-'$model'", "revision": "A"}}}'
    done

    curl -X PUT $api/me/machines/aqua/1 -H "$ann"
    curl -X PUT $api/me/ratings/aqua/1/noise -H "$ann" --json '{"stars": 2}'
    curl $api/remarks -H "$ann" --json '{"model": "aqua", "build": 1, "quality": "noise", "text": "It whines."}'
    curl $api/models/cove

Ann's remark and rating are on the Cove's page, each with `"source":{"model":"aqua","name":"The aqua","build":1,"repairs":[],"borrowed":true,"same_parts":true}`.

### Replacing an admin

If an admin leaves, or their password is lost or stolen:

1. Restart the server with a new `ADMIN_PASSWORD`, and an `ADMIN_NAME` that no member has, and that it has never been started with. That adds an admin, and dismisses nobody.
2. Log in as the new admin. If you get 401, nobody was added, and the log says why. Go back to step 1.
3. Send `DELETE /engineers/OLD_NAME`, or `PUT` to make them an engineer. It holds from their next request, with any token, and no restart undoes it. A dismissed admin is an ordinary member, and keeps their posts.
4. Their engineers stay, so dismiss any that you don't trust in the same way, and check the records. No route lists engineers.

Trying to dismiss or demote yourself or a later admin gets 403.

## What's borrowed

A *build* is a production run of a model, and engineers add one when a part is revised. A *repair kit* replaces one assembly, with all that's inside it, in machines that are already sold. Pages and questions are about a build as built. A remark, rating or answer is about a build with the kits that its owner had fitted when they posted it.

Each assembly sits in a named *slot*, such as `motor`. It's *relevant* to a quality if it `determines` it, or is inside one that does. A machine, as repaired, is *equivalent* to a build for a quality if they have relevant assemblies, in the same slots, with the same parts and revisions, and neither has any more. If neither it nor its own build has any, it's equivalent to that build alone. If a correction leaves one of its kits without its path, it's equivalent to none.

A post *applies* to a page if it's about that model, or about a machine that's equivalent to the page's build. A model's own post about other parts has `same_parts` false.

## Routes

Bodies are JSON, and a `?` marks an optional field. An error is `{"error": CODE, "message": …}`.

A list of posts or ratings is `{"items": […], "next": CURSOR}`, and takes `?from=CURSOR&limit=50`, with a limit of 1 to 200. Posts are listed from the newest. A `from` that's no cursor starts the list from its beginning.

A page and its lists are for the build on sale, unless you add `?build=N`. That's the model's highest, unless engineers have named another.

| Anyone | |
|-|-|
| `POST /join`, `POST /login` | `{name, password}`. Returns a `token`, to send as `Authorization: Bearer`. Joining under a name that has an `@` gets 400 |
| `GET /qualities`, `GET /models` | The qualities, and the models with their build numbers and `on_sale`, which is null for one with no build |
| `GET /kits` | Each repair kit's code, `name` and the models that it `fits` |
| `GET /models/:model` | The page: for each quality, its `rating`, its `same_parts_rating`, which leaves out ratings of other parts, its 5 newest remarks, and its 5 newest questions with up to 3 answers each |
| `GET /models/:model/qualities/:quality/remarks` | All of a page's remarks |
| `GET /models/:model/qualities/:quality/questions` | All of its questions |
| `GET /models/:model/questions/:id/answers` | All of a question's answers on that page |
| `GET /healthz` | Whether it's ready |

| Members | |
|-|-|
| `PUT`, `DELETE /me/machines/:model/:build` | Register a machine, or give it up |
| `PUT /me/machines/:model/:build/repairs` | `{kits}`. The whole list of kits fitted to it, in order: up to five different ones, or `[]` for as built. An unknown kit gets 404. One whose path isn't there gets 409, as does a new one that doesn't fit the model |
| `PUT`, `DELETE /me/ratings/:model/:build/:quality` | `{stars}`, from 1 to 5. You have one for each list of repairs, and deleting removes them all |
| `POST /remarks` | `{model, build, quality, text}` |
| `POST /questions` | `{model, build?, quality, text}`. This needs no machine. Without `build`, it's about the one on sale |
| `PUT /questions/:id` | The same body, to correct your own. It keeps its id, its time and its place in lists. Without `build`, it keeps its build if the model is the same. While it has an answer, any change gets 409 |
| `GET /me/inbox` | Other people's open questions that you can answer and haven't, each with the machine to answer from. No mail is sent |
| `POST /questions/:id/answers` | `{model, build, text}`, naming your own machine |
| `DELETE /remarks/:id`, `/questions/:id`, `/answers/:id` | Remove your own. A question that has answers is *withdrawn*, and stays above them with `author` and `text` null |
| `GET /me/machines`, `/me/ratings`, `/me/remarks`, `/me/questions`, `/me/answers` | List your own |
| `PUT /me/password` | `{old_password, new_password}`. Returns a new `token`, and all your earlier ones stop working. There's no reset |
| `POST /logout`, `DELETE /me` | End this session, or leave. Leaving removes all of yours in that way, and needs `{password}` ten minutes after logging in |

| Engineers and admins | |
|-|-|
| `PUT /qualities/:quality`, `PUT /models/:model` | `{name}`. The code in the path has lower-case letters, digits, `-` and `_`, as a slot does |
| `POST /models/:model/builds` | `{build, assemblies}`. Each slot has `{part, revision, determines?, contains?}` |
| `GET`, `PUT /models/:model/builds/:build` | `{assemblies}`. Read a record, or correct a wrong one |
| `GET`, `PUT /kits/:kit` | `{name, fits, path, assembly}`. Read, record or correct a kit. `fits` lists models, and `path` the slots that lead to the assembly that it replaces, such as `["motor", "bearing"]` |
| `PUT`, `DELETE /models/:model/on-sale` | `{build}`. Name the build on sale, or go back to the highest. Renaming the model or adding a build keeps the choice |
| `PUT`, `DELETE /engineers/:name` | Appoint or dismiss an engineer, or demote or dismiss an earlier admin. Only an admin may. Anyone can join under any free name, so ask the person for theirs first |

## Limits and speed

There can be 50 qualities and 200 kits. A build or a kit has up to 1,000 assemblies, 16 deep from the machine's top. Its record has to fit in 1 MiB of JSON both as it's sent and as it reads back, or it gets 413. Reading back adds up to 30 bytes to each assembly.

A post has up to 4,000 characters. A member gets 409 for a request that would take them beyond any of these:
- They may have 20 machines, and 1,000 each of remarks, ratings, questions and answers.
- Their remarks, questions and answers may together hold 200,000 bytes of UTF-8 text.
- Their remarks, ratings and answers may together be about 20 *kinds* of repaired machine. A kind is a model, a build and a list of kits, in order, that isn't empty. Removing the last post about a kind frees its place, and setting repairs isn't limited.

With 120 builds of 300 assemblies, 10 qualities, 60,000 ratings and 60,000 remarks, a page takes about 20 ms and the server 90 MB. A page's time grows with the catalog, to 0.8 s for 400 builds of 1,000 assemblies with 50 qualities. It grows with posts too, to 0.12 s once 3,000 repaired machines have been rated, and about 1 s with 240,000 answered questions. Many slow pages at once get 429 or 504.

## What's proved, and what's only tested

The numbers are those of the rules in NOTES.md. The first four are proved of a page and its three lists.

1. **A review is borrowed only where the parts are the same.** It's proved that every remark, answer and counted rating on a page applies to it, and so does every question, unless it's there for an answer that does. Machines are proved to match exactly as "What's borrowed" says, and a build or a kit to be saved as it was sent. Which records are accepted is only tested.
2. **Whatever is borrowed says where it came from.** It's proved that each listed post has its author's name and words, unless it's withdrawn, and truly gives its model, build, repairs, `borrowed` and `same_parts`. A rating is proved to name each build and list of repairs that it counts, with its number of owners. Times, the order of `sources` and a member's own lists are only tested.
3. **Bad reviews reach me just as good ones do.** It's proved that an owner's remark or rating is accepted whatever it says, that a page has every quality, and that its lists and figures are drawn from all the posts that apply. That a list's cursors reach all of it is only tested.
4. **I count once in each figure.** It's proved that the figures come from just one of my ratings, whatever its stars. One of the page's own parts comes first, then one of its own model, and then the latest. That the ids which say what's latest keep rising is only tested.
5. **My question goes to the owners of equivalent machines.** It's proved that a question is saved as it was sent or corrected, that an inbox takes exactly the open questions of others that its owner can still answer, and that an answer is accepted only from an equivalent machine. The inbox's cursors are only tested.
6. **I review only my own machines, and nobody else can change my posts.** This is proved of every change to the data, as is that only leaving closes an account. Signing in, passwords, and that leaving removes all of the leaver's posts are only tested.
7. **Only engineers and admins change the catalog.** This is proved, and so is which build is on sale. That only an admin appoints and dismisses engineers is only tested.
8. **An asker can't change or hide what I answered.** It's proved that an answered question can only be withdrawn, and that it's then listed wherever one of its answers applies. That it's deleted with its last answer is only tested.
9. **My posts stay about the same parts.** It's proved that a post is saved with my machine's present repairs, and that its build and repairs never change. That giving up a machine forgets its repairs is only tested.
10. **No admin can dismiss or demote a later one.** The role that's worked out for a new admin is proved to be above everyone's. That they get it, and that nobody can change an equal or a higher one, are only tested.
11. **No post takes a member beyond 20 kinds of repaired machine.** This is checked on every change, as the other limits on a member are. The counting is only tested.

The proofs take the store's word for what its tables do, and for how it cuts a list into parts. They don't cover reading a request, writing JSON or an error's status, or a request that's stopped by a panic or refused by one of the limits.

It's proved that nobody joins under a name that has an `@`. Other privacy is only tested: nobody else sees a member's list of machines, no rating names who gave it, and only engineers can read a build's parts.

The tests also compare every page and inbox with a plain model, send requests at the same time, cut the power during writes, and try each route as the wrong person. `stet prove` and `stet test --scripts` run the proofs and the tests.

## Known gaps

- Ownership and repairs are self-declared. One person with two accounts is two owners, and staff can be owners too.
- Nobody moderates posts, and only their authors can remove them. Anyone can open more accounts, so the limits slow a flood and don't stop one. Five hundred accounts took a page from 0.04 s to 0.6 s.
- Every remark, question and answer shows its author's name, which can't be changed. An admin's name, or one from an earlier release, may be an email address.
- A rating's `sources` show builds and repairs, as remarks and answers do. Where few owners have such a machine, a reader can work out who gave which stars.
- A question can change while its first answer is being written, and nothing tells whoever is writing it.
- Earlier releases could change or delete an answered question. The answers to a deleted one are only in their authors' own lists.
