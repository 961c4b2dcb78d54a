# Reviews

## 2027-01-09, at 7c5361e

**No bug found.** Four gaps that README.md or NOTES.md already touches on could hurt a user, so they're below for the owner to decide.

### What I tried

All of it was against the built server, over HTTP.

- **A separate model,** written from the spec and the tickets: 30 runs of 900 random actions, with kits, repairs, corrections of every kind, withdrawals and leavers. Every status, page, list, rating and inbox agreed. Most runs began on one of three earlier releases and upgraded, and all of them restarted.
- **Edges and odd input:** blank, invisible and longest text, bad UTF-8, repeated and misspelled fields, the depth limit, bad ids and cursors, odd account names, and passwords that joining refuses.
- **The wrong person, and repeats:** strangers, staff, a dismissed engineer, old tokens, and a request sent again after a restart.
- **Callers at once:** correcting, answering and withdrawing one question, 51 corrections racing for the last of a quota, and posting while leaving.
- **The largest member:** 48 MB of posts from before the quota, upgraded, corrected, and then removed by leaving.
- **The data:** ten kills during writes lost nothing that was acknowledged. A linked folder works, and a second server on one folder is refused. So is a damaged journal, or one cut short after a clean stop. One cut short after a kill opens without its last writes, and with no warning if the cut is at a line's end. That's the store library's way.

### For the owner to decide

In 1 to 3, the catalog is that of TICKET.md's cases: Aqua 1 and Cove 1 share a motor, and the Brook has another.

1. **An asker can change what my answer seems to say.** Sam asks "Is it quiet?" about the Cove's noise, and Ann answers "Yes, always." from her Aqua 1. Sam corrects it to "Does it catch fire?" and gets 200. The Cove's page now has Ann, by name, saying "Yes, always." to that. Nothing marks the edit, the question's time is still before the answer's, and Ann isn't told. This is the open question in NOTES.md. Should an answered question's words be fixed, or the change be shown?

2. **An answered question isn't "as if I'd asked it that way".** Sam then corrects the model to the Brook, with "Does the Brook catch fire?".
   - It stays on the Cove's page, with its new words above Ann's answer about the Aqua, marked `borrowed` true and `same_parts` false. The ticket says that it leaves its old pages at once.
   - On the Brook's page it has no answer. Ann also owns a Brook, but it isn't in her inbox, and her answer from the Brook gets 409 `already_answered`. A fresh question does reach her. Rule 12 says "exactly the owners who'd have got it", and a later line of NOTES.md makes this exception.
   - Correcting its quality gets 409 `has_answers`, so one answer from anyone leaves a misfiled question misfiled.

   Should a correction be allowed to move an answered question at all, and if so, may its answerers answer again?

3. **A rating can give its author away.** Ann fits `["quiet", "dial"]` to her Aqua 1, remarks on its looks, and gives its noise one star. Her remark shows her name with that build and those repairs. The Brook's noise rating shows one owner with the same build and repairs, and one star. Anyone can put the two together, and the rarer the list of repairs, the surer they are. NOTES.md says "Ratings are anonymous", and rule 2 requires the repairs to be shown. Is that anonymous enough? README.md said that nobody can tell, and now gives this gap.

4. **Repairs make every page slow, and a flood of them takes pages down.** Both trials had 40 models of 3 builds, 10 qualities and 20 kits, on four cores.
   - With builds of 1,000 assemblies, each of 128 new accounts registered one machine, and 1,000 times set a random list of five kits, rated it and posted a one-letter remark. That's within every quota, and took about two minutes from 128 addresses. Another model's page went from 0.07 s to 4 s after 16 accounts and 16 s after 64. After 128 it got 504 at 30 s. Nobody but their authors can remove those posts.
   - With builds of 300 assemblies and 6,000 ordinary owners, half of whom had fitted one or two kits, a page took 1.1 s and was 2.6 MB. Fifteen pages at once took 3 to 6 s each.

   README.md gives the cost of one such member. Should there be a limit on a member's different lists of repairs, or a way to remove an account?

## 2027-01-09, a second look, at 4b13496

**No bug found.** Three more gaps are below for the owner to decide. The first review's four still stand, since the code hasn't changed.

### What I tried

I read all of the server's code, and tried what the first review doesn't list. The simulated disk and days were scenario tests that I didn't commit. The rest was against the built server.

- **A full or failing disk,** simulated. Every write that I tried got 507 or 503, removals too, and pages went on. Writes resumed afterwards, and the page was the same after a power cut.
- **Full memory,** at a limit of 128 MB. New posts got 507, and a list of 200 long remarks got 503 once. Removing, withdrawing, leaving, dismissing and changing a password all worked, and a kill lost none of 17,532 remarks.
- **Erasing,** over two simulated days. Replaced, withdrawn and removed words, and a leaver's name, were out of the files within three hours, except as in 6.
- **Upgrading the very first release's data,** with 60,000 posts. Twenty kills, spread over the upgrade, lost nothing. Nor did upgrading with no room for the files, or going back, which are both refused. A member who left just before the upgrade was removed after it.
- **Losing a right in the middle of a request,** by dismissal, leaving, logging out, a new password or giving up the machine. Each such request was refused.
- **Taking over a name.** Someone who joins under a leaver's name gets neither their role nor their stored replies. Nor does `ADMIN_NAME` promote an existing member. No new password reached the log or the files.
- **Odd input:** codes that begin alike, such as `a`, `a-` and `a0`, builds up to 9999, part numbers that run into their revisions, odd queries, paths and content types, and cursors through 1,000 ratings with the longest codes.
- **Size.** The fullest page, with 50 qualities and every post at its longest, was 31 MB and took 0.4 s. With 240,000 questions and as many answers, half of those from repaired machines, a page took 0.8 s, or 1.5 s for a model with no posts. That grows in step with the posts, and 32 such pages at once took up to 17 s.

### For the owner to decide

5. **An admin who has gone, or whose password is stolen, can't be shut out.** I restarted with `ADMIN_NAME=boss`, as README.md says to when an admin is lost. Boss got 403 `outranked` both for dismissing the first admin and for making them an engineer. The first admin then logged in, dismissed an engineer whom Boss had appointed, and corrected Aqua 1 to `{"assemblies": {}}`. That took every borrowed review off the Cove's page, and no earlier record is kept to put back. NOTES.md says "Nobody can dismiss an admin", so it's deliberate. Should whoever runs the server be able to?

6. **Words that were sent with an `idempotency-key` outlast their removal, by more than NOTES.md says.** Sam asks "Call me on 555 0100" with such a header, corrects it, and withdraws it. After a restart, repeating his first request gets 201 with the old words, though nothing is posted again. In simulated time, replaced, withdrawn and removed words that had been sent this way were still in the store's files after 30 hours, and gone by 32. NOTES.md says "a day", and the ticket says "Its old words aren't kept". Only their author can get them back, with the same request, and leaving erases them. Is that acceptable, with NOTES.md saying so?

7. **Joining under an email address publishes it.** `ann.smith@example.com` joins and asks a question, and anyone who reads the page gets that as its `author`. README.md allows such names, and NOTES.md says that posts show the account's name, but joining doesn't refuse or warn. There's no way to change a name, so her only cure is to remove her posts. Should such names be refused, or kept off pages?
