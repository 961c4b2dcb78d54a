# Reviews

## 2027-01-09, at 7c5361e

**No bug found.** Four gaps that README.md or NOTES.md already touches on could hurt a user, so they're below for the owner to decide.

### What I tried

All of it was against the built server, over HTTP.

- **A separate model,** written from the spec and the tickets: 30 runs of 900 random actions, with kits, repairs, corrections of every kind, withdrawals and leavers. Every status, page, list, rating and inbox agreed. Most runs began on one of three earlier releases and upgraded, and all of them restarted.
- **Edges and odd input:** blank, invisible and longest text, bad UTF-8, repeated and misspelled fields, the depth limit, bad ids and cursors, odd account names, and passwords that joining refuses.
- **The wrong person, and repeats:** strangers, staff, a dismissed engineer, old tokens, and a request sent again after a restart.
- **Callers at once:** correcting, answering and withdrawing one question, 51 corrections racing for the last of a quota, and posting while leaving.
- **The largest member:** 48 MB of posts from before the quota, upgraded, corrected, and then removed by leaving.
- **The data:** ten kills during writes lost nothing that was acknowledged. A linked folder works, and a second server on one folder is refused. So is a damaged journal, or one cut short after a clean stop. One cut short after a kill opens without its last writes, and with no warning if the cut is at a line's end. That's the store library's way.

### For the owner to decide

In 1 to 3, the catalog is that of TICKET.md's cases: Aqua 1 and Cove 1 share a motor, and the Brook has another.

1. **An asker can change what my answer seems to say.** Sam asks "Is it quiet?" about the Cove's noise, and Ann answers "Yes, always." from her Aqua 1. Sam corrects it to "Does it catch fire?" and gets 200. The Cove's page now has Ann, by name, saying "Yes, always." to that. Nothing marks the edit, the question's time is still before the answer's, and Ann isn't told. This is the open question in NOTES.md. Should an answered question's words be fixed, or the change be shown?

2. **An answered question isn't "as if I'd asked it that way".** Sam then corrects the model to the Brook, with "Does the Brook catch fire?".
   - It stays on the Cove's page, with its new words above Ann's answer about the Aqua, marked `borrowed` true and `same_parts` false. The ticket says that it leaves its old pages at once.
   - On the Brook's page it has no answer. Ann also owns a Brook, but it isn't in her inbox, and her answer from the Brook gets 409 `already_answered`. A fresh question does reach her. Rule 12 says "exactly the owners who'd have got it", and a later line of NOTES.md makes this exception.
   - Correcting its quality gets 409 `has_answers`, so one answer from anyone leaves a misfiled question misfiled.

   Should a correction be allowed to move an answered question at all, and if so, may its answerers answer again?

3. **A rating can give its author away.** Ann fits `["quiet", "dial"]` to her Aqua 1, remarks on its looks, and gives its noise one star. Her remark shows her name with that build and those repairs. The Brook's noise rating shows one owner with the same build and repairs, and one star. Anyone can put the two together, and the rarer the list of repairs, the surer they are. NOTES.md says "Ratings are anonymous", and rule 2 requires the repairs to be shown. Is that anonymous enough? README.md said that nobody can tell, and now gives this gap.

4. **Repairs make every page slow, and a flood of them takes pages down.** Both trials had 40 models of 3 builds, 10 qualities and 20 kits, on four cores.
   - With builds of 1,000 assemblies, each of 128 new accounts registered one machine, and 1,000 times set a random list of five kits, rated it and posted a one-letter remark. That's within every quota, and took about two minutes from 128 addresses. Another model's page went from 0.07 s to 4 s after 16 accounts and 16 s after 64. After 128 it got 504 at 30 s. Nobody but their authors can remove those posts.
   - With builds of 300 assemblies and 6,000 ordinary owners, half of whom had fitted one or two kits, a page took 1.1 s and was 2.6 MB. Fifteen pages at once took 3 to 6 s each.

   README.md gives the cost of one such member. Should there be a limit on a member's different lists of repairs, or a way to remove an account?
