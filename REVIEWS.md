# Reviews

## 2027-01-09, of commit a51788c

### What I tried
- **The arithmetic,** on the built server: 280 rounds of 70 random trees, with skipped failures and changing panels, wordings and briefings. The risks, combinations, disagreements' risks, own answers, shares, chances to reach, plans and 1,408 answers so far all agreed with a model of my own.
- **The server:** strangers, another chair and an admin asking for sealed estimates, a repeated call, a withdrawal racing the closing, a next round started three times at once, invitations sent again, the longest texts, formulas in the CSV, a kill and restart, and a data file cut short. Also some 60 ways to write a chance. I found nothing wrong.
- **The page,** in Chromium and in scenes, wide and on a phone: lost replies, two tabs, reloads, another person signing in, twelve measures, and declining each of the four questions that come before something is erased. Those four held.

### Bugs, worst first
Each was seen in Chromium, on the built server.

**1. A different apostrophe makes one failure into two, and the risk too low.**
- Input: set the target to 1 in 1,000, and the top condition to all of. Add the failure `'s-Gravenzande feed is lost`, and then `‘s-Gravenzande feed is lost`, which starts with U+2018, as a word processor would write it. Three engineers put both at 1 in 100. Close.
- Right answer: the second name is refused with "That's already failure A", as it is with `’` (U+2019). NOTES.md says that two names can't read the same "whatever their … style of apostrophe". As one event, the risk is 1 in 100, and Not met.
- What it did: took it as failure B, said "No single failure stops the barrier", and closed at **1 in 10,000, Met**.
- `Operator's error` is likewise accepted again with `´` (U+00B4), `ʼ` (U+02BC) or a backtick. So is `Back-up fails` with a non-breaking hyphen (U+2011), which reads just the same.

**2. A click beside a dialog erases what was typed in it, without asking.**
- Input: press Add a failure, type a name and a definition, and click on the page outside the dialog. Press Add a failure again. Or do the same with Add a measure.
- Right answer: it asks first, or keeps the typing. AGENTS.md has the rule "Ask before the page erases what someone wrote", and nobody pressed Cancel.
- What it did: closed at once, with no notice, and opened again empty. Up to 1,000 characters of definition, or a measure's ten chances, are lost.

**3. A chair who watches the estimates come in has their first closing refused.** This one is small.
- Input: the chair keeps the assessment on screen while the panel saves enough estimates. Once Progress says Enough for all, they press Close and reveal, and answer "Close for good?" with Close it.
- Right answer: it closes. The question was up to date, and nothing changed after it was asked.
- What it did: stayed open, and said "That wasn't saved, because this has changed since you opened it". Doing the same again closes it. In a scene, waiting 30 minutes first made no difference.

### For the owner to decide
These follow NOTES.md or README.md, but could hurt someone. I tried each.
- **An older median is called "the panel's latest".** Debris had a median of 1 in 10,000 in round 1, and 1 in 10 in round 2, which Ann missed. In round 3, Ann and Bo save the same estimate and both skip Debris. Bo's answer so far is 1 in 9.99, and Ann's is 1 in 5,000. Her page doesn't say which round it used, or that there's a later median.
- **A chair can outvote their panel unnoticed.** Three engineers said 1 in 10. The chair invited four more addresses, three of them under those engineers' names, added them to the open panel, and saved 1 in 1,000 from each. It closed at 1 in 1,000, Met. The results and the CSV show names alone, so nobody can tell the two Anns apart.
- **An estimate from the wrong person can't be set aside.** In that same round, an admin disabled one of the four before closing, but couldn't take them off the panel, and their estimate counted.
- **One failure under two names counts as two.** `Power is lost`, `Power is lost.` and `Loss of power` all go into one tree with no warning, which does the same harm as bug 1.
- **An unseen space in the briefing makes it another question.** With `Winter` changed to `Winter ` for the next round, no gap is filled any more, and the briefing can't be put back once that round is open.
- **A withdrawn estimate stays on the server's disk.** The page says that the reasoning "will be erased", but just afterwards it could still be read in the data folder.
- **A risk can read the same as its target, and miss it.** A risk of 1 in 299.7 is shown as "1 in 300", beside "Target 1 in 300, Not met".

## 2027-01-09, a second review, of commit 7f7ae64
The code is the same as for the review above, so this one looked elsewhere, and didn't try that one's bugs again.

### What I tried
All of it was on the built server, with the page in Chromium.
- **Unsaved typing,** through links, Back, reloads, a closed tab, signing out, Keep my estimate, the round closing and being taken off the panel. Also two open assessments in turn, and one failure edited from two branches. This found bug 1. No typing reached another assessment or the next person to sign in.
- **Accounts and mail:** inviting members and invited chairs again, two admins demoting or disabling each other at once, 1,300 accounts, a stranger joining under an engineer's name, and a relay that's down through a restart or refuses some addresses. This found bug 2.
- **The rest of the page:** moving nodes by dragging and by keys, double clicks, a change while a question is being asked, sorting and paging the combinations, costs in an English and a Dutch browser, long names, dark mode and a phone. I found no wrong figure or edit. A one-word name of 59 letters makes Results scroll sideways on a phone.
- **Age and size:** data saved by commit 5034bf4 gave the same results after upgrading. With 60 closed rounds of the largest tree and panel, the list took 41 ms, and with twelve pages following, the slowest save took 43 ms.

### Bugs, worst first

**1. Unsaved estimates are erased without a word if the engineer leaves from another tab.**
- Input: open the example tree. On My estimates, type a chance and reasoning for all eight failures, without saving. Click Explore the tree, then Assessments, and open the assessment again.
- Right answer: the typing comes back, or the page asks before leaving. AGENTS.md has the rule "Ask before the page erases what someone wrote". Without the click on Explore the tree, the same steps put all 16 fields back, so an engineer learns that leaving is safe.
- What it did: all 16 fields were empty, with no question and no notice.
- A reload, Back, the link to last round and closing the browser's tab lose it too, from Explore the tree. So do a reload and that link from Progress.

**2. Typing an engineer's whole address and pressing Enter can put someone else on the panel.**
- Input: joanna@example.com has an account, and anna@example.com gets one later. In Add an engineer, the chair types `anna@example.com` and presses Enter.
- Right answer: Anna is added, since that's exactly her address, and the address is all that tells people apart.
- What it did: listed Joanna above Anna, and added Joanna without asking.
- A stranger can use this. One joined as "Di", at di@example.com.mail.example, before the chair invited Di at di@example.com. The chair typed Di's address and pressed Enter. The list had shown both addresses, but the panel then showed just "Di". The stranger could read the open assessment, and the real Di couldn't. Once the stranger had saved an estimate, even an admin couldn't take them off.

### For the owner to decide
I tried each of these.
- **A target isn't read back until it's too late.** A chair who types `0.1`, meaning 0.1%, has set 1 in 10. An estimate is said back as it's typed, but a target isn't, on saving, on opening or while the round is open. It closed at 1 in 69.3, **Met**, and by then the target couldn't be changed.
- **An old target with an unclear comma goes on into new rounds.** With `1 in 3333,333` saved by commit 5034bf4, round 2 opened with no warning, and was judged against 1 in 3.33 million. NOTES.md says that such a number "can't be kept for another round", which holds only for estimates.
- **Nobody is told that an invitation couldn't be delivered.** The relay refused one address, and couldn't take josé@example.com. The server gave up on both and said so only in its log, while People still listed them as invited.
- **A name can't be corrected once its owner has accepted,** by them or by an admin. So a chair's misspelling stays on every result, and the first admin is always "Admin".
