# Reviews

## 2027-01-09, of commit a51788c

### What I tried
- **The arithmetic,** on the built server: 280 rounds of 70 random trees, with skipped failures and changing panels, wordings and briefings. The risks, combinations, disagreements' risks, own answers, shares, chances to reach, plans and 1,408 answers so far all agreed with a model of my own.
- **The server:** strangers, another chair and an admin asking for sealed estimates, a repeated call, a withdrawal racing the closing, a next round started three times at once, invitations sent again, the longest texts, formulas in the CSV, a kill and restart, and a data file cut short. Also some 60 ways to write a chance. I found nothing wrong.
- **The page,** in Chromium and in scenes, wide and on a phone: lost replies, two tabs, reloads, another person signing in, twelve measures, and declining each of the four questions that come before something is erased. Those four held.

### Bugs, worst first
Each was seen in Chromium, on the built server.

**1. A different apostrophe makes one failure into two, and the risk too low.**
- Input: set the target to 1 in 1,000, and the top condition to all of. Add the failure `'s-Gravenzande feed is lost`, and then `‘s-Gravenzande feed is lost`, which starts with U+2018, as a word processor would write it. Three engineers put both at 1 in 100. Close.
- Right answer: the second name is refused with "That's already failure A", as it is with `’` (U+2019). NOTES.md says that two names can't read the same "whatever their … style of apostrophe". As one event, the risk is 1 in 100, and Not met.
- What it did: took it as failure B, said "No single failure stops the barrier", and closed at **1 in 10,000, Met**.
- `Operator's error` is likewise accepted again with `´` (U+00B4), `ʼ` (U+02BC) or a backtick. So is `Back-up fails` with a non-breaking hyphen (U+2011), which reads just the same.

**2. A click beside a dialog erases what was typed in it, without asking.**
- Input: press Add a failure, type a name and a definition, and click on the page outside the dialog. Press Add a failure again. Or do the same with Add a measure.
- Right answer: it asks first, or keeps the typing. AGENTS.md has the rule "Ask before the page erases what someone wrote", and nobody pressed Cancel.
- What it did: closed at once, with no notice, and opened again empty. Up to 1,000 characters of definition, or a measure's ten chances, are lost.

**3. A chair who watches the estimates come in has their first closing refused.** This one is small.
- Input: the chair keeps the assessment on screen while the panel saves enough estimates. Once Progress says Enough for all, they press Close and reveal, and answer "Close for good?" with Close it.
- Right answer: it closes. The question was up to date, and nothing changed after it was asked.
- What it did: stayed open, and said "That wasn't saved, because this has changed since you opened it". Doing the same again closes it. In a scene, waiting 30 minutes first made no difference.

### For the owner to decide
These follow NOTES.md or README.md, but could hurt someone. I tried each.
- **An older median is called "the panel's latest".** Debris had a median of 1 in 10,000 in round 1, and 1 in 10 in round 2, which Ann missed. In round 3, Ann and Bo save the same estimate and both skip Debris. Bo's answer so far is 1 in 9.99, and Ann's is 1 in 5,000. Her page doesn't say which round it used, or that there's a later median.
- **A chair can outvote their panel unnoticed.** Three engineers said 1 in 10. The chair invited four more addresses, three of them under those engineers' names, added them to the open panel, and saved 1 in 1,000 from each. It closed at 1 in 1,000, Met. The results and the CSV show names alone, so nobody can tell the two Anns apart.
- **An estimate from the wrong person can't be set aside.** In that same round, an admin disabled one of the four before closing, but couldn't take them off the panel, and their estimate counted.
- **One failure under two names counts as two.** `Power is lost`, `Power is lost.` and `Loss of power` all go into one tree with no warning, which does the same harm as bug 1.
- **An unseen space in the briefing makes it another question.** With `Winter` changed to `Winter ` for the next round, no gap is filled any more, and the briefing can't be put back once that round is open.
- **A withdrawn estimate stays on the server's disk.** The page says that the reasoning "will be erased", but just afterwards it could still be read in the data folder.
- **A risk can read the same as its target, and miss it.** A risk of 1 in 299.7 is shown as "1 in 300", beside "Target 1 in 300, Not met".
