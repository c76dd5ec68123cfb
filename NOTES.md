# Notes

## Open questions about the spec
- **How few estimates are too few?** The brief gives no number. The chair sets it for each assessment before it opens. It's 3 unless they change it, and never under 2.
- **May the chair close while a failure has too few?** We say yes, after a warning, so that an absent engineer can't hold a round open for ever. The estimates are then revealed, but there's no final figure. The way to get one is another round.
- **What's the median of an even number of estimates?** We take the plain average of the middle two. Some teams take their geometric mean, which is never higher, so ours is the cautious choice.
- **What does "move the answer most" measure?** We put one failure at its lowest estimate and then at its highest, hold the others at their medians, and rank by the difference in the overall risk.
- **Are estimates anonymous after closing?** No. The panel sees who gave each one, and why, since that's what they need to talk it through. So do the chair and every admin. Engineers are told so before they estimate.
- **Does a new briefing make it a new question?** We go by a failure's own wording alone. So if round 2 assumes a worse storm, engineers can still keep last round's estimate with one press, and the results show last round's risk even if the tree has changed. The alternative is to hide both when the briefing or the tree differs.
- **How far is a chair trusted?** Fully. Any chair can disable any engineer or withdraw their invitation, even on another chair's panel, which can cost that round its figure. A chair can also add anyone to an open panel, even a second address of their own, who then counts toward the median and sees every estimate at closing. The alternatives are to leave accounts to admins, and to fix the panel at opening.
- **Does anyone on the team write decimal commas?** We read 1 in 1,500 and 1 in 333,333 as English does, which is a thousand times safer than such a person would mean. The form says the chance back as a percentage. The alternative is to refuse every comma.

## Rules that must always hold
An *assessment* is one round of estimates on one fault tree. It's a draft, then open, then closed.

Who may see and do what:
- An **engineer** sees an assessment only if they're on its panel, and only once it has opened. They give, change and withdraw their own estimates while it's open.
- A **chair** starts assessments. In their own, they draw the tree, pick the panel, open and close. They estimate only if they put themselves on the panel.
- An **admin** gives out roles, and can stand in for the chair of any assessment.
- Anyone else can't see an assessment at all.

Estimates:
1. Nobody sees anyone else's estimate or reasoning until closing, not even the chair or an admin.
2. Nobody gives, changes or removes an estimate for someone else.
3. An estimate comes from someone on the panel, for a failure in the tree, while the assessment is open. Each engineer has at most one for each failure.
4. An engineer who has given an estimate can't be taken off the panel, and nobody is on a panel twice.

Assessments:

5. Only a chair starts an assessment, and only its chair or an admin changes it.
6. An assessment opens only with a finished tree, and a panel that's large enough to give every failure enough estimates. Someone whose account is disabled, or whose invitation was withdrawn, doesn't count toward that.
7. Once it's open, the question is fixed: the tree, the wording, the target and the number of estimates needed. So are its chair, its round's number and the round before it.
8. Closing is final. A closed assessment never changes, and only a draft can be deleted. A later round follows a closed one, and has the next number.

The answer:

9. A tree has at most ten failures.
10. A failure that appears in several branches counts as one event.
11. The overall risk comes from each failure's median estimate.
12. Each listed combination stops the barrier, none contains another, and none is missing.
13. If any failure has too few estimates, there's no final figure.

## Other rules that a user would notice
- A chance is for one closure. It runs from 1 in a billion to 100%, so 0 is refused. It can be written as 1 in 500, 1/500, 1:500, 0.2%, 0.002 or 2e-3.
- A comma always marks thousands, and a point decimals. A number that looks meant the other way, such as 1 in 1.000, 0,2% or 1 in 3333,333, is refused. One that's already saved keeps its value, but can't be kept for another round.
- Two failures in a tree can't have names that read the same, whatever their case, spacing, invisible characters or style of apostrophe. The chair reuses the first instead.
- A failure can be under a condition only once, and it leaves the tree with its last appearance. Its letter is then free for the next new one.
- A tree has at most 20 conditions, counting the top one. A panel has at most 30 engineers.
- A chair's unsaved change to a draft's tree or details stays on their device, for their account, until they save or discard it. Opening on that device asks about it first, and uses only what's saved.
- While an assessment is open, the chair can add to the panel, and can remove someone who has no estimates if enough are left who can give them. Someone who has left can be removed as long as the panel stays as large as the number needed.
- While it's open, the chair and the panel see how many estimates each failure has, and how many each engineer has given.
- An engineer may skip a failure. The median is of those who didn't.
- Too few estimates block the figure even for a failure that makes no difference to the tree. The combinations and the estimates are still shown then, but no chance that's combined from them.
- Combinations are listed with the fewest failures first, and then the likeliest first.
- Disagreements that move the answer equally are listed by letter. Two count as equal if they differ only from about the risk's thirteenth digit on, and one that can't move its sixteenth is shown as having no effect.
- A risk that equals the target meets it, and so does one that's over by no more than rounding: a billionth of the target, plus about 10⁻¹⁴. A disagreement "decides the target" if its lowest estimate meets it and its highest doesn't.
- Figures are shown to three significant digits, and the target is judged before that rounding.
- A closed assessment can have one next round. That starts as a draft with the same tree, details and panel, and no estimates.
- In a later round, an engineer who was on the last panel sees its median and their own estimate for each failure that's worded the same, whatever its letter now, and can give that estimate again with one press.
- The estimates of someone whose account is disabled still count.
- A chair who is made an engineer loses their assessments, apart from those whose panel they're on. An admin can carry on with them.
