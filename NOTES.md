# Notes

## Open questions about the spec
- **How few estimates are too few?** The brief gives no number. The chair sets it for each assessment before it opens. It's 3 unless they change it, and never under 2.
- **May the chair close while a failure has too few?** We say yes, after a warning, so that an absent engineer can't hold a round open for ever. The estimates are then revealed, but there's no final figure. The way to get one is another round.
- **What's the median of an even number of estimates?** We take the plain average of the middle two. Some teams take their geometric mean, which is never higher, so ours is the cautious choice.
- **What does "move the answer most" measure?** We put one failure at its lowest estimate and then at its highest, hold the others at their medians, and rank by the difference in the overall risk.
- **Are estimates anonymous after closing?** No. The panel sees who gave each one, and why, since that's what they need to talk it through. Engineers are told so before they estimate.

## Rules that must always hold
An *assessment* is one round of estimates on one fault tree. It's a draft, then open, then closed.

Who may see and do what:
- An **engineer** sees an assessment only if they're on its panel, and only once it has opened. They give, change and withdraw their own estimates while it's open.
- A **chair** starts assessments. In their own, they draw the tree, pick the panel, open and close. They estimate only if they put themselves on the panel.
- An **admin** gives out roles, and can stand in for the chair of any assessment.
- Anyone else can't see an assessment at all.

Estimates:
1. Nobody sees anyone else's estimate or reasoning until closing, not even the chair or an admin.
2. Nobody gives, changes or removes an estimate for someone else.
3. An estimate comes from someone on the panel, for a failure in the tree, while the assessment is open. Each engineer has at most one for each failure.
4. An engineer who has given an estimate can't be taken off the panel.

Assessments:

5. Only a chair starts an assessment, and only its chair or an admin changes it.
6. An assessment opens only with a finished tree, and a panel that's large enough to give every failure enough estimates.
7. Once it's open, the question is fixed: the tree, the wording, the target and the number of estimates needed.
8. Closing is final. A closed assessment never changes, and only a draft can be deleted.

The answer:

9. A tree has at most ten failures.
10. A failure that appears in several branches counts as one event.
11. The overall risk comes from each failure's median estimate.
12. Each listed combination stops the barrier, none contains another, and none is missing.
13. If any failure has too few estimates, there's no final figure.

## Other rules that a user would notice
