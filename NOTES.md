# Notes
No question about the spec is open. README.md has the program's known limits.

## Rules that must always hold
An *assessment* is one round of estimates on one fault tree. It's a draft, then open, then closed.

Who may see and do what:
- An **engineer** sees an assessment only if they're on its panel, and only once it has opened. They give, change and withdraw their own estimates while it's open.
- A **chair** starts assessments. In their own, they draw the tree, pick the panel, open and close. They estimate only if they put themselves on the panel. They also see People, and invite engineers. One who is made an engineer loses their assessments, apart from those whose panel they're on.
- An **admin** gives out roles, and can stand in for the chair of any assessment. Nobody but an admin can disable or enable someone else's account, or delete an invitation.
- Anyone else can't see an assessment at all.

Estimates:
1. Nobody sees anyone else's estimate or reasoning until closing, not even the chair or an admin.
2. Nobody gives, changes or removes an estimate for someone else.
3. An estimate comes from someone on the panel, for a failure in the tree, while the assessment is open. Each engineer has at most one for each failure.
4. An engineer who has given an estimate can't be taken off the panel, and nobody is on a panel twice.
5. "Keep my estimate" gives an engineer's own estimate from last round again. It's offered, and allowed, only for the *same failure* under the *same briefing*. A failure is the same if it has exactly the same name and note, whatever its letter. A briefing is the same only if nothing in it differs, not even a space.

Assessments:

6. Only a chair starts an assessment, and only its chair or an admin changes it.
7. An assessment opens only with a finished tree, and a panel that's large enough to give every failure enough estimates. Someone whose account is disabled, or whose invitation was withdrawn, doesn't count toward that.
8. Once it's open, the question is fixed: the tree, the wording, the target and the number of estimates needed. So are its chair, its round's number and the round before it.
9. Closing is final. A closed assessment never changes, and only a draft can be deleted. A later round follows a closed one, and has the next number.
10. A tree has at most ten failures.
11. No failure is given a name that reads the same as another's in its tree, and no measure is given one that reads the same as another's in its assessment. Names read the same if they differ only in case, spacing, invisible characters, variant forms such as ligatures, closing full stops, or the style of an apostrophe, a double quotation mark or a dash. Hyphens and minus signs count as dashes, and two apostrophes as a double quotation mark. A name is compared only when it's added or changed, so two that were saved under an older rule don't block other edits.

The answer:

12. A failure that appears in several branches counts as one event.
13. The overall risk comes from each failure's median estimate.
14. Each listed combination stops the barrier, none contains another, and none is missing.
15. If any failure has too few estimates, there's no final figure.

Measures, which are pieces of work that would make some failures less likely:

16. The cheapest plan meets the target, no cheaper set of measures does, and a plan is found whenever one exists.
17. Only its chair or an admin changes an assessment's measures, and that never changes the assessment or its results.
18. Without a final figure, there are no measures and none of the Measures tab's figures.

An engineer's answer so far, which is the overall risk from their saved estimates while the assessment is open:

19. For an engineer who has estimated everything, it's the own answer that closing then gives them, if it gives a final figure.
20. Showing it saves nothing, and a gap that's filled never counts as an estimate. A *gap* is a failure that they haven't estimated.
21. A gap is filled with the median from the latest closed round that the engineer may see, in which the same failure got enough estimates under the same briefing, as rule 5 means those. That round needn't have had a final figure. The open round is never used, since its median would give away sealed estimates. So nothing is filled in during a first round, or for someone who is new to the panel.

The page:

22. Unsaved typing is never silently lost to a change of tab or a stray click, and never reaches the next person to sign in.
23. A round never closes without its final figure unless the chair was warned of just the failures that are short.

## Other rules that a user would notice
Chances:
- A chance is for one closure. It runs from 1 in a billion to 100%, so 0 is refused. It can be written as 1 in 500, 1/500, 1:500, 0.2%, 0.002 or 2e-3.
- Commas are read the English way: a comma always marks thousands, as in 1 in 1,500, and a point decimals. A number that looks meant the other way, such as 1 in 1.000, 0,2% or 1 in 3333,333, is refused.
- A number with an unclear comma that's already saved keeps its value. If it's an estimate, it can't be kept for another round. If it's a target, it does go on into the next round, and is refused only if that draft's details are saved.

A draft:
- A failure can be under a condition only once, and it leaves the tree with its last appearance. Its letter is then free for the next new one.
- A tree has at most 20 conditions, counting the top one. A panel has at most 30 engineers.
- The chair sets how many estimates each failure needs. It's 3 unless they change it, and never under 2.
- A chair's unsaved change to the tree or the details stays on their device, for their account, until they save or discard it. Opening on that device asks about it first, and uses only what's saved.

Questions:
- A yes to opening, closing, deleting, removing or withdrawing counts for what the page showed when it asked. It's refused if that has changed since, however long ago, and even if the page saw it change back. For closing, what counts is which failures have too few estimates.
- Withdraw's question names the failure, and says that the chance and the reasoning will be erased. Declining changes nothing, and keeps any unsaved typing.
- In a dialog with a form, a click outside or Escape asks first if anything in the form differs from when it opened. Declining leaves it as it was. An unchanged dialog closes at once, and Cancel discards without asking.

People and panels:
- A chair is trusted with their own panel. While it's open, they can add anyone to it, and can remove someone who has no estimates if enough are left who can give them. Someone who has left can be removed as long as the panel stays as large as the number needed.
- In Add an engineer, if the text contains @, Enter adds only the person with exactly that address, ignoring case and outer spaces, or else nobody. That person is listed first. Other matches are chosen by a click or the arrow keys. Without an @, Enter adds the first match.
- The panel's list shows each address in full to the assessment's chair and to admins. Nobody else is sent them there, not even another chair who is on the panel.
- While it's open, the chair and the panel see how many estimates each failure has, and how many each engineer has given.
- When a chair invites someone again, a new link is sent and the name stays as it was. An admin's invitation sets the name.
- People marks who is invited and who is disabled.

On My estimates:
- Unsaved typing is put back, with a note, after a link, Back, a reload or a closed browser tab, whichever of the assessment's tabs was showing. It stays on the device, for that account alone, until it's saved, rubbed out or withdrawn, or they sign out. If the device can't store it, leaving asks first.
- Each browser tab keeps its own typing. A new one gets what was last typed for each failure in any of them.
- Typing that can't go back is quoted until that's dismissed. That's if the round has closed, they've been taken off the panel, or the saved estimate has changed since they began. Where Back has already put it in the fields, Save asks which to keep instead.
- "Your answer so far" appears once the engineer has a saved estimate in this round, and follows each save, keep and withdrawal. Unsaved typing doesn't count. It's written as on Results, and never says Met or Not met.
- It names the gaps that were filled in. If any gap can't be filled, even one that makes no difference to the tree, there's no risk, and just those gaps are named. Either list goes by letter.

The results:
- An engineer may skip a failure. The median is of those who didn't, and that of an even number is the plain average of the middle two.
- If a round closes while a failure has too few estimates, even one that makes no difference to the tree, the combinations and the estimates are shown, but no chance that's combined from them. The way to a final figure is another round.
- After closing, the panel, the chair and every admin see who gave each estimate, and why. Engineers are told so before they estimate.
- Combinations are listed with the fewest failures first, and then the likeliest first.
- A disagreement is the difference in the overall risk between one failure's lowest estimate and its highest, with the others held at their medians. The largest comes first, and equal ones go by letter. Two count as equal if they differ only from about the risk's thirteenth digit on, and one that can't move its sixteenth is shown as having no effect.
- Figures are shown to three significant digits, and the target is judged before that rounding. A risk that equals the target meets it, and so does one that's over by no more than a billionth of the target, plus about 10⁻¹⁴.
- A disagreement "decides the target" if its lowest estimate meets it and its highest doesn't.

Later rounds:
- A closed assessment can have one next round. That starts as a draft with the same tree, details and panel, and no estimates or measures.
- An engineer who was on the last panel sees its median and their own estimate for each failure that's the same. If the briefing isn't the same, they're told so, and may type the same chance again.
- If the briefing or the tree differs at all, the results label the earlier risk "Last round, on a different question". A tree differs in any name, note, condition, letter, nesting or order. A change that's undone before opening is no difference, and nor is another title, target, number needed or panel.

On the Measures tab, which all who can see a final figure get:
- Each failure is listed with the share of the risk that would go if it never happened. The largest comes first, and ties go by letter, as for disagreements. A share is shown as a whole percentage or "under 1%", and as 0% if the failure makes no difference.
- If the target is missed, each also has the chance that it alone would have to reach: 1 in N, for the smallest N of three significant digits that meets the target. If 1 in a billion wouldn't, it's "Not enough alone".
- An assessment has at most 12 measures, in the order added, which can be changed even once it has a next round. Editing keeps a measure's place, and asks before overwriting a newer edit.
- A measure's name has up to 100 characters, and some of them must show. Its cost is a whole number from 1 to 1,000,000,000, with no currency.
- A measure names one or more of the tree's failures, each once, with its chance after the work. That's written like an estimate, and has to be lower than the failure's median, before that's rounded for showing. The tab says that these are the chair's assumptions.
- A set of measures costs their sum. Each failure takes the lowest of its median and the set's chances for it, so two measures on one failure don't multiply. The target is judged as on Results.
- A set also shows the range of the own answers of those who estimated everything, if anyone did, and how many of those meet any target. There each failure takes the lowest of that engineer's estimate and the set's chances.
- Anyone can tick measures to try a set. That saves nothing, and nobody else sees it. The ticks go when they leave the tab, and a measure that's removed drops out of the set. One box ticks them all, and on a phone it has a label and is in line with theirs.
- If the target is missed, the plan is the cheapest set that meets it. Of equally cheap ones it's the safest, and a risk that's higher by no more than a billionth of the safest one's counts as equal. If sets still tie, it's the one with the earliest measure that the other lacks.
- If no set meets the target, all the measures are shown together. If it's already met, no measure is needed. With no target there's no plan.
