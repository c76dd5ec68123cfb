# Will the Barrier Close

A flood defense team's way to find the chance that its storm barrier fails to close. The chair draws a fault tree of up to ten small failures and picks a panel. Each engineer estimates the failures in private, and sees what their own estimates add up to so far. At closing, the team sees the overall risk from the medians, the smallest combinations that stop the barrier, and the disagreements that move the answer most. They can then talk those through, and go another round. On the Measures tab, the chair lists work that could be done and its cost, and the team sees the cheapest set that meets the target.

NOTES.md has the rules.

## Starting it
It's written in Stet, and its tests and `stet run --watch` need Node 22.15 or later.

    ADMIN_EMAIL=you@example.com ADMIN_PASSWORD='a long password' stet run --watch

Open http://127.0.0.1:8081, sign in, and press New assessment. An empty draft offers an example tree. Invite engineers under People. `stet run` prints the mail that it would send them.

Anyone can join as an engineer, but sees nothing until a chair puts them on a panel. To go by invitation only, see share/joining.stet. Chairs can invite engineers. Admins give roles, disable and enable accounts, and delete invitations, and can demote or disable each other. Nobody is in charge of a server that has never been given `ADMIN_EMAIL`.

    stet prove --thorough            # proves the claims
    stet test --thorough --scripts   # runs the tests, some of them in Chromium
    stet accept                      # records the stored types, after they change

## Limits
- **The app takes the chair's word that the failures are independent.** A cause that several share has to be entered as a failure of its own, as the flooded machine room is in the example.
- **It can't tell that two differently worded failures are the same one.** It refuses a second name only if that reads the same, apart from such things as case, spacing and the style of an apostrophe. So `Power is lost` and `Loss of power` are two failures, and so are `Back-up fails` and `Backup fails`.
- **An older tree may have two spellings of one name,** from before those were refused. It can still be opened, and it counts them as two failures.
- **A target isn't read back before closing,** so check it as you type it. `0.1` means 1 in 10, and not 0.1%.
- **A risk can read the same as its target and miss it,** since the target is judged before rounding. A risk of 1 in 299.7 is shown as 1 in 300, and doesn't meet a target of 1 in 300.
- **A gap in an engineer's answer so far may be filled from an older round than the latest,** for example if they weren't on the latest one's panel. The page doesn't say which round it used.
- **The results and the CSV show names alone.** A chair can add accounts under their engineers' names, and nobody can set another person's estimate aside. It still counts if their account is disabled.
- **A withdrawn estimate stays on the server's disk for a time.**
- **An invitation that can't be delivered shows only in the server's log.**
- **A person's name can't be corrected** once they've accepted their invitation.

## What's proved
These proofs are about what the server saves and sends. How the page shows that is only tested. The exception is the one item that names the page, which trusts Stet's experimental model of pages.

They all share these limits:
- They're for calls that return, and they trust Stet's store, and its sign-in to say who is calling.
- They take each person's role as it's saved. That only an admin can give out roles is only tested.
- They use the same code as the app to read a written chance, to judge a risk against the target, and to look up a person's name. That code is only tested, though it's proved that a risk at or under the target meets it, and that one a ten-thousandth over doesn't.
- Those about estimates, risks and plans assume that a tree lists each failure once and that nobody is on a panel twice. Both are checked on every save.

Who sees what:
- **An assessment is given to just those who may see it:** an admin, its chair while they still have that role, and its panel once it has opened. That's proved of the list, the results, the answer so far, the Measures tab's figures, and the functions that fetch an assessment for showing. That every other call keeps to it is only tested.
- **One function alone can read a saved estimate.** It gives an engineer their own. It gives other people's only after closing, and only to those who may see the assessment.
- **Nothing that you can look up gives away a sealed estimate.** Whatever chance and reasoning an engineer has saved, everyone else gets the same replies until closing. That's proved of every query, which is a call that only reads, except the list of people and the two that tell you your own role. For calls that change something, it's only tested. Who has estimated what is no secret, and whoever can read the server's disk can read everything. How long a reply takes is neither proved nor tested.

What can change:
- **Nobody can give, change or remove an estimate for someone else.** An estimate can only come from the panel, for a failure in the tree, while the assessment is open. An engineer who has one saved can't be taken off the panel.
- **Only its chair or an admin can start or change an assessment.** It never moves back a stage, and only a draft can be deleted. While it's open, they can only change who is on the panel, or close it. Once it's closed, it never changes. A later round follows a closed one, and has the next number.
- **Only an admin can disable or enable an account, or delete an invitation.** That it works when an admin does so is only tested.
- **Everyone on an open panel is allowed to estimate,** and a save that succeeds stores the estimate that it sends back, and changes no other. That a valid save succeeds, that it stores what was typed, and that withdrawing removes it, are only tested.
- **"Keep my estimate" stores the engineer's own from last round,** and only for the same wording and briefing. Neither saving nor keeping skips the check for a comma that could be misread.
- **The page opens or closes a round, withdraws an estimate, removes a part of the tree or a measure, or deletes a draft only after a yes** to a question. What the question says, that a yes counts for what was shown when it was asked, and that a no keeps what's typed, are only tested. This doesn't cover unsaved typing.

The results:
- **A tree is worked out as its conditions say,** and a failure that's reused in several branches counts as one event. One that's entered a second time counts as two. Refusing a second name that reads the same is only tested.
- **The listed combinations** each stop the barrier and have no failure to spare. None contains another, none is missing, and those with the fewest failures come first.
- **A failure's lowest, median and highest come from all of the panel's saved estimates of it,** each counted once, and from nothing else. The median is the middle one, or the average of the middle two.
- **There's a final figure exactly when every failure has enough estimates.** The warning at closing lists just the failures that have too few, and a round only closes if the call names just those. That the page sends the list that it warned of, its list of who hasn't finished, and the counts on Progress, are only tested.
- **The final figure is the risk from the medians,** both in the results and in the list of assessments. It's from 0 to 1, and agrees to twelve digits with weighing all 1,024 outcomes in floating point. For a risk below 10⁻¹⁷ the proof gives fewer digits, and the rest are only tested.
- **Each failure has one disagreement, and the largest comes first,** to within rounding. It's worked out as the risk at that failure's lowest estimate and at its highest, with the others at their medians. That those two risks are passed on to the results unchanged is only tested.
- **An engineer's own answer is the risk from just their saved estimates,** and they have none if they skipped a failure.
- **Last round is called the same question only if** it had the same briefing and failures, and the same combinations stop its barrier. The briefing is said to have changed exactly when it has. That a tree's other differences count too, and that an unchanged question is called the same, is only tested.

An engineer's answer so far:
- **With everything estimated, it's exactly the own answer that closing then gives them,** if closing gives a final figure.
- **It's sent exactly when the assessment is open and they have a saved estimate.** If it has a risk, it names all the failures that they haven't estimated, and no others. If it has none, it names one or more of those, and no others.
- **Showing it saves nothing,** since the compiler lets no query change the store. So a filled gap can't count toward the final figure, the warning at closing or the own answers.
- **A median that's found for a gap** is of a failure that's worded the same and got enough estimates, in a closed round that the engineer may see. Picking out the rounds with the same briefing is proved too, but not that the search uses just those.

When there's a gap, the risk that's shown is only tested. That includes using this assessment's latest median, filling every gap that can be filled, and listing the names by letter.

Measures:
- **The cheapest plan meets the target, no cheaper set does, and a plan is sent whenever one exists.** Its cost and its risk are that set's. "No measure is needed" is sent exactly when the target is already met, and there's no plan without a target. Reading a saved measure's cost and chances, choosing among equally cheap sets, and naming the plan's measures are only tested.
- **A set costs the sum of its measures,** and each failure takes the lowest of its chance before and those that the set gives it. That the figures for a ticked set are of just the ticked measures is only tested.
- **Only its chair or an admin can change an assessment's measures,** and it has none without a final figure. Adding, editing or removing one changes no assessment, no estimate and no other assessment's measures. That a valid one is saved is only tested.
- **The Measures tab's figures go to just those who can see the final figure,** and so to nobody if there's none.
- **A "Chance to reach" should meet the target, but little of that is proved:** just that the search gives a chance that passes its own trial. That the trial is right, that the chance is the easiest one that would do, that it's beside its own failure, and "Not enough alone", are only tested.

## What's checked on every save
These aren't proved. A change that breaks one saves nothing, and a server won't start on older rows that do.
- A tree lists each of its failures once and no others, and has at most ten.
- Nobody is on a panel twice.
- Only a finished tree with a large enough panel can be open.
- An assessment has at most 12 measures, and their chances can all be read.

That only a chair or an admin names someone else, and only an admin changes or removes that name, is checked on every save too.

## What's only tested
- Rounding a figure and writing it out.
- That the risk is never 0, that a likelier failure never lowers it, and that equal disagreements are listed by letter. The risk and the ranking are compared on generated trees with slow models that share none of their code, one of which has no rounding.
- The chances of the combinations and their order within a size, each condition's chance, the name beside each engineer's own answer, listing the estimates under their failures, last round's medians, and the CSV.
- Each failure's share of the risk and their order, what's shown for a ticked set, for one measure or for all of them, the own answers under a set, and which measures are refused. The shares, the chances to reach and the plan, with its ties, are compared on generated trees with slow models.
- That the Measures tab's calls take under two seconds at the limits, as does an answer so far after 100 rounds, which test/largest.mjs times on the built server.
- That no call that changes something gives away a sealed estimate in its reply. The tests play a scene twice, changing only a first, changed, kept or withdrawn estimate, and compare all that the others are sent.
- That strangers and other teams can't see an assessment, through any call, and that a disabled engineer's estimates still count.
- Editing a tree, whether one is finished, and whether two names read the same. That's tried with every dash and quotation mark that Unicode lists.
- That enough of a panel can still sign in, when it opens and when someone is taken off it. The proofs and the check above count only its size.
- That Enter on an address adds only its owner to a panel, and that the panel is sent no addresses.
- That an unsaved estimate comes back or is quoted, from every tab and for each way of leaving, and that the next person to sign in gets none of it.
- That a dialog asks before a click outside or Escape erases its form. The compiler checks only that nothing but the view that asks draws a `dialog.Dialog`.
- The rest of the page. Its tests read back the figures, lists and drawings, and go through unsaved changes, stale screens, lost replies, races and restarts.

## Finding your way
- share/ has what both sides use: chances, the fault tree and its combinations.
- src/ is the server. state.stet has the saved data and its rules, access.stet says who may do what, and risk.stet and analysis.stet have the arithmetic, with leads.stet and plans.stet for the Measures tab, and so_far.stet for the answer so far. The files that routes.stet lists export what the page calls.
- src/called_for.stet says what the results should be, for the claims. src/secrecy.stet, src/no_surprises.stet and src/proofs/ are only proofs, and test/secrecy.sh fails if a new query has none in the first.
- site/ is the page, which starts in site/src/app.stet.

The page uses Stet's look, tree_view, zoomable, data_table, combobox, tabs, dialog, toasts, tooltips, avatar and icons. It leaves out these parts that might have fit:
- MultiSelect, for the panel. Each engineer needs a row with their progress, and some can't be removed, so it's a list with a combobox.
- Autosave, for an estimate. Its drafts outlast signing out, so site/src/kept_typing.stet keeps that typing in storage that doesn't.
- Menus. Every action has room for a labeled button.

Stet has no part for charts, so the diagram, the bars and the rulers are drawn here.

## Putting it online
Stet's pages are experimental.

For a hosting service, run `stet release --verify --target x86_64-linux-gnu` and then `stet deploy docker`, which adds a Dockerfile and out/backup. Ship everything in out/, and give it these settings. `stet doc DEPLOY BACKUPS` has the rest.
- HOST=0.0.0.0 serves other machines, and PORT is 8080 by default. HOSTS lists the names that people call it by, separated by commas, such as notes.example.com or a router's nas.lan or nas.fritz.box. The server refuses any other, apart from an address or a local name such as localhost.
- STET_BEHIND_PROXY=https says that a proxy in front of it handles TLS. With no proxy, as on a local network, set it to `none`. Passwords and cookies then travel unencrypted.
- DATA is the folder that it saves in, which has to be on a disk that lasts. After the first start, set DATA_THERE=1, so that it won't start empty if that disk is missing. Back it up with `out/backup --from FOLDER --to NEW_FOLDER`, and never with cp.
- ADMIN_EMAIL and ADMIN_PASSWORD add an admin. Use an address that's yours, since its mail can reset the password. If no admin can sign in, a new address adds another.
- SMTP is the mail relay's HOST:PORT, and SMTP_LOGIN is user:password@HOST if it needs a login. MAIL_FROM is the sender's address, and SITE_URL is where a mail's links lead.
