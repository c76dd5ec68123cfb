# Will the Barrier Close

A flood defense team's way to find the chance that its storm barrier fails to close. The chair draws a fault tree of up to ten small failures and picks a panel. Each engineer estimates the failures in private, and sees what their own estimates add up to so far. At closing, the team sees the overall risk from the medians, the smallest combinations that stop the barrier, and the disagreements that move the answer most. They can then talk those through, and go another round. On the Measures tab, the chair lists work that could be done and its cost, and the team sees the cheapest set that meets the target.

NOTES.md has the rules.

## Starting it
It's written in Stet, and its tests and `stet run --watch` need Node 22.15 or later.

    ADMIN_EMAIL=you@example.com ADMIN_PASSWORD='a long password' stet run --watch

Open http://127.0.0.1:8081, sign in, and press New assessment. An empty draft offers an example tree. Invite engineers under People. `stet run` prints the mail that it would send them.

Anyone can join as an engineer, but sees nothing until a chair puts them on a panel. To go by invitation only, see share/joining.stet. Chairs can invite engineers. Admins give roles, disable and enable accounts, and delete invitations, and can demote or disable each other. Nobody is in charge of a server that has never been given `ADMIN_EMAIL`.

    stet prove --thorough            # proves the claims
    stet test --thorough --scripts   # runs the tests, some of them in Chromium
    stet accept                      # records the stored types, after they change

## What's proved
The proofs are for calls that return. They trust Stet's store, and its sign-in to say who is calling. All are of the server's functions, except the one that names the page, which also trusts Stet's experimental model of pages.

Who sees what:
- **An assessment is given to just those who may see it:** an admin, its chair while they still have that role, and its panel once it has opened. That's proved of the list, of the results, of the answer so far, of the Measures tab's two queries, and of the functions that fetch one for a query. That every other call keeps to it is only tested.
- **One function alone can read a saved estimate,** and no index can hold one. It gives an engineer their own, and everyone's to just those people once the assessment has closed. Other code could still compare a saved estimate with a guess, which the next proof rules out for queries.
- **No query gives away a sealed estimate.** Swapping one for any other changes nobody else's reply or refusal, for each query that's listed in src/secrecy.stet. The list of people and the two queries for one's own role aren't among them, and test/secrecy.sh fails if any other is missing. Who has estimated what is no secret, and whoever can read the server's disk can read everything. Timing is neither proved nor tested.

What can change:
- **No call to the server can** give, change or remove an estimate for someone else, or for anything but a failure in an open assessment whose panel the engineer is on. Nor can it take an engineer who has estimated off the panel.
- **No call can** start or change an assessment but its chair's or an admin's, move it back a stage, or delete any but a draft. Once it's open, only its panel can change, until it closes, and after that nothing can. A later round follows a closed one, and has the next number.
- **Only an admin's call can** disable or enable an account, or delete an invitation. That an admin's then works is only tested.
- **An engineer on an open panel passes the check on who may estimate,** and a save that succeeds stores what it replies with. Keeping last round's estimate stores their own, of a failure that's worded the same, under the same briefing. Neither stores a chance that the check on commas refuses. That valid calls then go through is only tested.
- **The page withdraws an estimate, removes a node or a measure, or deletes a draft only after a yes** to a question. What the question says, and that a no keeps what's typed, is only tested.

The answer:
- **A tree is worked out as its conditions say,** with every appearance of a failure as one event.
- **The combinations that are sent** each stop the barrier and have no failure to spare. None contains another, none is missing, and those with the fewest failures come first.
- **Each of the panel's saved estimates is gathered once,** under its author's name, and nothing else is. A failure's lowest, median and highest come from just its own. A median is the middle one or the average of the middle two, and has at least half of them on each side.
- **There's a figure exactly when every failure has enough estimates,** and the server names just the failures that would block it.
- **The figure is from 0 to 1, and is the risk from the saved medians,** both in the results and in the list. It agrees to twelve digits with weighing all 1,024 outcomes in floating point. For a risk below 10⁻¹⁷ the proof gives fewer digits, and the rest are only tested.
- **The analysis has one disagreement for each failure,** which runs from the risk at its lowest estimate to the risk at its highest. All are sent, with the largest first, to within rounding.
- **The server calls last round the same question only if** it had the same briefing and failures, and the same combinations stop its barrier. It says that the briefing has changed exactly when it has. That a tree's other differences count too, and that an unchanged question is called the same, is only tested.

An engineer's answer so far:
- **With everything estimated, it's exactly the own answer that closing then gives them,** if that gives a final figure. Both are the risk from just their saved estimates. The results give no own answer to someone who left a gap.
- **It's sent exactly when the assessment is open and they have a saved estimate.** With a risk, it names just the failures that they haven't estimated. Without one, it names at least one of those, and no others.
- **Showing it saves nothing,** since the compiler lets no query change the store. The figure, the warning at closing and the own answers are proved to go by saved estimates, so a filled gap can't count in them.
- **A median that's found for a gap** is of a failure that's worded the same and got enough estimates, in a closed round that the engineer may see, under the same briefing. That it's from the latest such round of this assessment, that it's what goes into the risk, and that every gap that can be filled is, are only tested. So is the order of the names.

The first two take it that each estimate is filed under its owner, and it's proved that no call can save one otherwise.

Measures:
- **The cheapest plan meets the target, no cheaper set does, and a plan is sent whenever one exists.** The server says that no measure is needed exactly when the target is already met, and sends no plan without a target. That's for the saved tree, target, medians and measures, and the cost and the risk that are sent are that set's. Reading a saved measure's cost and chances, choosing among equally cheap sets, and naming the plan's measures are only tested.
- **A set costs the sum of its measures,** and each failure takes the lowest of its chance before and those that the set gives it.
- **No call can** change an assessment's measures but its chair's or an admin's, or give it any without a final figure. Adding, editing or removing one changes no assessment, no estimate and no other assessment's measures. That a valid one is saved is only tested.
- **The tab's figures go to just those who can see the final figure,** and so to nobody if there's none.
- **A chance to reach that the search finds does meet the target.** That it's the smallest such N, that it's sent beside its own failure, and "Not enough alone", are only tested.

What's proved of each failure's estimates, of the figure and of the plan rests on the first two checks below.

## What's checked on every save
These aren't proved. A change that breaks one saves nothing, and a server won't start on older rows that do.
- A tree lists each of its failures once and no others, and has at most ten.
- Nobody is on a panel twice.
- Only a finished tree with a large enough panel can be open.
- An assessment has at most 12 measures, and their chances can all be read.

That only a chair or an admin names someone else, and only an admin changes or removes that name, is checked on every save too.

## What's only tested
- Reading a written chance and turning it into a probability, which the claims share with the code. Also writing figures, and judging the target, though its allowance for rounding is proved to be under a ten-thousandth of the target.
- That the risk is never 0, that a likelier failure never lowers it, and that equal disagreements are listed by letter. The risk and the ranking are compared on generated trees with slow models that share none of their code, one of which has no rounding.
- The chances of the combinations and their order within a size, each condition's chance, the name beside each engineer's own answer, listing the estimates under their failures, last round's medians, and the CSV.
- Each failure's share of the risk and their order, what's shown for a ticked set, for one measure or for all of them, the own answers under a set, and which measures are refused. The shares, the chances to reach and the plan, with its ties, are compared on generated trees with slow models.
- That the Measures tab's calls take under two seconds at the limits, as does an answer so far after 100 rounds, which test/largest.mjs times on the built server.
- That no mutation's reply gives away a sealed estimate. The tests play a scene twice, changing only a first, changed, kept or withdrawn estimate, and compare all that the others are sent.
- That strangers and other teams can't see an assessment, through any call, and that a disabled engineer's estimates still count.
- Editing a tree, whether one is finished, and whether two failures' names read the same.
- That enough of a panel can still sign in, when it opens and when someone is taken off it. The proofs and the check above count only its size.
- The rest of the page. Its tests read back the figures, lists and drawings, and go through unsaved changes, stale screens, lost replies, races and restarts.

The app takes the chair's word that the failures are independent. A cause that several share has to be entered as a failure of its own, as the flooded machine room is in the example. Nor can it tell that two differently worded failures are the same one.

## Finding your way
- share/ has what both sides use: chances, the fault tree and its combinations.
- src/ is the server. state.stet has the saved data and its rules, access.stet says who may do what, and risk.stet and analysis.stet have the arithmetic, with leads.stet and plans.stet for the Measures tab, and so_far.stet for the answer so far. The files that routes.stet lists export what the page calls.
- src/called_for.stet says what the results should be, for the claims. src/secrecy.stet, src/no_surprises.stet and src/proofs/ are only proofs.
- site/ is the page, which starts in site/src/app.stet.

The page uses Stet's look, tree_view, zoomable, data_table, combobox, tabs, dialog, toasts, tooltips, avatar and icons. It leaves out these parts that might have fit:
- MultiSelect, for the panel. Each engineer needs a row with their progress, and some can't be removed, so it's a list with a combobox.
- Menus. Every action has room for a labeled button.

Stet has no part for charts, so the diagram, the bars and the rulers are drawn here.

## Putting it online
Stet's pages are experimental.

For a hosting service, run `stet release --verify --target x86_64-linux-gnu` and then `stet deploy docker`, which adds a Dockerfile and out/backup. Ship everything in out/, and give it these settings. `stet doc DEPLOY BACKUPS` has the rest.
- HOST=0.0.0.0 serves other machines, and PORT is 8080 by default. HOSTS lists the names that people call it by, separated by commas, such as notes.example.com or a router's nas.lan or nas.fritz.box. The server refuses any other, apart from an address or a local name such as localhost.
- STET_BEHIND_PROXY=https says that a proxy in front of it handles TLS. With no proxy, as on a local network, set it to `none`. Passwords and cookies then travel unencrypted.
- DATA is the folder that it saves in, which has to be on a disk that lasts. After the first start, set DATA_THERE=1, so that it won't start empty if that disk is missing. Back it up with `out/backup --from FOLDER --to NEW_FOLDER`, and never with cp.
- ADMIN_EMAIL and ADMIN_PASSWORD add an admin. Use an address that's yours, since its mail can reset the password. If no admin can sign in, a new address adds another.
- SMTP is the mail relay's HOST:PORT, and SMTP_LOGIN is user:password@HOST if it needs a login. MAIL_FROM is the sender's address, and SITE_URL is where a mail's links lead.
