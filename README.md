# Will the Barrier Close

This web app helps a flood defense team work out the chance that its storm barrier fails to close.

The team's chair draws a *fault tree*, which shows how up to ten small failures could combine to stop the barrier. A panel of engineers then estimates the chance of each failure, and nobody can see anyone else's estimates. When the chair closes the assessment, the team sees the overall risk, the smallest combinations of failures that stop the barrier, and the disagreements that matter most.

## A worked example
Here you play the chair and three engineers, Ann, Bo and Cy. You need Stet, the language that the app is written in.

1. **Start the server** from this folder. It saves its data in the folder data/.

       ADMIN_EMAIL=you@example.com ADMIN_PASSWORD='a long password' stet run

2. **Sign in** at http://127.0.0.1:8080, with that address and password. You're an admin, so you can act as a chair.
3. **Invite the engineers.** Under People, enter the name `Ann` and the email `ann@example.com`, and press Invite. Do the same for Bo and Cy. No mail is sent yet, so the server prints each invitation's link in the terminal.
4. **Draw the tree.** Under Assessments, press New assessment. Enter the title `Storm season` and the target `1 in 200`, which is the highest risk that you'd accept. Leave the number of estimates needed at 3. Press Create draft, and then Use the example.
5. **Pick the panel.** On the tab Panel and details, type each engineer's address into Add an engineer, and press Enter. Then press Open for estimates, and Open it.
6. **Estimate as Ann.** Open her link in a private window, so that the chair stays signed in. Choose a password, press Set password and then Sign in with it, and sign in as `ann@example.com`. Open Storm season, type each chance in her column below, and press Save under each. Then do the same for Bo and for Cy, with their own links.

   | Failure | Ann | Bo | Cy |
   |-|-|-|-|
   | A. Forecast misses the surge | 1 in 100 | 1 in 100 | 1 in 100 |
   | B. Duty officer doesn't step in | 1 in 10 | 1 in 10 | 1 in 10 |
   | C. Grid power is lost | 1 in 20 | 1 in 20 | 1 in 20 |
   | D. Diesel generator won't start | 1 in 50 | 1 in 50 | 1 in 50 |
   | E. Machine room floods | **1 in 10,000** | **1 in 2,000** | **1 in 100** |
   | F. Main pump seizes | 1 in 100 | 1 in 100 | 1 in 100 |
   | G. Reserve pump seizes | 1 in 50 | 1 in 50 | 1 in 50 |
   | H. Debris blocks the sill | 1 in 10,000 | 1 in 10,000 | 1 in 10,000 |

7. **Close it.** In the chair's window, Progress now says Enough for every failure. Press Close and reveal, and then Close it.

The Results tab then shows three things.

**The overall risk is 1 in 357, and the target is Met.** It comes from each failure's median estimate, which for E is Bo's 1 in 2,000.

**The only disagreement is about E.** The risk would be 1 in 417 with Ann's estimate of it, and 1 in 81.5 with Cy's. One meets the target and the other doesn't, so it's marked "Decides the target". That's the one for the team to talk about.

**Five combinations stop the barrier.** E is in three branches of the tree, but it counts as one event, and so is enough by itself.

| Combination | Chance |
|-|-|
| E | 1 in 2,000 |
| H | 1 in 10,000 |
| A and B | 1 in 1,000 |
| C and D | 1 in 1,000 |
| F and G | 1 in 5,000 |

## What else it does
- **Each engineer gets an answer of their own.** While they estimate, they see their *answer so far*, which is the risk from just their estimates. After closing, the team sees it as that engineer's *own answer*.
- **The team can go another round.** An engineer can then keep an estimate from last round. If they skip a failure, an earlier median fills that *gap* in their answer so far.
- **The Measures tab finds the cheapest way to meet the target.** The chair lists pieces of work, with their costs and the chances that they'd leave, and the team sees the cheapest set that's enough.

Anyone can join as an engineer, but sees nothing until a chair puts them on a panel. To go by invitation only, see share/joining.stet. Admins give out roles, and can demote or disable each other. Nobody is in charge of a server that has never been given `ADMIN_EMAIL`.

NOTES.md has the rules in full.

## Limits
- **The app takes the chair's word that the failures are independent.** A cause that several share has to be entered as a failure of its own, as the flooded machine room is in the example.
- **It can't tell that two differently worded failures are the same one.** It refuses a second name only if that reads the same, apart from such things as case, spacing and the style of an apostrophe. So `Power is lost` and `Loss of power` are two failures, and so are `Back-up fails` and `Backup fails`.
- **An older tree may have two spellings of one name,** from before those were refused. It can still be opened, and it counts them as two failures.
- **A target isn't read back before closing,** so check it as you type it. `0.1` means 1 in 10, and not 0.1%.
- **A risk can read the same as its target and miss it,** since the target is judged before rounding. A risk of 1 in 299.7 is shown as 1 in 300, and doesn't meet a target of 1 in 300.
- **A gap in an engineer's answer so far may be filled from an older round than the latest,** for example if they weren't on the latest one's panel. The page doesn't say which round it used.
- **The results and the CSV show names alone.** A chair can add accounts under their engineers' names, and nobody can set another person's estimate aside. It still counts if their account is disabled.
- **A withdrawn estimate stays on the server's disk for a time.**
- **An invitation that can't be delivered shows only in the server's log.**
- **A person's name can't be corrected** once they've accepted their invitation.

## What's proved, and what's only tested
A proof covers every input, and a test covers only the cases that it tries. In short, it's proved that the server's queries keep estimates secret until closing, that nobody can change someone else's estimate, and that the overall risk and the combinations follow from the tree and the saved estimates. How the page shows any of that is only tested.

The proofs all take some things on trust:
- They're for calls that return. They trust Stet's store, and its sign-in to say who is calling.
- They take each person's role as it's saved. That only an admin can give out roles is only tested.
- They use the app's own code to read a written chance, to look up a person's name, and to judge a risk against the target. That code is only tested, though it's proved that a risk at or under the target meets it, and that one a ten-thousandth over doesn't.
- Those about estimates, risks and plans assume that a tree lists each failure once, and that nobody is on a panel twice. Both are checked on every save.

Each row below has something that's proved, and beside it the part that the proof leaves out.

### Who sees what
| Proved | Only tested |
|-|-|
| **An assessment goes to just those who may see it.** They are an admin, its chair while they still have that role, and its panel once it has opened. This covers the list, the results, the answer so far, the Measures tab's figures, and the functions that fetch an assessment for showing. | Every other call keeps to that too. |
| **Only one function can read a saved estimate.** It gives an engineer their own. It gives other people's only after closing, and only to those who may see the assessment. | |
| **Nothing that you can look up gives away a sealed estimate.** Whatever an engineer has saved, everyone else gets the same replies until closing. This covers every query, which is a call that only reads, except the list of people and the two that tell you your role. | The other calls give nothing away either. The tests play a scene twice, changing only one estimate, and compare all that the others are sent. |

Who has estimated what is no secret, and whoever can read the server's disk can read everything. Whether the time that a reply takes gives anything away is neither proved nor tested.

### What can change
| Proved | Only tested |
|-|-|
| **Nobody can give, change or remove an estimate for someone else.** An estimate only comes from the panel, for a failure in the tree, while the assessment is open. An engineer who has one saved stays on the panel. | |
| **Everyone on an open panel is allowed to estimate.** A save that succeeds stores the estimate that it sends back, and changes no other. | A valid save succeeds, and stores what was typed. Withdrawing removes it. |
| **"Keep my estimate" stores the engineer's own from last round,** and only for the same wording and briefing. Neither saving nor keeping skips the check for a comma that could be misread. | |
| **Only its chair or an admin starts or changes an assessment.** It never moves back a stage, and only a draft can be deleted. While it's open, they can only change the panel or close it. Once it's closed, it never changes. A later round follows a closed one, and has the next number. | Enough of the panel can still sign in when it opens, and when someone is taken off it. The proofs count only the panel's size. |
| **Only an admin can disable or enable an account, or delete an invitation.** | It works when an admin does so. |
| **The page waits for a yes** before it opens or closes a round, withdraws an estimate, removes a measure or a part of the tree, or deletes a draft. This is the only proof about the page, and it trusts Stet's experimental model of pages. | The question says the right thing, a yes counts for what was shown, and a no keeps what's typed. |

### The results
| Proved | Only tested |
|-|-|
| **A tree is worked out as its conditions say.** A failure that's reused in several branches counts as one event, but one that's entered a second time counts as two. | A second name that reads the same is refused. |
| **Each listed combination stops the barrier,** and has no failure to spare. None contains another, none is missing, and those with the fewest failures come first. | Their chances are right, and the likeliest of each size comes first. |
| **A failure's lowest, median and highest come from all of the panel's saved estimates of it,** each counted once, and from nothing else. The median is the middle one, or the average of the middle two. | Each estimate is listed under its failure, and the CSV is right. |
| **There's a final figure exactly when every failure has enough estimates.** The server lists just the failures that have too few, and only closes a round if the call names just those. | The page sends the list that it warned of. Its counts on Progress, and its list of who hasn't finished, are right. |
| **The final figure is the risk from the medians,** both in the results and in the list of assessments. It's from 0 to 1, and agrees to twelve digits with weighing all 1,024 outcomes in floating point. Below 10⁻¹⁷, the proof gives fewer digits. | The rest of those digits are right, and so is each condition's chance. The risk is never 0, and a likelier failure never lowers it. |
| **Each failure has one disagreement, and the largest comes first,** to within rounding. It's worked out as the risk at that failure's lowest estimate and at its highest, with the others at their medians. | Those two risks reach the results unchanged. Equal disagreements go by letter. |
| **An engineer's own answer is the risk from just their saved estimates.** They have none if they skipped a failure. | The right name is beside it. |
| **Last round is called the same question only if** it had the same briefing and failures, and the same combinations stop its barrier. The briefing is said to have changed exactly when it has. | A tree's other differences count too, and an unchanged question is called the same. Last round's medians are right. |

### An engineer's answer so far
| Proved | Only tested |
|-|-|
| **With everything estimated, it's exactly the own answer that closing then gives them,** if closing gives a final figure. | When there's a gap, the risk that's shown is right. |
| **It's sent exactly when the assessment is open and they have a saved estimate.** If it has a risk, it names all their gaps and nothing else. If it has none, it names one or more of their gaps and nothing else. | Every gap that can be filled is filled, and the names go by letter. |
| **A median that's found for a gap** is of a failure that's worded the same and got enough estimates, in a closed round that the engineer may see. Picking out the rounds with the same briefing is proved too. | The search uses just those rounds, and takes this assessment's latest. |
| **Showing it saves nothing,** since the compiler lets no query change the store. So a filled gap never counts as an estimate. | |

### Measures
| Proved | Only tested |
|-|-|
| **The cheapest plan meets the target, no cheaper set does, and a plan is sent whenever one exists.** Its cost and its risk are that set's. "No measure is needed" is sent exactly when the target is already met, and there's no plan without a target. | A saved measure's cost and chances are read correctly. The right set wins a tie, and the plan's measures are named correctly. |
| **A set costs the sum of its measures.** Each failure takes the lowest of its chance before and those that the set gives it. | The figures shown for a ticked set, for one measure and for all of them are right, and so are the own answers under a set. |
| **Only its chair or an admin can change an assessment's measures,** and it has none without a final figure. Doing so changes no assessment, no estimate and no other assessment's measures. | A valid measure is saved, and a bad one is refused. |
| **The tab's figures go to just those who can see the final figure,** and so to nobody if there's none. | Each failure's share of the risk is right, and so is their order. |
| **The search for a "Chance to reach" gives one that passes its own trial.** Nothing more is proved of it. | That chance meets the target, is the easiest that would, and is beside its own failure. "Not enough alone" is right. |

### Checked on every save
These rules aren't proved, but a change that breaks one saves nothing. A server won't start on older data that breaks one of the first four.
- A tree lists each of its failures once and no others, and has at most ten.
- Nobody is on a panel twice.
- Only a finished tree with a large enough panel can be open.
- An assessment has at most 12 measures, and their chances can all be read.
- Only a chair or an admin names someone else, and only an admin changes or removes that name.

### The rest is only tested
- The tests cover editing a tree, rounding a figure and writing it out, and counting a disabled engineer's estimates. They compare names with every dash and quotation mark that Unicode lists.
- They compare the risk, the disagreements, the shares, the chances to reach and the plan with slow models, on generated trees.
- They read back the page's figures, lists and drawings, and go through stale screens, lost replies, races and restarts.
- They check that unsaved typing comes back or is quoted, and that the next person to sign in gets none of it.
- They check that a dialog asks before a stray click or Escape erases its form. The compiler checks only that nothing but the view that asks draws a `dialog.Dialog`.
- They check that Enter on an address adds only its owner to a panel, and that the panel is sent no addresses.
- On the built server, test/largest.mjs checks that the Measures tab's calls take under two seconds at the limits, and so does an answer so far after 100 rounds.

## Working on it
The tests and `stet run --watch` need Node 22.15 or later. AGENTS.md says what to keep to when you change the code.

    stet run --watch                 # serves the app at http://127.0.0.1:8081, and follows your edits
    stet prove --thorough            # proves the claims
    stet test --thorough --scripts   # runs the tests, some of them in Chromium
    stet accept                      # records the stored types, after they change

- share/ has what both the server and the page use, such as chances, the fault tree and its combinations.
- src/ is the server. state.stet has the saved data and its rules, and access.stet says who may do what. The files that routes.stet lists export what the page calls.
- The arithmetic is in src/risk.stet and src/analysis.stet, with leads.stet and plans.stet for the Measures tab.
- src/called_for.stet says what the results should be, for the claims. src/secrecy.stet, src/no_surprises.stet and src/proofs/ are only proofs, and test/secrecy.sh fails if a new query has none in the first.
- src/scenes.tests has the helpers for the tests that run the whole app. src/example_tree.tests plays the worked example above.
- site/ is the page, which starts in site/src/app.stet.

The page uses Stet's look, tree_view, zoomable, data_table, combobox, tabs, dialog, toasts, tooltips, avatar and icons. It leaves out these parts that might have fit:
- MultiSelect, for the panel. Each engineer needs a row with their progress, and some can't be removed, so it's a list with a combobox.
- Autosave, for an estimate. Its drafts outlast signing out, so site/src/kept_typing.stet keeps that typing in storage that doesn't.
- Menus. Every action has room for a labeled button.

Stet has no part for charts, so the diagram, the bars and the rulers are drawn here.

## Putting it online
Stet's pages are experimental.

For a hosting service, run `stet release --verify --target x86_64-linux-gnu` and then `stet deploy docker`, which adds a Dockerfile and out/backup. Ship everything in out/, and give it these settings. `stet doc DEPLOY BACKUPS` has the rest.
- HOST=0.0.0.0 serves other machines, and PORT is 8080 by default. HOSTS lists the names that people call it by, separated by commas, such as notes.example.com or a router's nas.lan or nas.fritz.box. The server refuses any other, apart from an address or a local name such as localhost.
- STET_BEHIND_PROXY=https says that a proxy in front of it handles TLS. With no proxy, as on a local network, set it to `none`. Passwords and cookies then travel unencrypted.
- DATA is the folder that it saves in, which has to be on a disk that lasts. After the first start, set DATA_THERE=1, so that it won't start empty if that disk is missing. Back it up with `out/backup --from FOLDER --to NEW_FOLDER`, and never with cp.
- ADMIN_EMAIL and ADMIN_PASSWORD add an admin. Use an address that's yours, since its mail can reset the password. If no admin can sign in, a new address adds another.
- SMTP is the mail relay's HOST:PORT, and SMTP_LOGIN is user:password@HOST if it needs a login. MAIL_FROM is the sender's address, and SITE_URL is where a mail's links lead.
