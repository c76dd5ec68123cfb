# Will the Barrier Close

A flood defense team's way to find the chance that its storm barrier fails to close. The chair draws a fault tree of up to ten small failures and picks a panel. Each engineer estimates the failures in private. At closing, the team sees the overall risk from the medians, the smallest combinations that stop the barrier, and the disagreements that move the answer most. They can then talk those through, and go another round.

NOTES.md has the rules, and the questions that the brief left open.

## Starting it
It's written in Stet, and its tests and `stet run --watch` need Node 22.15 or later.

    ADMIN_EMAIL=you@example.com ADMIN_PASSWORD='a long password' stet run --watch

Open http://127.0.0.1:8081, sign in, and press New assessment. An empty draft offers an example tree. Invite engineers under People. `stet run` prints the mail that it would send them.

Anyone can join as an engineer, but sees nothing until a chair puts them on a panel. To go by invitation only, see share/joining.stet. Chairs can invite engineers and disable them. Admins give roles, and can demote or disable each other. Nobody is in charge of a server that has never been given `ADMIN_EMAIL`.

    stet prove --thorough            # proves the claims
    stet test --thorough --scripts   # runs the tests, some of them in Chromium
    stet accept                      # records the stored types, after they change

## What's proved
- **Estimates are sealed.** One function alone can read a saved estimate. It gives someone else's only after closing, and only to the panel, the chair or an admin. That nothing else gives one away, such as a count or a refusal, is only tested. Whoever can read the server's disk can read them all.
- **No call to the server can** give, change or remove an estimate for someone else, or for anything but a failure in an open assessment whose panel the engineer is on. Nor can it take an engineer who has estimated off the panel.
- **No call can** start or change an assessment but its chair's or an admin's, change its tree or details once it's open, change it at all once it's closed, move it back a stage, or delete any but a draft.
- **The search for combinations** finds only ones that stop the barrier, none that contains another, and misses none. Working out whether a given set of failures stops the barrier is only tested, and so is putting the list in order and on the screen.
- **The analysis gives a figure exactly when every failure has enough estimates.** Gathering the estimates for it is only tested.
- **A median** has at least half of the estimates on each side of it. That it's the average of the middle two is only tested.

## What's only tested
- The overall risk, with a repeated failure counted once. It's compared with answers worked out by hand, and on generated trees with a slow model that lists all 1,024 outcomes.
- The ranking of disagreements, the target, and reading and writing chances.
- That strangers and other teams can't see an assessment, through any call.
- The page. Its tests read back the figures, lists and drawings, and go through stale screens, lost replies, races and restarts.

A few rules are checked on every save, and not proved: a tree has at most ten failures and lists each once, and only a finished tree with a large enough panel can be open.

The app takes the chair's word that the failures are independent. A cause that several share has to be entered as a failure of its own, as the flooded machine room is in the example.

## Finding your way
- share/ has what both sides use: chances, the fault tree and its combinations.
- src/ is the server. state.stet has the saved data and its rules, access.stet says who may do what, and risk.stet and analysis.stet have the arithmetic. The files that routes.stet lists export what the page calls.
- site/ is the page, which starts in site/src/app.stet.

The page uses Stet's look, tree_view, zoomable, data_table, combobox, tabs, dialog, toasts, tooltips, avatar and icons. It leaves out these parts that might have fit:
- MultiSelect, for the panel. Each engineer needs a row with their progress, and some can't be removed, so it's a list with a combobox.
- Menus. Every action has room for a labeled button.

Stet has no part for charts, so the diagram, the bars and the rulers are drawn here.

## Putting it online
Stet's pages are experimental.

For a hosting service, run `stet release --verify --target x86_64-linux-gnu` and then `stet deploy docker`, which adds a Dockerfile and out/backup. Ship everything in out/, and give it these settings. `stet doc DEPLOY BACKUPS` has the rest.
- HOST=0.0.0.0 serves other machines, and PORT is 8080 by default. HOSTS lists the names that people call it by, separated by commas, such as notes.example.com or a router's nas.lan or nas.fritz.box. The server refuses any other, apart from an address or a local name such as localhost.
- STET_BEHIND_PROXY=https says that a proxy in front of it handles TLS. With no proxy, as on a local network, set it to `none`. Passwords and cookies then travel unencrypted.
- DATA is the folder that it saves in, which has to be on a disk that lasts. After the first start, set DATA_THERE=1, so that it won't start empty if that disk is missing. Back it up with `out/backup --from FOLDER --to NEW_FOLDER`, and never with cp.
- ADMIN_EMAIL and ADMIN_PASSWORD add an admin. Use an address that's yours, since its mail can reset the password. If no admin can sign in, a new address adds another.
- SMTP is the mail relay's HOST:PORT, and SMTP_LOGIN is user:password@HOST if it needs a login. MAIL_FROM is the sender's address, and SITE_URL is where a mail's links lead.
