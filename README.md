# Breakfast After Dawn Prayer

Standing breakfast orders for a Korean church, in Korean and English. Members choose rice porridge or seaweed rolls for the weekdays when they come, and can order for up to eight people of their household, who need no account. Volunteers see how much to cook, tick people off and close each morning. An order rests after three misses in a row until its owner resumes it, and whatever is given up or left uncollected goes to whoever else has come.

| Who | Where | What they do there |
|-|-|-|
| Visitors | /spare | See how many portions are spare. It suits a tablet at the door, which should be signed out |
| Members | /, /order and /household | Set an order, give up today's portion or switch its dish, skip days, and resume, for themselves and their household |
| Volunteers | /kitchen | Run the morning, switch dishes, hand out spares, plan ahead, and look back |
| Coordinators | /kitchen/settings and /kitchen/people | Set the church's name, time zone and days, and give out roles |

NOTES.md has the rules.

## Starting it

    ADMIN_EMAIL=you@example.com ADMIN_PASSWORD='a long password' stet run --watch

Open http://127.0.0.1:8081, sign in with those, and choose your time zone under Kitchen, Settings. The server also starts with no settings, but then has no coordinator. Anyone can join with a code that's mailed to them, which `stet run` prints. A coordinator can demote or disable any other. It needs Node 22.15 or later.

    stet prove            # proves the claims
    stet test --scripts   # runs the tests, some of which need Chromium
    stet accept           # records the saved types, after they change

## What's proved, and what's tested

The proofs take it that Stet's store works as it says, and say nothing of a call that panics, which saves nothing. They're about the server, and take four things as given, which are only tested: who is signed in and with what role, who has been disabled, which day is today, and how the number of spares is worked out.

A *person* is a member, or someone whom a member has added to their household.

**Proved for every change that the server can save** (src/rules.stet):
- The portions that are collected, kept for someone or handed out never come to more than were cooked, and a morning's numbers waiting and collected match its people's portions.
- What's cooked goes up or down by one when a person's portion is added or removed. Otherwise it changes only when a volunteer corrects it, on a morning that's being served, or on the latest one once that's closed or cleared. The app takes their word for what's in the pot.
- The number handed out changes only when a volunteer changes it, on a morning that's being served, or is closed and not yet cleared.
- Starting a morning keeps a portion of the right dish for every order that's due. It keeps none for a disabled member's household. No portion is ever added for an order that's resting or isn't due, or for someone who's removed.
- A portion's dish changes only while it's waiting and its morning is being served, and only by the person's member or a volunteer. That never changes what was cooked, a standing order, or anyone's misses.
- Only the member who orders for a person changes that order, says that they're away, or resumes it. An order can only be resumed while it rests, and that wipes out nobody else's misses. Apart from resuming, only a volunteer's change can add a miss or wipe one out.
- Only a household's member adds, renames or removes its other people, and nobody moves to another household. Nobody is added or brought back once there are eight besides the member.
- Only a volunteer starts or ends a morning, ticks someone off, hands out a spare or closes the kitchen. Only a coordinator changes the settings.
- A morning only starts if it's later than the latest that was started, and that one is over.
- A morning that's over is never opened again. After it, a miss never becomes a day given up, or the other way round, even by way of a tick. Its ticks can only be corrected until the next one starts.
- A tick remembers whether its portion had been given up, for as long as it stands. Undoing it never leaves such a portion waiting.
- A day is only skipped, or the kitchen closed for it, before its morning starts.
- A member can't give up or take back a portion from outside their household.

These are about changes, so they say nothing of data that an older release saved. Only the first rule is also checked on that, when a new release starts. All are checked again on every change, apart from what they say about adding or wiping out a miss. That names differ within a household is checked on every change, and isn't proved.

**Proved about resting** (src/terms.stet says it, and src/ledger.stet does it):
- A miss is a portion that's marked as waiting on a closed morning. It counts until that person collects a later breakfast or their order is resumed.
- An order rests just when three of its own misses count, and its list of missed days has just the ones that do.
- A tick, or undoing one, changes nobody else's misses.

**Proved of a wrong tick** (src/undoing.stet): once it's undone, at once or after closing, every portion, that morning's counts and everyone's misses are as they would be if neither had been pressed. That an undo is accepted, and the same when other things happen in between, are only tested.

**Proved of one press for a household:** neither of these changes a portion that's already collected or given up. Each is one change, so a refusal saves nothing.
- "Tick all" is only accepted if everyone whom it names is waiting. It then ticks off all of them, and changes no other portion. That the page names just those who are shown as waiting is only tested.
- "Give up all of today's" is only accepted before closing. It then gives up each of the household's portions that's due or waiting, changes no other portion, and changes nobody's misses.

**Proved of a switch:** a member's or a volunteer's is accepted just when today's morning is being served, the person is waiting for the other dish, and one of the new dish is spare. A member's also has to be for their own household. The person is then waiting for the new dish, there's one spare fewer of it and one more of the old, and no other portion has changed. So asking twice switches once.

**Proved to be accepted:**
- A member can resume any resting order of their household, unless its person is removed. It then has no misses.
- A volunteer can start today's morning, if the kitchen is open and every morning that has been started is earlier and over.
- A volunteer can put a closed morning's forgotten tick right, on any date until the next morning starts (src/late_ticks.stet). "One more" and then the tick both succeed, and leave that person no misses and the spares as they were. The page's tick also names the dish that it shows, and that this passes the server's check is only tested.

That other fair requests are accepted is only tested.

**Proved of the counter:** "Hand out a spare" and its "Undo" only work on the morning's own day, and the door offers nothing once today's counter is cleared.

**Proved about who missed** (src/privacy.stet):
- The door's board depends only on the settings, the closures, each morning's stage and its number of spares, which is by dish only until closing.
- The breakfasts, records and orders that a member is sent depend only on those same things and their own household, whoever they ask about. So does every reply or refusal when they give up one portion or all, take one back, switch, resume, save an order or go away.
- Suppose that one of two people collects and the other misses. All of the above is the same either way to a member who orders for neither, even if the two have different dishes.

The number of spares is public, so *how many* missed isn't hidden, and someone who knows who ordered can sometimes tell who it was. These proofs cover only the requests named here. They don't cover timing, mail, or what can be read off a volunteer's screen.

**Checked by the compiler:** outside the rules, only src/access.stet can open an order or a portion, for the person's member, for a volunteer, or for the mail that src/rest_mail.stet sends to that member. The visitors' query opens none. That doesn't cover a copy, or which days a person had a portion.

**Only tested:**
- That the volunteers' exports refuse everyone else, and that no other export tells who missed. src/access.tests and src/privacy.tests find each export by themselves.
- That a request does what was asked, such as handing out that dish or skipping those days, and the figures that volunteers are shown. src/model.tests compares these with a plain model over generated days, and src/ledger.tests compares resting with a tally.
- That a tick is refused from a screen that still shows the dish from before a switch (src/sheets.tests).
- That namesakes' addresses are shown to volunteers, and that nobody else can tell that a name is shared (src/namesakes.tests and src/privacy.tests).
- That adding, renaming and removing people tells nothing of other households, and that someone who's added again comes back as they were (src/household.tests).
- That older data carries on. src/old_data.tests opens what two earlier releases saved, from test/before_households/ and test/before_undoing/.
- That a morning is started only on its own day, and that a member can only give up today's portion. A volunteer can still press "Not coming" on an earlier morning that was left open.
- The mail, races, lost replies and crashes, and all that the page shows. That includes folding a closed morning's list away, which src/sheets.tests tries with generated presses and over midnights, and that every quick press is counted (src/spares.tests).
- That no tile moves, that a tap just after a change does nothing, and that the screen takes no presses while a morning is being ended. src/tiles.tests and src/ending.tests measure and tap in Chromium.

The Korean hasn't been read by a native speaker, or seen in a Korean font. The mails about accounts are in English only.

## Limits
- A member can raise the cooking count without bound, by adding people, giving up their portions and removing them.
- People in line can read the notes on the kitchen's list, although the order form says that only volunteers see them.
- Overlapping closures aren't kept apart. The later one takes over the days that they share, and reopening it reopens those days.
- A morning's ticks can't be corrected once it's called off.
- A closure can't begin on a day that has been called off, so it has to begin the day after.
- The mail about resting is lost if the mail relay is down for more than a few days.
- A tap on a tile just after something else has changed it, or may have moved it, is ignored without a message.

## Reading the code
- src/state.stet has the saved data, src/rules.stet and src/counts.stet its rules, and src/access.stet who may see it.
- Someone whom a member has added, in src/household.stet, is a *relative*. Orders and portions are saved by person.
- src/morning.stet and src/record.stet are the two ideas, as plain functions: what's spare, and when an order rests. src/ledger.stet applies them to a person's rows.
- src/terms.stet, src/ledger_specs.stet, src/breakfast_specs.stet, src/late_ticks.stet, src/undoing.stet and src/privacy.stet are only for proofs, and never run.
- Most other files in src/ export what a screen in site/src/ calls, and have their scenes beside them.
- Each screen's words are in a table at the end of its file, and site/catalogs/ko.json has the Korean. `stet build` lists what's untranslated.

The page uses Stet's look, data tables, dialogs, menus, tabs, toasts, combobox, avatars and icons. The kitchen's sections are links and not widgets/tabs, since each is a screen with its own address. The list to tick is tiles and not extra/data_table, since each person is one large button, whose place mustn't change. A household's people are a plain list for their member, since there are at most nine and nothing to sort or filter.

## Putting it online
Stet's pages are experimental.

For a hosting service, run `stet release --verify --target x86_64-linux-gnu` and then `stet deploy docker`, which adds a Dockerfile and out/backup. Ship everything in out/, and give it these settings. `stet doc DEPLOY BACKUPS` has the rest.
- HOST=0.0.0.0 serves other machines, and PORT is 8080 by default. HOSTS lists the names that people call it by, separated by commas, such as notes.example.com or a router's nas.lan or nas.fritz.box. The server refuses any other, apart from an address or a local name such as localhost.
- STET_BEHIND_PROXY=https says that a proxy in front of it handles TLS. With no proxy, as on a local network, set it to `none`. Passwords and cookies then travel unencrypted.
- DATA is the folder that it saves in, which has to be on a disk that lasts. After the first start, set DATA_THERE=1, so that it won't start empty if that disk is missing. Back it up with `out/backup --from FOLDER --to NEW_FOLDER`, and never with cp.
- ADMIN_EMAIL and ADMIN_PASSWORD add a coordinator. Use an address that's yours, since its mail can reset the password. If no coordinator can sign in, a new address adds another.
- SMTP is the mail relay's HOST:PORT, and SMTP_LOGIN is user:password@HOST if it needs a login. MAIL_FROM is the sender's address, and SITE_URL is where a mail's links lead.
