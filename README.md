# Breakfast After Dawn Prayer

This app helps a Korean church cook the right amount of breakfast after dawn prayer. It's in Korean and English.

Members order rice porridge or seaweed rolls for the weekdays when they come. They can also order for up to eight people of their household, who need no account. Volunteers see how much to cook, tick people off as they collect, and close each morning. An order rests after three misses in a row until its member resumes it, and whatever is given up or left uncollected goes to whoever else has come.

| Who | Where | What they do there |
|-|-|-|
| Visitors | /spare | They see how many portions are spare. This suits a tablet at the door, which should be signed out. |
| Members | /, /order and /household | They set orders, give up or switch today's portions, skip days and resume, for themselves and their household. |
| Volunteers | /kitchen | They run the morning, switch dishes, hand out spares, plan ahead and look back. |
| Coordinators | /kitchen/settings and /kitchen/people | They set the church's name, time zone and days, and give out roles. |

SPEC.md is the owner's brief, and NOTES.md has the rules.

## Running a morning
You need Stet, and Node 22.15 or later. Start the app from this folder:

    ADMIN_EMAIL=you@example.com ADMIN_PASSWORD='a long password' stet run --watch

1. Open http://127.0.0.1:8081, and sign in with that address and password. You're the first coordinator, so you can do all that members and volunteers do.
2. Press "My order", choose "Rice porridge" for every day, and press "Save my order".
3. Press "Household", type Mina as the name, and press "Add this person". Choose "Seaweed rolls" for every day, and press "Save this order".
4. Press "Kitchen", which shows one of each dish to cook, and then "Start the morning".
5. Press the tile that says "Coordinator" to tick yourself off, and leave Mina waiting.
6. Press "Close the morning", and then "Close it". Mina is marked as missed.
7. Press "Spares" to see the door's screen, which says "1 breakfast is spare".

Each day has one morning, so to try that again, stop the app and delete the folder data/.

For a real church, choose its time zone under Kitchen, Settings. Anyone can join with a code that's mailed to them, which `stet run` prints. A coordinator can demote or disable any other. The server also starts with no settings, but then has no coordinator.

## What's proved, and what's only tested
SPEC.md makes three promises.

1. **An order rests after three uncollected breakfasts in a row.** It's proved that an order rests just when three of its own misses count. A miss is a portion that's still waiting on a closed morning, so a day that was given up or called off isn't one. It counts until that person collects a later breakfast or the order is resumed. It's also proved that no portion is added for a resting order, and that only its member can resume it.
2. **Only the member and the volunteers can see who missed.** It's proved that the door depends only on what's public, which is the settings, the closures, and each morning's stage and spares. What a member is told when they read or change orders and portions depends only on that and their own household. That no other request tells is only tested, and the proofs don't cover timing, mail or what can be read off a volunteer's screen. Since the spares are public, someone who knows who ordered can sometimes tell who missed.
3. **A spare portion is given out just once.** It's proved that no change makes the portions that are collected, kept or handed out come to more than were cooked. The app takes a volunteer's word for what's in the pot. That each press is counted once is only tested.

These are proved too:
- Every change follows the rules in src/rules.stet, which say who may change what, and when. The one exception is that names differ within a household, which is checked on every change.
- Starting a morning keeps a portion of the right dish for every order that's due, unless its member is disabled.
- A tick that's undone, at once or after closing, leaves the portions, that morning's counts and everyone's misses as they would have been. That the undo is accepted, and that this holds if other things happen in between, are only tested.
- Until the next morning starts, "One more" and then a tick put a closed morning's forgotten tick right. The check of the dish that the page sends with a tick is only tested.
- A switch, "Tick all" and "Give up all of today's" change the portions that they're asked to, and no others.

The proofs are about the server's changes, and say nothing of data that an older release saved. They take it that Stet's store works as it says, and leave out a call that panics, which saves nothing. They also rely on four things that are only tested: who is signed in and with what role, who has been disabled, which day is today, and how the number of spares is worked out.

Take everything else as only tested. That includes all that the page shows and does, refusing the volunteers' requests to everyone else, the mail, opening older data, races, lost replies and crashes. src/model.tests compares the server with a plain model of the kitchen over generated days.

    stet prove            # proves the claims
    stet test --scripts   # runs the tests, some of which need Chromium
    stet accept           # records the saved types, after they change

## Limits
- A member can raise the cooking count without bound, by adding people, giving up their portions and removing them.
- People in line can read the notes on the kitchen's list, although the order form says that only volunteers see them.
- Overlapping closures aren't kept apart. The later one takes over the days that they share, and reopening it reopens those days.
- A morning's ticks can't be corrected once it's called off.
- A closure can't begin on a day that has been called off, so it has to begin the day after.
- The mail about resting is lost if the mail relay is down for more than a few days.
- A tap on a tile just after something else has changed it, or may have moved it, is ignored without a message.
- The Korean hasn't been read by a native speaker, or seen in a Korean font. The mails about accounts are in English only.

## Reading the code
The server is in src/, the page is in site/src/, and share/ has what both need. A *person* is a member or a *relative*, who is someone whom a member has added. Orders and portions are saved by person.

- src/state.stet has the saved data, src/rules.stet and src/counts.stet have its rules, and src/access.stet says who may see it.
- src/morning.stet and src/record.stet are the two ideas, as plain functions: what's spare, and when an order rests. src/ledger.stet applies them to a person's rows.
- src/terms.stet, src/ledger_specs.stet, src/breakfast_specs.stet, src/late_ticks.stet, src/undoing.stet and src/privacy.stet are only for proofs, and never run.
- Most other files in src/ export what a screen calls. The scenes that test them are in the .tests files there, and src/scenes.tests has the helpers that those share.
- The kitchen's screen is site/src/morning_screen.stet, which draws counter.stet and tick_list.stet, with a tile.stet for each person. Beside them, allowed.stet says what a morning offers, folding.stet when misses are shown, noticing.stet when a tap comes too soon, and lines.stet how the list is searched and ordered.
- The home screen draws today_card.stet for a member alone, and household_card.stet for a household. What they share is in today_buttons.stet and standings.stet.
- Each file's words are in a table at its end, and site/catalogs/ko.json has the Korean. `stet build` lists what's untranslated.

The page uses Stet's look, data tables, dialogs, menus, tabs, toasts, combobox, avatars and icons. The kitchen's sections are links and not widgets/tabs, since each is a screen with its own address. The list to tick is tiles and not extra/data_table, since each person is one large button, whose place mustn't change. A household's people are a plain list for their member, since there are at most nine and nothing to sort or filter.

## Putting it online
Stet's pages are experimental.

For a hosting service, run `stet release --verify --target x86_64-linux-gnu` and then `stet deploy docker`, which adds a Dockerfile and out/backup. Ship everything in out/, and give it these settings. `stet doc DEPLOY BACKUPS` has the rest.
- HOST=0.0.0.0 serves other machines, and PORT is 8080 by default. HOSTS lists the names that people call it by, separated by commas, such as notes.example.com or a router's nas.lan or nas.fritz.box. The server refuses any other, apart from an address or a local name such as localhost.
- STET_BEHIND_PROXY=https says that a proxy in front of it handles TLS. With no proxy, as on a local network, set it to `none`. Passwords and cookies then travel unencrypted.
- DATA is the folder that it saves in, which has to be on a disk that lasts. After the first start, set DATA_THERE=1, so that it won't start empty if that disk is missing. Back it up with `out/backup --from FOLDER --to NEW_FOLDER`, and never with cp.
- ADMIN_EMAIL and ADMIN_PASSWORD add a coordinator. Use an address that's yours, since its mail can reset the password. If no coordinator can sign in, a new address adds another.
- SMTP is the mail relay's HOST:PORT, and SMTP_LOGIN is user:password@HOST if it needs a login. MAIL_FROM is the sender's address, and SITE_URL is where a mail's links lead.
