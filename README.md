# Breakfast After Dawn Prayer

Standing breakfast orders for a Korean church, in Korean and English. Members choose rice porridge or seaweed rolls for the weekdays when they come. Volunteers see how much to cook, tick people off and close each morning. An order rests after three misses in a row until its owner resumes it, and whatever is given up or left uncollected goes to whoever else has come.

| Who | Where | What they do there |
|-|-|-|
| Visitors | /spare | See how many portions are spare. It suits a tablet at the door |
| Members | / and /order | Set an order, give up today's portion, skip days, and resume |
| Volunteers | /kitchen | Run the morning, hand out spares, plan ahead, and look back |
| Coordinators | /kitchen/settings and /kitchen/people | Set the church's name, time zone and days, and give out roles |

NOTES.md has the rules, and the questions that the brief left open.

## Starting it

    ADMIN_EMAIL=you@example.com ADMIN_PASSWORD='a long password' stet run --watch

Open http://127.0.0.1:8081, sign in with those, and choose your time zone under Kitchen, Settings. The server also starts with no settings, but then has no coordinator. Anyone can join with a code that's mailed to them, which `stet run` prints. A coordinator can demote or disable any other. It needs Node 22.15 or later.

    stet prove            # proves the claims
    stet test --scripts   # runs the tests, and opens the built page in Chromium
    stet accept           # records the saved types, after they change

## What's proved, and what's tested

**Proved for every change that the server can save** (src/rules.stet), given that Stet's store works as it says:
- By a morning's counts, the portions that are collected, kept for someone or handed out never come to more than were cooked.
- Only its owner changes an order, says that they're away, or resumes it.
- Only a volunteer starts or ends a morning, ticks someone off, hands out a spare or closes the kitchen. Only a coordinator changes the settings.
- A morning that's over is never opened again, and no portion is given up after it.
- A member can't give up or take back anyone else's portion.

**Proved of the functions that decide** (src/record.stet): a breakfast is a miss only if it was still waiting at closing, and a record rests an order just when it has three misses since the last breakfast that was collected. Finding a member's record, and cutting it off where they resumed, is only tested.

**Checked on every change,** which is refused otherwise: a morning's counts match its members' portions, and no portion is added for a resting order.

**Checked by the compiler:** outside the rules, only src/access.stet can open an order or a portion, for its owner or for a volunteer. The visitors' query opens none. That doesn't cover a copy, or which days a member had a portion.

**Only tested:**
- That nobody else can tell who missed. A test plays the same days with a different member missing, and compares what another member and a visitor are sent.
- The cooking count, resting and resuming, which are compared with a plain tally over generated days.
- Dates and time zones, the mail, races, lost replies and crashes, and all that the page shows.

The Korean hasn't been read by a native speaker, or seen in a Korean font. The mails about accounts are in English only.

## Reading the code
- src/state.stet has the saved data, src/rules.stet its rules, and src/access.stet who may see it.
- src/morning.stet and src/record.stet are the two ideas, as plain functions: what's spare, and when an order rests. src/ledger.stet applies them to a member's rows.
- Most other files in src/ export what a screen in site/src/ calls, and have their scenes beside them.
- Each screen's words are in a table at the end of its file, and site/catalogs/ko.json has the Korean. `stet build` lists what's untranslated.

The page uses Stet's look, data tables, dialogs, menus, toasts, combobox, avatars and icons. The kitchen's sections are links and not widgets/tabs, since each is a screen with its own address. The list to tick is tiles and not extra/data_table, since each person is one large button, whose place mustn't change.

## Putting it online
Stet's pages are experimental.

For a hosting service, run `stet release --verify --target x86_64-linux-gnu` and then `stet deploy docker`, which adds a Dockerfile and out/backup. Ship everything in out/, and give it these settings. `stet doc DEPLOY BACKUPS` has the rest.
- HOST=0.0.0.0 serves other machines, and PORT is 8080 by default. HOSTS lists the names that people call it by, separated by commas, such as notes.example.com or a router's nas.lan or nas.fritz.box. The server refuses any other, apart from an address or a local name such as localhost.
- STET_BEHIND_PROXY=https says that a proxy in front of it handles TLS. With no proxy, as on a local network, set it to `none`. Passwords and cookies then travel unencrypted.
- DATA is the folder that it saves in, which has to be on a disk that lasts. After the first start, set DATA_THERE=1, so that it won't start empty if that disk is missing. Back it up with `out/backup --from FOLDER --to NEW_FOLDER`, and never with cp.
- ADMIN_EMAIL and ADMIN_PASSWORD add a coordinator. Use an address that's yours, since its mail can reset the password. If no coordinator can sign in, a new address adds another.
- SMTP is the mail relay's HOST:PORT, and SMTP_LOGIN is user:password@HOST if it needs a login. MAIL_FROM is the sender's address, and SITE_URL is where a mail's links lead.
