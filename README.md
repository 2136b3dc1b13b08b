# Herd Count

Herd Count estimates how many herds there were on a strip of grassland, including those that nobody saw. Two observers watch the strip from one aircraft without conferring. Afterward, each types in a log of herds and seals it. The app pairs the sightings that are of one species and close in time, and works out from the overlap how many herds both of them missed. The estimate is Chapman's, with Chao's 95% range.

Observers keep the logs, ecologists plan the flights, and an admin is an ecologist who also gives out roles.

## Counting a flight

You need Stet, and Node 22.15 or later. Start the server from this folder:

    SMTP=log SITE_URL=http://127.0.0.1:8081 \
      ADMIN_EMAIL=you@example.com ADMIN_PASSWORD=a-long-password stet run --watch

1. Open http://127.0.0.1:8081, and sign in with that email address and password. Your name is Admin.
2. Under **People**, invite `Bo` at `bo@example.com`. His mail is printed in the terminal. Open its link in a private window, choose a password, and sign in there as Bo.
3. Back in your own window, go to **Flights** and press **Plan a flight**. Name the strip `Naabi`, and have the count start at `07:00` and end at `08:00`. Put Admin in front and Bo at the rear. Under **Species to count**, type `Zebra` and press Enter. Then press **Plan the flight**.
4. Press **Paste many**, paste this log, and press **Add them**. Each line has a time, a species and a herd's size. Then press **Seal my log** and **Seal it**.

   ```
   07:02:10 Zebra 14
   07:05:30 Zebra 6
   07:09:00 Zebra 22
   07:14:45 Zebra 9
   07:18:20 Zebra 3
   07:23:05 Zebra 31
   07:29:40 Zebra 12
   07:34:15 Zebra 2
   07:41:00 Zebra 18
   07:47:30 Zebra 5
   07:55:10 Zebra 40
   ```

5. In Bo's window, open Naabi under **Flights**. Paste this log in the same way, and seal it.

   ```
   07:02:14 Zebra 15
   07:09:06 Zebra 20
   07:11:30 Zebra 4
   07:14:41 Zebra 9
   07:23:12 Zebra 33
   07:26:50 Zebra 2
   07:29:43 Zebra 12
   07:41:09 Zebra 17
   07:51:20 Zebra 7
   07:55:02 Zebra 38
   ```

Both windows now show **16 estimated herds**, with a 95% range of 14 to 23. Seven sightings paired within the tolerance of 20 seconds, so 14 distinct herds were seen, and about 2 were missed. Admin's detection rate is 70%, for seeing 7 of Bo's 10 herds, and Bo's is 64%. Further down, you can try other tolerances, check the pairs and download them.

## What else it does

- If the rear observer's watch was ahead or behind, an ecologist sets a **watch correction**, and sightings are paired by their corrected times.
- An observer who can't finish can **offer their seat**, so that an ecologist can replace them.
- From its first seal on, a flight keeps a **record** of each change to its strip, date, times or observers.
- A **survey** pools several flights. It estimates their herds, each species' animals and density, and each observer's detection rate. A density needs each flight's area, which is given in its plan.

NOTES.md has the exact rules.

## Limits

- A log holds up to 1,000 sightings, and a herd up to 100,000 animals. A flight lists up to 60 species, and a survey has up to 200 flights.
- A listed species can't be removed, even if it was a mistake. The flight's area then counts in that species' density.
- The estimate for all species can be below one species' own, since each is worked out by itself.
- A density has two decimals, so a very low one shows as 0.00.
- A seal fixes a log, and not the figures. The tolerance, the fewest shared sightings for an estimate, the watch correction, the area and an observer's name can still change, and none of that is recorded.
- An ecologist can disable an observer who hasn't sealed, take their seat, and open the other log by sealing her own. The record shows that she did.
- The app can't stop observers from talking, or one person from having two accounts. Flights are numbered in order, so an observer can tell roughly how many there are.
- A survey's flights are paired afresh each time that it's opened. With 200 flights, that takes a few hundredths of a second at 100 sightings a log, and about a second at 1,000.
- Crowded logs take longer. One survey of 200 flights, with 1,000 Zebra a log within one hour, opened in 1.6 seconds at a tolerance of 20, in 8 at 60, and in 22 at 120. At 300, it ran past the 30 seconds that a request has, though with 300 sightings a log it took 1 second. Some 50 flights run past that limit if each of 1,000 sightings could pair with any other. Such a survey can still be changed or deleted from the list.
- A download of much over 100 MB runs out of memory. That takes 200 flights of full logs, with names that are hundreds of bytes long. Such a survey's results run out too, if its species' names are over 100 bytes long.

## What's proved

Stet's prover shows that these hold for every input. They're about the server, and not the page.

**Who sees what** is proved in src/access.stet, src/flights.stet and src/secrecy.stet.
- An observer can open just the flights that they're on, and is answered about any other as if it didn't exist.
- Nobody can open another person's log until both are sealed, and then only the other observer and the ecologists can. A log that you may not open makes no difference to what you're told about a flight or a survey, or to what you save.
- No survey makes a difference to what an observer is told about flights, or to what they save in a log.

**What's saved** is proved in src/state.stet, src/rules/ and the calls that save it.
- Only its observer writes in a log, seals it or offers its seat. Only an ecologist changes the rest of a flight, or a survey, and changing a survey changes no flight, log or record.
- A sealed log is never changed, reopened or deleted, and its observer keeps their seat. An archived flight's logs aren't written or sealed.
- A sighting from the form is added exactly when the log is open and has room, and its species is listed. A paste that's accepted keeps what was in the log, and adds no repeat.
- No species is taken off a list, and after the first seal none is added. The other observer then keeps their seat unless they offer it, or their account is disabled or gone.
- From that seal on, each change to the strip, date, times or observers is recorded, with the true account, time, values and reason. No entry is altered or removed.
- A watch correction is only saved for the crew that the request names, and returns to 0 when an observer is replaced.

**The figures** are proved in src/pairing.stet, src/estimate.stet, src/comparison.stet, src/pooling.stet and the queries that use them.
- A flight's results, its chart and the list of flights come from its two saved logs and its settings, and agree with each other at any one tolerance.
- Each sighting is in exactly one herd, so it has at most one partner. A pair is of one species, and its corrected times are within the tolerance. The order of typing makes no difference.
- There's an estimate exactly when enough sightings were shared. It's Chapman's to the nearest herd, and neither it nor its range is below the number of distinct herds seen. A detection rate is the share of the other observer's herds, to the nearest percent.
- The species' herds add up to the whole, for a flight and for a survey.
- A survey counts just those of its flights whose logs are both sealed, each once. Its herds, animals, densities and rates follow the formulas in NOTES.md, and no estimate is below what was seen. Which names are one species is only tested.

The proofs trust Stet's store and sign-in. They say nothing of a call that panics, of how long a reply takes, or of how an earlier release treated the data that it saved. The store's rules cover every call, even a new one, but each proof in src/secrecy.stet covers just the call that it names.

## What's checked on every call

The results only use a best pairing, which has the most pairs, then the closest times, and then the closest sizes. The check of that is proved, but the search for the pairing is only tested. If it ever missed, the results would fail to open.

The server also checks that a flight has two different observers, and that only an ecologist sets someone else's name.

## What's only tested

- Everything on the page is only tested, including that a watch correction is sent for the crew that its dialog was opened for. The figures are read back against answers that were worked out by hand.
- The width of the range, the rows of the downloads, the order of each list, a survey's names and its table of flights, and how the record is shown are only tested.
- Tests cover how times, pasted lines and species' spellings are read, and which line or seat a refusal names.
- They check that a valid plan, setting, paste, correction, removal, seal, replacement or change to a survey is accepted and saved as it was asked for, and that a value out of range is refused.
- They check that a sighting is saved just once, through lost replies, races and crashes.
- They check that a visitor can only join, sign in or reset a password, that only an admin gives out roles, and that an observer can't learn anyone's email address.
- They check that the calls about accounts, the suggested species and an open page's live updates give no log away, and that an observer's attempts to change a survey don't reveal whether it exists.

To check it all, run `stet prove --thorough` and `stet test --thorough --scripts`. A few tests need Chromium.

## The code

The server is in src/, the page is in site/, and share/ has the types that both use. Start at src/state.stet and src/access.stet, and then read src/pairing.stet and src/estimate.stet. AGENTS.md says how to work on it.

The page uses Stet's look, data tables, dialogs, toasts and MultiSelect. It leaves these parts:
- A sighting's species and a flight's observers use a plain select in place of **combobox**. Both lists are short, and a first letter and Tab are quicker over a long log.
- A survey's flights are chosen from a table in place of **MultiSelect**, since many have the same strip, and differ only in number and date.
- The log doesn't use **data_table's grid**, which edits rows that exist, since a log is mostly new rows.
- The timeline doesn't use **zoomable**, which would scale the dots along with the gaps between them.

## Putting it online
Stet's pages are experimental.

For a hosting service, run `stet release --verify --target x86_64-linux-gnu` and then `stet deploy docker`, which adds a Dockerfile and out/backup. Ship everything in out/, and give it these settings. `stet doc DEPLOY BACKUPS` has the rest.
- HOST=0.0.0.0 serves other machines, and PORT is 8080 by default. HOSTS lists the names that people call it by, separated by commas, such as notes.example.com or a router's nas.lan or nas.fritz.box. The server refuses any other, apart from an address or a local name such as localhost.
- STET_BEHIND_PROXY=https says that a proxy in front of it handles TLS. With no proxy, as on a local network, set it to `none`. Passwords and cookies then travel unencrypted.
- DATA is the folder that it saves in, which has to be on a disk that lasts. After the first start, set DATA_THERE=1, so that it won't start empty if that disk is missing. Back it up with `out/backup --from FOLDER --to NEW_FOLDER`, and never with cp.
- ADMIN_EMAIL and ADMIN_PASSWORD add an admin. Use an address that's yours, since its mail can reset the password. If no admin can sign in, a new address adds another.
- SMTP is the mail relay's HOST:PORT, and SMTP_LOGIN is user:password@HOST if it needs a login. MAIL_FROM is the sender's address, and SITE_URL is where a mail's links lead.
