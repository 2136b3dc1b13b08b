# Herd Count

Two observers watch the same strip from a survey flight. Each types in a log of herds and seals it. The app then pairs their sightings, and estimates how many herds both of them missed.

- **An ecologist** plans a flight, with its two observers and its species. She can add a species until the first log is sealed. Once both logs are sealed she sees each observer's detection rate and the estimate, for the flight and for each species. She can try other time tolerances on a chart, check the pairs on a timeline, and download them.
- **An observer** types or pastes their sightings, corrects them, and seals the log. They see the results too. If they can't finish, they can offer to give up their seat.

If the rear observer's watch was ahead or behind, an ecologist sets the flight's **watch correction**, and sightings are paired by their corrected times. It's refused if the observers have changed since she opened its dialog. The flight's page then tells all of its people. Until both logs are sealed, only the rear observer is told how many sightings it moves.

From its first seal on, a flight shows each change to its strip, date, times or observers, and why an observer could be replaced.

Under **Surveys**, an ecologist pools up to 200 flights. A survey estimates its herds, and each species' herds, animals and density. It also has each observer's detection rate, and one download. A density needs each flight's area, which she gives when she plans or changes it. Observers don't see surveys.

The estimate is Chapman's, with Chao's 95% interval. NOTES.md has the rules.

## Limits
- A listed species can't be removed, even if it was a mistake. The flight's area then counts in that species' density.
- The estimate for all species can be below one species' own, since each is worked out by itself.
- A density has two decimals, so a very low one shows as 0.00.

## Starting it

    SMTP=log SITE_URL=http://127.0.0.1:8081 \
      ADMIN_EMAIL=you@example.com ADMIN_PASSWORD=a-long-password stet run --watch

Open http://127.0.0.1:8081 and sign in as that admin, who can also do all that an ecologist can. Invite the others under People, or let them join as observers. Mail is printed in the terminal. The server starts without the admin's two settings too, but then nobody can plan a flight. Admins can demote or disable each other.

It needs Node 22.15 or later, and a few tests need Chromium. To check it all, run `stet prove --thorough` and `stet test --thorough --scripts`.

## What's proved
These rules are about the server, and not the page. A *call* is any request to it.

| Who sees what | Where |
|-|-|
| An observer's list has just the flights that they're on, and they're refused any other. An ecologist's has them all | src/flights.stet, src/access.stet |
| Nobody can open another person's log until both are sealed, and then only the other observer and the ecologists can | src/access.stet, src/main.stet |
| A log that you may not open makes no difference to the list of flights, a flight, its record of changes, the counts of what its watch correction moves, your own log, the results, the chart or the download, or to how they're refused. That includes the log of an observer who was replaced | src/secrecy.stet |
| An observer who asks to see anything of a flight that they aren't on is answered as if it didn't exist | src/secrecy.stet |
| No write to a log or a flight, including an offer of a seat, is answered differently because of a log or a flight that's hidden from you, or copies anything from one | src/secrecy.stet |
| A log or a flight that you may not open makes no difference to the list of surveys, or to a survey's results or download. No write to a survey depends on any log | src/secrecy.stet |
| No survey makes a difference to what an observer is told when they ask about flights or surveys, write in a log, seal it or offer their seat | src/secrecy.stet |

| What's saved | Where |
|-|-|
| No call changes a sealed log, reopens it, replaces its observer or deletes its flight | src/state.stet |
| Only its observer writes in a log, seals it, or offers its seat, and only an ecologist changes the rest of a flight, including its watch correction | src/state.stet |
| Planning a flight, or replacing either observer, sets its watch correction to 0. | src/state.stet |
| The call that sets a watch correction names a crew, and only saves it if those two people are in those seats. Saving a tolerance or a fewest shared never changes it. That the page names the crew that its dialog was opened for is only tested | src/watches.stet, src/results.stet |
| An observer can make or take back an offer exactly while they haven't sealed. Nobody else can take it back, and it ends when they seal or are replaced | src/seats.stet, src/state.stet |
| Once one log is sealed, no call takes the seat of an observer who hasn't offered it, unless their account is disabled or gone | src/state.stet |
| From the first seal on, no call changes a flight's strip, date, times or observers without adding that to the end of its record. Each new entry is of such a change, with the caller's account, the time, and the true old and new value. No call alters or removes one | src/state.stet |
| Each new entry for a replaced observer gives the first reason that applied: an offer, a disabled account or a withdrawn invitation | src/state.stet |
| Only an ecologist makes, changes or deletes a survey, and no call that does so changes a flight, a log or a record | src/state.stet |
| A survey has at most 200 flights, in order, and none twice | src/saved_survey.stet |
| No call writes in or seals a log while its flight is archived, or takes a species off a flight's list | src/state.stet |
| Once either log is sealed, no call changes the flight's list of species | src/state.stet |
| No call makes a log of more than 1,000 sightings, or tries to pair a longer one | src/sighting_log.stet, src/pairing.stet |
| A sighting from the form is accepted exactly when its observer's log is open and has room, and its species is listed. It's then added to that log, and the observer is sent all that's in it. A seal that's accepted is saved | src/logs.stet |
| A paste that's accepted keeps what was in the log, and adds no sighting that was there already, and none twice | src/logs.stet |

| The results | Where |
|-|-|
| The results, the list of flights and the chart use the two saved logs, each in its own seat. They go by the flight's saved settings, including its watch correction, unless another tolerance is being tried. Once both logs are sealed, the flight's people aren't refused them | src/results.stet, src/flights.stet, src/access.stet |
| Each sighting is in exactly one herd, so it has at most one partner. A pair is of one species, and its corrected times are within the tolerance. Corrected times neither stop nor wrap at midnight, and the herds keep the times as typed | src/pairing.stet, src/comparison.stet |
| The results only use a best pairing: the most pairs, then the closest corrected times, and then the closest sizes. This is checked on every call. The check is proved, and the search that it checks is only tested | src/pairing.stet, src/comparison.stet |
| With any correction but 0, "Sightings moved" counts the whole rear log, and "Outside the flight's times" goes by corrected times. The rear observer is given both counts, and the flight's other people only once both logs are sealed | src/watches.stet |
| Two logs are paired the same way in whatever order they were typed | src/pairing.stet |
| The list and the chart have the same figures as the results, though they count pairs in a quicker way | src/pairing.stet, src/comparison.stet |
| Each species that was seen has one row, with the counts, the animals and the estimate for its own herds. The rows' herds add up to the flight's | src/comparison.stet |
| In the results, a species' row, the list and the chart, there's an estimate exactly when enough sightings were shared. Neither it nor its range is below the number of distinct herds | src/comparison.stet |
| The estimate is Chapman's to the nearest herd, and lies within its range, if it has one. An observer's detection rate is the share of the other's herds that they saw too, to the nearest percent. A half rounds up in both, and in the size of a herd that both observers counted | src/estimate.stet, share/sighting.stet |

| A survey's figures | Where |
|-|-|
| They come from just those of its flights whose logs are both sealed, each once. Each has the best pairing of its own two logs at its saved tolerance and watch correction, which is checked on every call, as above. An ecologist isn't refused them, and anyone else is | src/survey_results.stet |
| The survey and each of its species have the counts of their own herds, and are estimated from those as a flight is, but with the survey's own fewest shared herds. Each listed species has one row, and the rows' herds add up to the survey's | src/pooling.stet |
| A species has an estimate of animals exactly when it has one of herds. That's the animals seen, plus its missed herds at the average size of those that only one observer saw. A half rounds up | src/pooling.stet |
| A species' density is its estimated animals over the area of the counted flights that list it, and a half rounds up. If any of those flights has no area, they're named in its place. With no estimate, there's neither | src/pooling.stet |
| No estimate, of herds or of animals, is below what was seen | src/survey_results.stet |
| Each counted flight's observers have one row each, with how many of their partners' herds they saw, out of how many. They have a rate, to the nearest percent, exactly when they've shared at least the survey's fewest herds | src/pooling.stet |

Where the proofs stop:
- A survey's proofs take the code's word for which names are one species. That's only tested.
- The proofs trust Stet's store and sign-in, and end at what the server's functions return. They say nothing of a call that panics, or of how long a reply takes.
- The proofs in src/secrecy.stet each name one call, so a new call needs its own. The rules in src/state.stet cover every call, even a new one.
- A seal fixes a log's sightings and its observer's account, and not the figures. The flight's tolerance, watch correction, fewest shared and area can still be changed, and an observer can take a new name. None of that is recorded. Changes to the strip, date and times are. A flight that an earlier release saved may list a species that was added after a seal.
- An observer is whoever has the seat now. An ecologist can take either seat before the first seal, and after it one that's offered or whose observer she has disabled, which is recorded. She can then seal a log of her own, and so open the other.
- Flights are numbered in order, so an observer can tell from their own that others exist.

## What's checked as it runs

- That the pairing is the best, as above.
- That only an ecologist sets someone else's name. A change that breaks this isn't saved, and nor is one that breaks any of the proved rules in src/state.stet.
- That each saved log belongs to its observer, and has at most 1,000 sightings. Both are proved of every call, and checked of what an earlier release saved.
- That a flight has two different observers.

## What's only tested

- That the search always finds the best pairing. If it didn't, the results would fail to open. It's compared with a search of every pairing on small logs, and run on crowded and full ones.
- The width of the range and when there's none, what's in the downloads' rows, and the order of each list.
- A survey's table of flights, its observers' names, and which spelling a species' row has. Its figures are also compared with a plain model.
- That a survey's name, fewest and flights are saved as they were asked for, and that an observer's writes to one are refused alike whether or not it exists.
- That an area or a watch correction is refused if it's out of range or too exact.
- That a watch correction is saved as it was asked for, lasts through a change that replaces nobody, and is the one that the downloads go by.
- That a visitor can only join, sign in or reset a password, that only an admin gives out roles, and that an observer can't learn anyone's email address. These tests find each route by themselves, even one that's added later.
- That the calls about accounts and people, the list of known species and an open page's live updates give no log away.
- That a plan, its species, a tolerance, a flight's fewest shared, and a sighting's correction or removal are saved as they were asked for, and that a change of observers stops neither a tolerance nor a fewest shared.
- That a valid paste, correction, removal, seal, plan, species, watch correction or replacement is accepted, how pasted lines and times are read, and which lines or seat a refusal names.
- The names in the record, that it has each change just once, and how its saved entries become the page's rows and the download's `changed_after_sealing`. The seats, the offers and the record are compared with a plain model.
- That a species isn't listed under two spellings, such as with two kinds of apostrophe. Pairing compares names exactly, so on a list that an earlier release saved with two, they're still two species.
- That the work of reading a paste doesn't multiply with the length of the species list.
- That what's typed or pasted is saved only once, through lost replies, races and crashes.
- Everything on the page. The figures, tables and drawings are read back against answers that were worked out by hand. Choosing a plan's species, changing the seats during a save and searching both logs are also tried with drawn steps and data.

A survey's flights are paired afresh each time that it's opened. With 200 flights, that takes a few hundredths of a second at 100 sightings a log, and about a second at 1,000. A wide tolerance on crowded logs takes far longer, and REVIEWS.md has the times. Two extremes that the limits allow don't work:
- Some 50 flights on which each of 1,000 sightings could pair with any other run past the 30 seconds that a request has. The survey can still be changed or deleted from the list.
- A download of much over 100 MB runs out of memory. That takes 200 flights of full logs, with names that are hundreds of bytes long. So do such a survey's results, if its species' names are over 100 bytes long.

The app can't stop observers from talking, or one person from having two accounts.

## The code

src/ is the server. Start at state.stet and access.stet, and then pairing.stet and estimate.stet. matching.stet has the search for the best pairing, which takes about a second if each sighting in two full logs could pair with any in the other. pooling.stet works out a survey's figures. src/proofs/ has the lemmas, site/ is the page, and share/ has the types that both use.

The page uses Stet's look, data tables, dialogs, toasts and MultiSelect. It leaves these parts:
- **combobox, for a sighting's species and a flight's observers.** Both lists are short, and a plain select takes a first letter and Tab, which is quicker over a long log.
- **MultiSelect, for a survey's flights.** Many flights have the same strip, so they're chosen from a table that has their numbers and dates.
- **data_table's grid, for the log.** It edits and pastes over rows that exist, and a log is mostly new rows.
- **zoomable, for the timeline.** It scales the dots along with the gaps between them. The table below has the exact times, as typed.

## Putting it online
Stet's pages are experimental.

For a hosting service, run `stet release --verify --target x86_64-linux-gnu` and then `stet deploy docker`, which adds a Dockerfile and out/backup. Ship everything in out/, and give it these settings. `stet doc DEPLOY BACKUPS` has the rest.
- HOST=0.0.0.0 serves other machines, and PORT is 8080 by default. HOSTS lists the names that people call it by, separated by commas, such as notes.example.com or a router's nas.lan or nas.fritz.box. The server refuses any other, apart from an address or a local name such as localhost.
- STET_BEHIND_PROXY=https says that a proxy in front of it handles TLS. With no proxy, as on a local network, set it to `none`. Passwords and cookies then travel unencrypted.
- DATA is the folder that it saves in, which has to be on a disk that lasts. After the first start, set DATA_THERE=1, so that it won't start empty if that disk is missing. Back it up with `out/backup --from FOLDER --to NEW_FOLDER`, and never with cp.
- ADMIN_EMAIL and ADMIN_PASSWORD add an admin. Use an address that's yours, since its mail can reset the password. If no admin can sign in, a new address adds another.
- SMTP is the mail relay's HOST:PORT, and SMTP_LOGIN is user:password@HOST if it needs a login. MAIL_FROM is the sender's address, and SITE_URL is where a mail's links lead.
