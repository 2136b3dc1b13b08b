# Notes

## Open questions
None.

## Rules that always hold
Who may see and do what:
- A visitor can only join, sign in or reset a password.
- An observer sees only the flights that they're on. They keep their own log there, and seal it.
- An ecologist sees every flight. Only an ecologist plans one, changes it, archives it, gives its area, or chooses its time tolerance or its watch correction.
- Only an ecologist sees, makes, changes or deletes a survey. An observer learns nothing of surveys, not even that their flight is in one.
- An admin is an ecologist who also gives out roles.

A flight's species:
- A flight lists just the species that an ecologist gave or picked.
- Its list never changes once either log is sealed. That binds an admin too.

Logs:
- Nobody learns anything about another person's log, not even its length, until both logs are sealed. That goes for an ecologist too, so she can take a seat herself. Others can only see whether it's sealed, and when.
- Only its observer writes in a log, and only they seal it.
- A sealed log never changes. It can't be reopened, its observer can't be replaced, and its flight can't be deleted.
- A flight has two different observers.
- Once one log is sealed, the other observer can be replaced only if they've offered to give up their seat, their account is disabled, or their invitation was withdrawn. That binds an admin too, and what they've typed makes no difference.
- Only an observer who hasn't sealed can offer to give up their seat, or take the offer back. It ends when they seal or are replaced.
- No saved log has more than 1,000 sightings, which is the most that can be paired.

The record of changes:
- From the first seal on, each change to a flight's strip, date, start, end or an observer adds an entry, with who made it, when, and the old and new value. Nothing else adds one, and nor does a refused save.
- A new entry for a replaced observer gives the first reason that applied then: "offered", "account disabled" or "invitation withdrawn". One that an earlier release saved gives none.
- Nobody can alter or remove an entry. Changing a value back adds another.
- Neither an offer, a refusal nor the record tells anyone anything about a log that they may not open.

The watch correction:
- It's how far the rear observer's watch was ahead of the front's, in whole seconds from -3,600 to 3,600. It starts at 0, and returns to 0 when either observer is replaced.
- It's only ever saved for the crew that it was typed for: the same two people in the same seats as when its dialog was opened, however late the save arrives. A change of observers doesn't stop a tolerance or a fewest shared from being saved.
- A rear sighting's corrected time is its time less the correction, which neither stops nor wraps at midnight. The log keeps the time as typed, so at 0 every figure is as if there had never been a correction.
- The results, the chart, the list of flights, surveys and downloads all go by the same saved correction.

Results:
- Each sighting pairs with at most one from the other observer, and none is lost or counted twice.
- Two sightings pair only if they're of the same species and their corrected times are no further apart than the tolerance.
- No other way of pairing the two logs is better. The most pairs win, then the least total of the pairs' seconds apart by corrected times, and then the least total of their differences in herd size. If several ways are still level, any will do, but the order of typing doesn't decide it.
- The herds of each species add up to the flight's.
- The list of flights and the tolerance chart show the same figures as the results do.
- The estimate is never below the number of distinct herds seen, and nor is the low end of its range.
- The estimate is rounded to the nearest herd, and each detection rate to the nearest percent. A half rounds up.
- There's no estimate, and no detection rate, if too few sightings were shared.

Surveys:
- A survey has up to 200 flights, each once. Nothing that's done to a survey changes a flight, a log or a record.
- A flight counts once both logs are sealed, even if it's archived. Until then it adds nothing, not even its area, its species or its observers.
- A survey's herds are exactly those of its counted flights, each paired by itself at its saved tolerance and watch correction. None is paired across flights, lost or counted twice, and the species add up to the whole.
- Its estimates of herds are worked out as a flight's are, from the summed counts and the survey's own fewest shared.
- A species' estimate of animals is those seen, plus its whole number of missed herds times the average size of its herds that only one observer saw. Only the result is rounded, a half up.
- No estimate, of herds or animals, is below what was seen.
- A species' density is its whole number of estimated animals over the area of the counted flights that list it, to two decimals, a half up. There's none without an estimate, or if any of those flights has no area.
- A survey tells nobody anything about a log or a flight that they may not open.

## Other rules that a user would notice
- Flights are numbered in order, so an observer can tell roughly how many there are.
- A flight shows its observers' current names, even after sealing, and anyone can take any name.
- Times are clock times on the flight's day, to the second. A flight can't cross midnight.
- A sighting that's typed with a time outside the flight's is marked in the log, whatever the watch correction, but is accepted and counted.
- A sighting's species comes from the flight's list, so spelling can't break a pair. An ecologist can add to that list until the first seal, but can't take from it.
- In a plan's "Species to count", Enter or a comma ends a name, and adds just what was typed. With nothing typed, Enter adds nothing and doesn't send the form. A suggestion is only added by a click, or by the arrow keys and then Enter.
- Names that differ only in capitals, spacing, commas, semicolons, invisible characters or which of ' ’ ‘ and ʼ they use are one species, on the list and in a pasted line. A flight that an earlier release saved with two such names keeps both, and their herds don't pair.
- A herd has up to 100,000 animals, and a flight's list up to 60 species.
- Pasted lines are added all together or not at all. A line is refused if it has the same time, species and size as a sighting in the log or an earlier line, however they're written. The first such line is named, along with the line that it repeats. The form accepts such a herd.
- A row that's pasted from a spreadsheet needs just three filled cells, and its size may be written as 1,200. In a line without tabs, a comma always ends a word.
- Once something has been typed in a dialog, Escape or a click outside asks before closing it. Cancel doesn't ask.
- An empty log can be sealed, since an observer may have seen nothing. A flight's date doesn't limit when its logs are typed.
- A log isn't sealed if it has changed, as on another device, since its observer last saw it.
- Before any seal, either observer can be replaced. After one, a save that replaces an observer who may stay is refused whole, with a message by their seat.
- An ecologist can disable any observer, even one whose seat is protected, and then replace them. The record says so.
- Nobody sees what a replaced observer had typed, and they get it back if they're put on the flight again.
- Everyone who can open a flight sees an offer of a seat, and its observer can still write and seal. It can be made or taken back before any seal, and on an archived flight. Moving to the other seat ends it.
- Everyone who can open a flight sees its record there, oldest first, if it has any entry. The download's column `changed_after_sealing` is then `yes` on each row, and otherwise `no`. A flight that an earlier release saved starts with no entries and no offers.
- An entry keeps the names that people had at the time. If someone's is different today, that's shown beside it, as in "Ann (now Eve)". An observer whose invitation was already withdrawn is recorded as "(no longer invited)".
- An archived flight is set apart in the list, and its logs can't be written or sealed until it's restored.
- The tolerance is from 0 to 300 seconds, and starts at 20. It can be changed after sealing, and the observers see the result for the one that's saved.
- The watch correction can be set at any time, even on an archived flight, and isn't recorded. Swapping the two seats also returns it to 0, and putting an observer back doesn't restore it. Its dialog keeps the names that it was opened with, so after a change of observers it has to be opened afresh.
- The pairing, the seconds apart and the timeline use corrected times. Tables and downloads show, and order by, the times as typed, and so does a dot's label. Past either midnight, the timeline's axis reads as a clock would.
- A search of "Both logs, side by side" finds a row by anything that it shows, including either observer's time as typed and either's herd size, with or without its comma.
- A flight's page shows any correction but 0 to all of its people, near the top. It also says how many sightings that moves, and how many of those are then outside the flight's times. Until both logs are sealed, only the rear observer sees those two counts.
- A flight's download ends with `watch_correction_seconds`. A survey's table of flights shows the correction too.
- The ecologist sets how few shared sightings are too few, for each flight. The fewest that will do is from 3 to 50, and starts at 7.
- There's an estimate for the flight, which pools all species, and one for each species that has enough shared herds. They needn't add up.
- The animals seen are summed over the distinct herds. Where both observers counted a herd, its size is their average, with a half rounded up.
- A flight's area is from 0.01 to 10,000 km², with at most two decimals, or blank. It's given in the flight's plan, and everyone who can open the flight sees it. It can change after sealing, which isn't recorded.
- Every ecologist can see and change every survey. A survey's name has up to 80 characters, and needn't be unique. A deleted survey's number isn't used again.
- A flight can be in several surveys. Adding one that's there already, or removing one that isn't, changes nothing, even in a full survey.
- A survey isn't deleted if its name, its fewest shared or its choice of flights has changed since the ecologist last saw it.
- A survey's fewest shared is from 3 to 50, and starts at 7. A flight's own makes no difference to it.
- Every species on a counted flight's list has a row in the survey, with the most herds first. Names that would be one species on a list are one row, spelled as on the lowest-numbered counted flight that lists it.
- A species with no estimate doesn't name its flights that have no area.
- Each account has one row among a survey's observers, under its current name, whichever seats it had. It has a detection rate once the herds that it shared reach the survey's fewest.
- A survey's download has each counted flight's own rows, in order of flight number, between the columns `flight` and `area_km2`.
