# Notes

## Open questions
None.

## Rules that always hold
An admin is an ecologist who also gives out roles, and these bind an admin too.

Who may see and do what:
- A visitor can only join, sign in or reset a password. An observer sees only the flights that they're on, and learns nothing of surveys, not even that their flight is in one.
- Every ecologist sees every flight and survey. Only an ecologist plans, changes or archives a flight, sets how its logs are compared, or makes, changes or deletes a survey.
- Until both logs are sealed, nobody learns anything of another person's log, not even its length, except whether it's sealed and when. That goes for an ecologist, and for what any refusal, offer, record or survey tells. Nobody else ever sees a replaced observer's log.

A flight:
- Only its observer writes in a log or seals it, and it has at most 1,000 sightings. Once it's sealed, it can't be changed or reopened, its observer can't be replaced, and its flight can't be deleted.
- A flight lists just the species that an ecologist gave or picked, and each sighting is of one of those. None is ever removed, and none is added once either log is sealed.
- A flight has two different observers. Before any seal, either can be replaced. After one, the other can only be replaced if they've offered their seat, their account is disabled, or their invitation was withdrawn.
- Only an observer who hasn't sealed can offer their seat, or take that back. The offer ends when they seal, are replaced or move to the other seat.
- From the first seal on, each saved change to the strip, date, start, end or an observer adds an entry to the record, with who made it, when, and the old and new value. A replacement's entry gives the first reason that applied: "offered", "account disabled" or "invitation withdrawn". Nothing else adds an entry, and none is altered or removed.
- The watch correction is how far the rear observer's watch was ahead of the front's. It's only saved for the same two people in the same seats as when its dialog was opened, however late the save arrives, so a new crew needs the dialog opened afresh. It starts at 0, and returns to 0 when either seat changes hands.

The figures:
- A rear sighting's corrected time is its time less the correction, which neither stops nor wraps at midnight. The log keeps the time as typed.
- Each sighting pairs with at most one from the other log, and none is lost or counted twice. A pair is of one species, and its corrected times are no further apart than the tolerance.
- No other pairing is better. The most pairs win, then the least total of seconds apart, and then the least total of differences in herd size. If several are still level, any will do, but the order of typing doesn't decide it.
- The results, the chart, the list of flights, surveys and downloads all go by the same saved tolerance and correction, unless another tolerance is being tried. The species' herds add up to the whole.
- With too few shared sightings, there's no estimate and no detection rate. No estimate of herds or animals is below what was seen, and nor is the low end of a range.
- An estimate is rounded to a whole number, a rate to a whole percent, and a density to two decimals. A half rounds up.

Surveys:
- A survey has up to 200 flights, each once. Nothing that's done to it changes a flight, a log or a record.
- A flight counts once both logs are sealed, even if it's archived. Until then it adds nothing, not even its area, species or observers. Each is paired by itself, and the summed counts are estimated as a flight's are, with the survey's own fewest shared.
- A species' estimated animals are those seen, plus its whole number of missed herds times the average size of its herds that only one observer saw. Only the result is rounded.
- A species' density is its whole number of estimated animals over the area of the counted flights that list it. There's none without an estimate, or if any of those flights has no area.

## Other rules that a user would notice
Everyone:
- Anyone can join as an observer, and take any name. An ecologist can disable any observer, and admins can demote or disable each other.
- Flights and downloads show current names, even after sealing. The record keeps the names that people had then, as in "Ann (now Eve)", or "(no longer invited)" if an invitation was already withdrawn.
- Once something has been typed in a dialog, Escape or a click outside asks before closing it. Cancel doesn't ask.

Planning a flight:
- Times are clock times on the flight's day, to the second, so a flight can't cross midnight. Its date doesn't limit when its logs are typed.
- Its area is from 0.01 to 10,000 km², with at most two decimals, or blank. All of its people see it.
- In "Species to count", Enter, Tab or a comma adds just what was typed, and Enter never sends the form. A suggestion is only added by a click, or by the arrow keys and Enter.
- Names that differ only in capitals, spacing, commas, semicolons, invisible characters or which of ' ’ ‘ and ʼ they use are one species, on a list, in a paste and in a survey. Adding a listed one before any seal changes nothing.
- A save that replaces an observer who may stay is refused whole, with a message by their seat. A replaced observer gets their log back if they're put on the flight again.
- All of a flight's people see an offer of a seat, which can be made before any seal too. Its observer can still write and seal.
- An archived flight is set apart in the list until it's restored. Its seats can still be offered, and an ecologist can still change it.

Logs:
- A sighting whose typed time is outside the flight's is marked in the log, but is accepted and counted.
- Pasted lines are added all together or not at all. The first that repeats the time, species and size of a logged sighting or an earlier line is refused, and named along with any line that it repeats. The form accepts such a herd.
- A row from a spreadsheet needs just three filled cells, and its size may be written as 1,200. In a line without tabs, a comma always ends a word.
- An empty log can be sealed. A log isn't sealed if it has changed since its observer last saw it.

A flight's results:
- The tolerance is from 0 to 300 seconds, and starts at 20. The fewest shared sightings for an estimate is from 3 to 50, and starts at 7, for a survey too. A change of observers stops neither from being saved.
- The watch correction is in whole seconds from -3,600 to 3,600, and can be set at any time. The flight's page shows any but 0 to all of its people, with how many sightings it moves and how many of those are then outside the flight's times. Until both logs are sealed, only the rear observer sees those counts.
- The seconds apart and the timeline use corrected times, and past either midnight its axis reads as a clock would. Tables, downloads and a dot's label show the times as typed, and rows are in order of those.
- The flight's estimate pools all species, and each species that has enough shared herds has its own. The animals seen are summed over the distinct herds. A herd that both observers counted has the average of their sizes, with a half rounded up.
- A search of "Both logs, side by side" finds a row by anything that it shows, including a size with or without its comma.
- All of a flight's people see its record, oldest first. Each row of its download ends with `changed_after_sealing`, which is `yes` if the record has an entry and otherwise `no`, and `watch_correction_seconds`.
- A flight that an earlier release saved may list two spellings of a species, whose herds don't pair, or a species that was added after a seal. Its record may lack earlier changes, or a replacement's reason.

Surveys:
- A survey's name has up to 80 characters, and needn't be unique. It isn't deleted if it has changed since the ecologist last saw it, and a deleted survey's number isn't used again.
- A flight can be in several surveys. Adding one that's there already, or removing one that isn't, changes nothing, even in a full survey.
- Each species on a counted flight's list has a row, with the most herds first, spelled as on the lowest-numbered counted flight that lists it. If it has an estimate, any of its flights that have no area are named in place of its density.
- Each account has one row among the observers, whichever seats it had. It has a detection rate once the herds that it shared reach the survey's fewest.
- A survey's table of flights shows each one's watch correction. Its download has each counted flight's own rows, in order of flight number, between the columns `flight` and `area_km2`.
