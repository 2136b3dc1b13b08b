# Reviews

## 2027-01-09, at 8cbde42
Three bugs, all seen in Chromium against the built server. I found no wrong figure for what was saved, no way into a hidden log, no lost sighting and no panic.

I tried:
- 200 random flights against a search of every pairing, with ties, both midnights and corrections up to ±3,600, and their survey's animals and densities against a plain calculation.
- A visitor, a stranger, repeated calls, sightings racing with seals, a restart, and data that the build before the watch correction had saved.
- Odd pastes, names, dates and numbers, a German browser, a phone's width, a slow or lost network, and dialogs left open while the flight changed.
- Full logs, surveys of 200 flights, and the gaps under "For the owner to decide".

In what follows, Eve is an ecologist, Ann is in front and Bo is at the rear.

### Bugs
1. **Typing one species in a plan lists another.**
   - Input: one flight lists "Zebra" and another "Grevy's zebra". In "Plan a flight", Eve types `Zebra` under "Species to count", presses Enter as the hint says, and plans the flight.
   - Right: it lists Zebra, which she typed in full and which is a known species.
   - Seen: it lists only Grevy's zebra. Likewise `Hartebeest` gives "Red hartebeest" if only that is known. The wrong name shows in the form before she saves. If she misses it, it can never be taken off the flight, and by NOTES.md that flight's area then counts in the wrong species' density.
2. **A watch correction that was typed for one crew is saved for another.**
   - Input: the correction is 0. Ann and Bo have the logs of the ticket's case 1, unsealed. Eve types 40 under "Seconds that Bo's watch was ahead of Ann's", and presses Save while her connection is down. An admin swaps the two seats. Her connection returns a few seconds later, and both then seal.
   - Right: her save is refused or queried, and the correction stays 0. It returns to 0 when an observer is replaced or the seats are swapped, and she never said that Ann's watch was ahead.
   - Seen: it's saved with no warning. The page says "Ann's watch was 40 s ahead of Bo's", the opposite of what she entered, and there are 0 pairs and no estimate, where her figure means 8 pairs and 12 herds. If Bo is replaced by Cy instead, Cy gets Bo's 40.
   - It also happens on a good connection, if the seats change while her dialog is open. Only the names in the label change then. If the correction had been 30 and not 0, the same save is stopped and she's asked.
3. **A plan cuts a species' name at its comma.**
   - Input: under "Species to count", Eve types `Gazelle, Grant's` and `Gazelle, Thomson's`, with Enter after each, and plans the flight.
   - Right: those two species. A name may have a comma, and "Add species" on the flight's page keeps this one whole.
   - Seen: three species, "Gazelle", "Grant's" and "Thomson's", which show in the form and can't be taken off once it's saved. A pasted row with `Gazelle, Grant's` is then refused.

### For the owner to decide
Each of these follows NOTES.md or README.md, but could hurt someone.
- **Should a straight and a curly apostrophe be one species?** Phones often type the curly one. Two flights with five shared herds each, of "Grant's gazelle" and of "Grant’s gazelle", give a survey two rows that look alike, both "Too few shared". One flight can list both, too.
- **Should a species that's added after a seal be refused, or recorded?** Ann seals ten Zebra, Eve adds Eland, and Bo logs the same Zebra and ten Eland. Ann's detection rate is 50%, though she couldn't have logged an Eland, and nothing on the flight says why.
- **Should an ecologist be able to take the seat of someone whom she has disabled?** After Ann's seal, Eve disabled Bo, took his seat, enabled him again and sealed an empty log. She could then read Ann's, and the count was spoiled for good. The record does show it.
- **Should a sealed log keep the name that its observer had?** Bo renamed himself "Ann" afterward. The download then names Ann in both seats, and the change isn't recorded.
- **Should the rear observer's own log go by the correction?** At -40, with a sighting at 06:59:30, Bo's page says "Outside the flight's times: 0", but marks that sighting "Outside flight", and warns of it as he seals. He might then correct by hand a time that's already corrected.
- **Is a crowded survey quick enough?** It fails sooner than README.md's extreme suggests. With 200 flights that each have 1,000 Zebra a log within one hour, it opens in 1.6 s at a tolerance of 20, 8 s at 60 and 22 s at 120, and times out at 300. With 300 a log it takes 1 s even at 300, and other people's saves weren't held up. The oversized download is refused as README.md says, and the server carries on.
- **The open question in NOTES.md still stands.** Until both seals, only the rear observer is told how many sightings a correction moves. That departs from the ticket, but keeps the length of his log secret.

## 2027-01-09, a second review, at 5e1e45b
Three more bugs, all seen in Chromium. The code is as it was for the review above, so its three are still open. I found no wrong figure for what was saved, no way into a hidden log, no lost saved sighting and no panic.

I tried:
- README.md's steps for starting, invitations, resets and roles, and an ecologist acting on those above her.
- Two observers sharing one browser, a session that ends in the middle of a paste, and a demotion or replacement with the page open. An open page was sent nothing while someone else added sightings.
- Typing ahead of a slow network, double clicks, Undo while sealing, and Back with a dialog open.
- Sorting, searching and filtering the tables, odd species in the form, eight more browser languages, far time zones, and a formula in a download.
- The 95% range of 150 random flights against a separate calculation.
- Eight kills during writes, which lost none of 2,715 confirmed sightings. A cut or damaged journal stops the start, and a second server waits for the data.
- 3,000 flights and 1,200 people with five pages open, which stayed quick.

### Bugs
1. **Enter after a pasted list of species adds one that wasn't in it.** This is close to bug 1 above, but needs no likeness between the names.
   - Input: flight 1 lists only Eland, covers 10 km² and has ten shared herds of 10. In "Plan a flight", Eve gives 10 km² and pastes `Lion`, `Hyena` and `Cheetah`, as three lines, under "Species to count". She presses Enter as the hint says, and plans the flight. Both flights are sealed and put in a survey.
   - Right: it lists the three species that she gave, and the survey has 10.00 Eland per km², since nobody counted Eland on the second flight.
   - Seen: it lists Eland too, and the survey has 5.00 per km². Eland shows in the form before she saves, but can never be taken off afterward. Typing `Lion,` and Enter adds it too.
2. **Started as README.md says, the app mails a link that opens a blank page.**
   - Input: in a fresh checkout, run the command under "Starting it", and sign in at port 8081. Invite Bo under People, and open the link that's printed in the terminal.
   - Right: "Choose a password". README.md gives this as the way to bring in the others.
   - Seen: the link is `http://127.0.0.1:8080/reset#…`, and the page stays blank, with no message. The same link works if 8080 is changed to 8081 by hand. The built server's links work, with or without SITE_URL.
3. **Searching "Both logs, side by side" misses sightings that it shows.**
   - Input: Ann seals `07:04:00 Zebra 135`, and Bo `07:04:05 Zebra 140`. Eve searches that table for `07:04:05`.
   - Right: their one row, which reads "135 at 07:04:00" and "140 at 07:04:05". A search for `07:04:00` does find it.
   - Seen: "No results", as if Bo's sighting weren't there. `135` and `140` find nothing either.

### For the owner to decide
- **Should a species that was listed by mistake be removable?** NOTES.md says that it isn't, so one slip in a plan, like bug 1, changes a density for good. Once that flight is sealed, the only cure is to leave all of it out of the survey.
- **Should the estimate for all species be allowed below one species' own?** With 100 Zebra herds that both saw, and 37 Eland each of which 7 are shared, a flight says 175 herds (170 to 187), and 180 for Eland alone. The page says only that they "needn't add up".
- **Are two decimals enough for a rare species?** Ten rhinos in 2,500 km² are shown as 0.00 per km².
- **Should Back or a reload ask before it discards what's typed in "Paste sightings"?** Escape and a click outside do. Back and a reload lose all the lines without a word.
- **Should an observer be able to type ahead of a slow connection?** If a save takes 1.1 s, and they go straight on at about seven keys a second, the next sighting's time is dropped and its species lands under Time. The page quotes what it dropped, and I never got it to save a wrong sighting, but that one has to be typed again.
