import ../share/method { Tolerance, WatchCorrection }
import ../share/sighting { seen }
import ./samples { zebra_log }

// The sizes that each herd was given from the front and the rear, and then the animals seen.
fn summary(
  front: [Sighting],
  rear: [Sighting],
  tolerance: Tolerance = 20,
  watch_correction: WatchCorrection = 0,
) -> Text {
  found = compare(Logs { front, rear }, Method { tolerance, watch_correction })
  herds = found.herds.map(herd => match herd {
    :both(ahead, behind) => "{ahead.size} with {behind.size}"
    :front_only(alone) => "{alone.size} alone in front"
    :rear_only(alone) => "{alone.size} alone in the rear"
  })

  "{herds.sorted().join(", ")}: {found.by_species.sum(it => it.animals)} animals"
}

test "where the times are level, the closest sizes pair" {
  expect summary(zebra_log([(100, 0), (5, 2)]), zebra_log([(5, 5), (100, 5)]))
    == "100 with 100, 5 with 5: 105 animals"
}

test "pairs cross if the seconds apart add up to the same" {
  (anns, bos) = (zebra_log([(100, 0), (5, 2)]), zebra_log([(5, 5), (100, 7)]))
  expect summary(anns, bos) == "100 with 100, 5 with 5: 105 animals"
  expect summary(bos, anns) == "100 with 100, 5 with 5: 105 animals"
}

test "the sizes decide which sighting is left without a partner" {
  expect summary(zebra_log([(100, 0), (5, 2)]), zebra_log([(5, 5), (100, 7), (4, 7)]))
    == "100 with 100, 4 alone in the rear, 5 with 5: 109 animals"
}

test "three herds change partners at once" {
  expect summary(zebra_log([(40, 0), (6, 1), (200, 2)]), zebra_log([(190, 4), (42, 5), (6, 6)]))
    == "200 with 190, 40 with 42, 6 with 6: 242 animals"
}

test "equal sizes don't stretch the tolerance" {
  expect summary(zebra_log([(100, 0), (5, 2)]), zebra_log([(5, 5), (100, 7)]), tolerance: 6)
    == "100 with 5, 5 with 100: 106 animals"
}

test "times come before sizes" {
  expect summary(zebra_log([(100, 0), (5, 10)]), zebra_log([(5, 1), (100, 11)]))
    == "100 with 5, 5 with 100: 106 animals"
}

test "the closest times are the corrected ones" {
  (anns, bos) = (
    [seen("07:10:00", "Zebra", 100), seen("07:10:10", "Zebra", 5)],
    [seen("07:10:10", "Zebra", 100)],
  )
  expect summary(anns, bos) == "100 alone in front, 5 with 100: 153 animals"
  expect summary(anns, bos, watch_correction: 10) == "100 with 100, 5 alone in front: 105 animals"
}

test "a corrected time neither stops nor wraps at either midnight" {
  (first, last) = (seen("00:00:00", "Zebra", 1), seen("23:59:59", "Zebra", 2))
  (anns, early, late) = (
    [first, seen("23:59:40", "Zebra", 2)],
    [seen("00:00:10", "Zebra", 3)],
    [seen("23:59:49", "Zebra", 3)],
  )
  unpaired = "1 alone in front, 2 alone in front, 3 alone in the rear: 6 animals"
  expect summary(anns, early, watch_correction: 30) == "1 with 3, 2 alone in front: 4 animals"
  expect summary(anns, early, watch_correction: 31) == unpaired
  expect summary([first, last], late, watch_correction: -30)
    == "1 alone in front, 2 with 3: 4 animals"
  expect summary([first, last], late, watch_correction: -31) == unpaired
}

test "species are listed with the most herds first, and then by name" {
  front = [seen("07:00", "Zebra"), seen("07:10", "Eland"), seen("07:20", "Oryx")]
  rear = [seen("07:00", "Zebra"), seen("07:30", "Oryx")]
  expect compare(Logs { front, rear }, Method {}).by_species.map(it => it.species)
    == ["Oryx", "Eland", "Zebra"]
}
