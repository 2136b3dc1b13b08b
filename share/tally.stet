// How many distinct herds were seen by both observers, and by each alone.
import ./plan { Seat }
import ./sighting { Herd }

pub data Tally { shared: Size = 0, front_only: Size = 0, rear_only: Size = 0 }

pub fn Tally.of(herds: [Herd]) -> Tally {
  claim result.shared == herds.count(herd => herd is :both(_, _))
  claim result.front_only == herds.count(herd => herd is :front_only(_))
  claim result.rear_only == herds.count(herd => herd is :rear_only(_))
  claim result.distinct() == herds.size
  claim result.seen_from(:front) == herds.filter_map(herd => herd.seen_from(:front)).size
  claim result.seen_from(:rear) == herds.filter_map(herd => herd.seen_from(:rear)).size

  var tally = Tally {}
  for herd in herds {
    match herd {
      :both(_, _) => tally.shared += 1
      :front_only(_) => tally.front_only += 1
      :rear_only(_) => tally.rear_only += 1
    }
  }

  tally
}

pub fn Tally.distinct(self) -> Int { @shared + @front_only + @rear_only }

pub fn Tally.seen_from(self, seat: Seat) -> Int {
  match seat {
    :front => @shared + @front_only
    :rear => @shared + @rear_only
  }
}
