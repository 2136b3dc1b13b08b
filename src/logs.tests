import server/scenarios { TestClient, kill, start }
import ../share/sighting { seen }
import ./account { joined }
import ./flights { Crew, crew }
import ./main { play }

with scenarios

pub fn log_of(observer: TestClient) -> OwnLog { observer.send(Server.logs.mine(1)) }

pub fn sightings_of(observer: TestClient) -> List<Sighting> {
  log_of(observer).entries.map(entry => entry.sighting)
}

test "each observer adds to, corrects and removes from a log of their own" {
  play(() => {
    Crew { ann, bo, .. } = crew()
    (zebra, eland, fixed) = (seen("07:20", "Zebra"), seen("07:10", "Eland"), seen("07:30", "Eland"))
    for sighting in [zebra, eland] { ann.send(Server.logs.add(1, sighting)) }
    bo.send(Server.logs.add(1, zebra))
    expect sightings_of(ann) == [eland, zebra]

    _ = ann.send(Server.logs.correct(1, log_of(ann).entries[0].id, Edit.of(eland, fixed)))
    expect sightings_of(ann) == [zebra, fixed]
    ann.send(Server.logs.remove(1, Seen.of(log_of(ann).entries[0])))
    expect sightings_of(ann) == [fixed] and sightings_of(bo) == [zebra]
  })
}

test "only the flight's observers have a log on it" {
  play(() => {
    (Crew { eve, .. }, cy) = (crew(), joined("Cy"))
    adding = Server.logs.add(1, seen("07:20", "Zebra"))
    expect eve.send(adding) fails e and e.message == "You aren't an observer on this flight."
    expect cy.send(adding) fails e and e.kind is :not_found
    expect cy.send(Server.logs.mine(1)) fails e and e.kind is :not_found
  })
}

test "a sighting has to be of a listed species" {
  play(() => {
    ann = crew().ann
    (zebra, typo) = (seen("07:20", "Zebra"), seen("07:20", "Zebar"))
    expect ann.send(Server.logs.add(1, typo)) fails e and e.field == "species"
    ann.send(Server.logs.add(1, zebra))
    expect ann.send(Server.logs.correct(1, 1, Edit.of(zebra, typo))) fails e
      and e.message == "Zebar isn't on this flight's list."
  })
}

test "a screen that's out of date can't overwrite or remove a correction" {
  play(() => {
    ann = crew().ann
    (zebra, eland) = (seen("07:20", "Zebra"), seen("07:20", "Eland"))
    ann.send(Server.logs.add(1, zebra))
    stale = log_of(ann).entries[0]
    _ = ann.send(Server.logs.correct(1, stale.id, Edit.of(zebra, eland)))

    expect ann.send(
      Server.logs.correct(1, stale.id, Edit.of(zebra, seen("07:21", "Zebra")))
    ) fails e and e.code == "changed_elsewhere"
    expect ann.send(Server.logs.remove(1, Seen.of(stale))) fails e and e.code == "changed_elsewhere"
    expect sightings_of(ann) == [eland]
  })
}

test "a sighting is saved once, even if the server crashes or its disk fails" {
  play(() => {
    ann = crew().ann
    (same_call, zebra) = (ann.with_header("idempotency-key", "k1"), seen("07:20", "Zebra"))
    _ = simulate(() => same_call.post_call(Server.logs.add(1, zebra)))
    same_call.send(Server.logs.add(1, zebra))
    kill()
    start([])
    expect sightings_of(ann) == [zebra]
  })
}
