import server/scenarios { anonymous }
import ./account { joined }
import ./flights { Crew, crew }
import ./logs { seal_log }
import ./main { play }
import ./results { anns_log, finished_crew, type_in }

with scenarios

test "the sheet has each distinct herd once, in order of time" {
  play(() => {
    reply = finished_crew().eve.get("/downloads/1")
    rows = csv.rows(reply.body, ',').map(row => row.join("|"))
    expect rows.size == 16
      and rows[0].ends_with("rear_observer|rear_time|rear_size|changed_after_sealing")
    expect rows[8..12] == [
      "Naabi Plain|2027-03-01|20|Zebra|Ann|07:10:00|4|Bo|||no",
      "Naabi Plain|2027-03-01|20|Wildebeest|Ann|07:20:00|100|Bo|07:19:45|121|no",
      "Naabi Plain|2027-03-01|20|Wildebeest|Ann|07:30:00|60|Bo|||no",
      "Naabi Plain|2027-03-01|20|Wildebeest|Ann|||Bo|07:30:25|50|no",
    ]
  })
}

test "there's no sheet before the second seal, or for a stranger" {
  play(() => {
    Crew { eve, ann, bo, .. } = crew()
    type_in(ann, anns_log())
    seal_log(ann)
    for person in [eve, ann, copy bo] { expect person.get("/downloads/1").status() == 409 }
    seal_log(bo)
    expect bo.get("/downloads/1").status() == 200
    expect joined("Cy").get("/downloads/1").status() == 404
    expect anonymous().get("/downloads/1").status() == 401
  })
}
