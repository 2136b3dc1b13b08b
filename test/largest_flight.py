#!/usr/bin/env python3
# Runs two full logs and a full survey through the built server, and checks its figures against a
# plain calculation.
import collections
import csv
import json
import os
import random
import re
import subprocess
import time
import urllib.error
import urllib.request
import uuid

URL = os.environ["URL"]
PASSWORD = "a-long-password"
SPECIES = ["Zebra", "Wildebeest"]


class Person:
    def __init__(self, email):
        self.opener = urllib.request.build_opener(
            urllib.request.ProxyHandler({}), urllib.request.HTTPCookieProcessor()
        )
        self.email = email

    def call(self, export, **arguments):
        headers = {"content-type": "application/json", "idempotency-key": str(uuid.uuid4())}
        request = urllib.request.Request(
            f"{URL}/_calls/{export}", json.dumps(arguments).encode(), headers
        )
        return json.load(self.opener.open(request, timeout=30))

    def sign_in(self):
        self.call("account/sign_in", email=self.email, password=PASSWORD)
        return True


def wait_for(attempt):
    for _ in range(300):
        try:
            if found := attempt():
                return found
        except OSError:
            pass
        time.sleep(0.1)
    raise TimeoutError("the server didn't get there in 30 seconds")


# A sighting is its species, its second of the day and its size.
def random_log():
    return [(random.choice(SPECIES), random.randrange(6 * 3600, 12 * 3600), 9) for _ in range(1000)]


def ten_a_second(start, sizes):
    return [("Zebra", start + i // 10, size) for i, size in enumerate(sizes)]


def clock(second):
    return time.strftime("%H:%M:%S", time.gmtime(second))


# A paste can't repeat a line, so a second herd just like another goes in by the form.
def enter(person, flight_id, log):
    copies = collections.Counter(log)
    lines = "\n".join(f"{clock(at)} {name} {size}" for name, at, size in copies)
    assert person.call("logs/paste", flight_id=flight_id, lines=lines) == len(copies)
    for (name, at, size), count in copies.items():
        for _ in range(count - 1):
            sighting = {"time": clock(at), "species": name, "size": size}
            person.call("logs/add", flight_id=flight_id, sighting=sighting)


# Pairing the earliest two that fit always gives the most pairs, though not the closest ones.
def count_pairs(front, rear, tolerance):
    front, rear, pairs = sorted(front), sorted(rear), 0
    while front and rear:
        if front[0][0] == rear[0][0] and abs(front[0][1] - rear[0][1]) <= tolerance:
            front, rear, pairs = front[1:], rear[1:], pairs + 1
        elif front[0] < rear[0]:
            front = front[1:]
        else:
            rear = rear[1:]
    return pairs


def invite_observer(admin):
    observer = Person("bo@example.com")
    admin.call("people/invite", name="Bo", email=observer.email, role="observer")
    code = wait_for(lambda: re.search(r"/reset#([\w.-]+)", open("server.log").read()))[1]
    observer.call("reset/set_password", code=code, password=PASSWORD)
    observer.sign_in()
    return observer


def fly(admin, observer, logs, area=None):
    front_id, rear_id = (person["id"] for person in admin.call("people/list"))
    plan = {"strip": "Naabi", "date": "2027-03-01", "starts": "06:00", "ends": "12:00"}
    plan |= {"front_id": front_id, "rear_id": rear_id, "area": area}
    flight_id = admin.call("planning/add", plan=plan, species=SPECIES)
    for person, log in zip([admin, observer], logs):
        enter(person, flight_id, log)
        person.call("logs/seal", flight_id=flight_id, revision=len(log))
    return flight_id


def download(person, path):
    sheet = person.opener.open(f"{URL}/downloads/{path}", timeout=30).read().decode()
    return csv.DictReader(sheet.splitlines())


def check_spread_out_flight(admin, observer):
    logs = [random_log(), random_log()]
    flight_id = fly(admin, observer, logs)

    trials = admin.call("results/trials", id=flight_id)
    assert len(trials) == 12
    for trial in trials:
        shared = count_pairs(*logs, trial["tolerance"])
        assert trial["outcome"]["tally"]["shared"] == shared, trial
        if shared >= 7:
            chapman = 1001 * 1001 / (shared + 1) - 1
            assert abs(trial["outcome"]["estimate"]["herds"] - chapman) <= 0.5, trial

    herds = observer.call("results/of_flight", id=flight_id, trying=None)["herds"]
    assert len(herds) == 2000 - count_pairs(*logs, 20)


# Any sighting here can pair with any other, and the times are level whichever way they do.
def check_crowded_flight(admin, observer):
    front = ten_a_second(7 * 3600, range(1, 1001))
    rear = ten_a_second(7 * 3600 + 120, range(1000, 0, -1))
    flight_id = fly(admin, observer, [front, rear])
    change = {"was": {"tolerance": 20, "min_shared": 7}, "now": {"tolerance": 300, "min_shared": 7}}
    admin.call("results/set_method", id=flight_id, change=change)

    started = time.monotonic()
    found = observer.call("results/of_flight", id=flight_id, trying=None)
    observer.call("results/trials", id=flight_id)
    assert time.monotonic() - started < 10

    sizes = [[seen["size"] for seen in herd["both"]] for herd in found["herds"]]
    assert sorted(sizes) == [[size, size] for size in range(1, 1001)], sizes[:5]
    assert [species["animals"] for species in found["by_species"]] == [500_500]

    listed = {it["flight"]["id"]: it["outcome"] for it in observer.call("flights/list")}
    assert listed[flight_id] == found["outcome"]

    rows = download(observer, flight_id)
    assert [[int(row["front_size"]), int(row["rear_size"])] for row in rows] == sorted(sizes)


# The record has no limit, so this is only far longer than a real one.
def check_long_record(admin, observer):
    flight_id = fly(admin, observer, [random_log(), random_log()])
    plan = admin.call("flights/one", id=flight_id)["plan"]
    strips = [plan["strip"]] + [f"{number:080}" for number in range(500)]
    for was, now in zip(strips, strips[1:]):
        change = {"was": plan | {"strip": was}, "now": plan | {"strip": now}}
        admin.call("planning/change", id=flight_id, change=change)

    record = observer.call("amendments/of_flight", id=flight_id)
    assert [(it["was"], it["became"]) for it in record] == list(zip(strips, strips[1:]))
    assert {row["changed_after_sealing"] for row in download(observer, flight_id)} == {"yes"}


def is_invalid(attempt):
    try:
        attempt()
    except urllib.error.HTTPError as error:
        return error.code == 400
    return False


def correct_watch(admin, flight_id, seconds):
    flight = admin.call("flights/one", id=flight_id)
    typed_for = {seat: flight["plan"][seat] for seat in ["front_id", "rear_id"]}
    change = {"was": flight["method"]["watch_correction"], "now": seconds}
    admin.call("watches/set_correction", id=flight_id, typed_for=typed_for, change=change)


def check_corrected_flight(admin, observer):
    front, rear = random_log(), random_log()
    flight_id = fly(admin, observer, [front, rear])
    at_first = observer.call("results/of_flight", id=flight_id, trying=None)
    for seconds in [3600, -3600, 40]:
        correct_watch(admin, flight_id, seconds)
        corrected = [(name, at - seconds, size) for name, at, size in rear]
        for trial in admin.call("results/trials", id=flight_id):
            shared = count_pairs(front, corrected, trial["tolerance"])
            assert trial["outcome"]["tally"]["shared"] == shared, trial

        outside = sum(not 6 * 3600 <= at <= 12 * 3600 for _, at, _ in corrected)
        moved = observer.call("watches/moved", id=flight_id)
        assert moved == {"sightings": 1000, "outside": outside}, moved

        rows = list(download(observer, flight_id))
        assert len(rows) == 2000 - count_pairs(front, corrected, 20)
        assert {row["watch_correction_seconds"] for row in rows} == {str(seconds)}
        typed = sorted(row["rear_time"] for row in rows if row["rear_time"])
        assert typed == sorted(clock(at) for _, at, _ in rear)

    # The page refuses these too, but a caller needn't use the page.
    for seconds in [3601, -3601, 1.5]:
        assert is_invalid(lambda: correct_watch(admin, flight_id, seconds)), seconds

    correct_watch(admin, flight_id, 0)
    assert observer.call("results/of_flight", id=flight_id, trying=None) == at_first


def survey_of_200(admin, observer, logs, area):
    survey_id = admin.call("surveys/add", name="Dry season")
    for _ in range(200):
        admin.call("surveys/add_flight", id=survey_id, flight_id=fly(admin, observer, logs, area))
    return survey_id


def each_minute(first, count, size):
    return [("Zebra", 7 * 3600 + 60 * (first + i), size) for i in range(count)]


def check_full_survey(admin, observer):
    shared = each_minute(0, 80, 10)
    logs = [shared + each_minute(80, 20, 4), shared + each_minute(100, 20, 2)]
    survey_id = survey_of_200(admin, observer, logs, 10)

    started = time.monotonic()
    zebra = admin.call("survey_results/of_survey", id=survey_id)["pooled"]["by_species"][0]
    assert time.monotonic() - started < 2

    estimate = zebra["outcome"]["estimate"]
    assert (estimate["herds"], estimate["range"]) == (25_000, {"low": 24_925, "high": 25_081})
    assert (zebra["estimated_animals"], zebra["density"]) == (187_000, {"known": 93.5}), zebra
    assert len(list(download(admin, f"surveys/{survey_id}"))) == 24_000

    extra = fly(admin, observer, logs)
    assert is_invalid(lambda: admin.call("surveys/add_flight", id=survey_id, flight_id=extra))


# The page refuses these too, but a caller needn't use the page.
def check_bad_areas(admin, observer):
    for area in [0, 1.234, 10_000.01]:
        assert is_invalid(lambda: fly(admin, observer, [], area)), area


def check():
    admin = Person("admin@example.com")
    wait_for(admin.sign_in)
    observer = invite_observer(admin)
    check_spread_out_flight(admin, observer)
    check_crowded_flight(admin, observer)
    check_long_record(admin, observer)
    check_corrected_flight(admin, observer)
    check_full_survey(admin, observer)
    check_bad_areas(admin, observer)


random.seed(1)
settings = {"ADMIN_EMAIL": "admin@example.com", "ADMIN_PASSWORD": PASSWORD, "SMTP": "log"}
with open("server.log", "w") as output:
    server = subprocess.Popen(
        [os.environ["PROGRAM"]], env=os.environ | settings, stdout=output, stderr=output
    )
    try:
        check()
    finally:
        server.terminate()
        server.wait()
