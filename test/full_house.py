#!/usr/bin/env python3
"""Runs a very large play through the built server: all 20 sections, 100 moments and a verdict for
each pair, sent eight at a time. Then it kills the server, checks that every verdict is back, and moves
a section. A second play has 150 moments, which six watchers mark in each of 30 rehearsals. In a
third, two phones mark the rest of 2,000 moments clear at once. A fourth has 3,000, and is removed."""
import hashlib, json, tempfile, time
from concurrent.futures import ThreadPoolExecutor
from built_server import ADMIN, call, set_up, while_serving

VERDICTS = ["clear", "blocked", "too_dim", "turned_away"]


def rehearse(cookie):
    """Returns the play's id, and the verdict that was given for each moment and section."""
    play, sections, moments = set_up(cookie, 100)
    given = {(moment, section): VERDICTS[(i + j * j) % 4]
             for i, moment in enumerate(moments) for j, section in enumerate(sections)}

    def mark(pair):
        at = {"play_id": play, "moment_id": pair[0], "section_id": pair[1], "placing": 1, "rehearsal": 1}
        call(cookie, "reports/mark", at=at, staging=1, verdict=given[pair])

    with ThreadPoolExecutor(8) as pool:
        list(pool.map(mark, given))
    return play, given


def check(cookie, play, given):
    began = time.monotonic()
    board = call(cookie, "plays/one", id=play)
    print(f"read {len(given)} verdicts in {time.monotonic() - began:.3f} s")
    tallies = {moment["id"]: moment["tallies"] for moment in board["moments"]}
    for (moment, section), verdict in given.items():
        counts = {name: count for name, count in tallies[moment][section].items() if count}
        assert counts == {verdict: 1}, (counts, verdict)


def move(cookie, play, given):
    """Widens the first section over its neighbor's place, which has to clear only those two."""
    first, second = call(cookie, "plays/one", id=play)["sections"][:2]
    removal = {"id": second["id"], "details": second["details"], "report_count": 100}
    call(cookie, "sections/remove", play_id=play, seen=removal)
    change = {"was": first["details"], "now": first["details"] | {"to": "left"}}
    began = time.monotonic()
    call(cookie, "sections/update", play_id=play, id=first["id"], warned=100, change=change)
    print(f"moved a section in {time.monotonic() - began:.3f} s")
    moments = call(cookie, "plays/one", id=play)["moments"]
    assert not any(count for moment in moments for count in moment["tallies"][first["id"]].values())
    check(cookie, play, {pair: verdict for pair, verdict in given.items()
                         if pair[1] not in (first["id"], second["id"])})


def timed(cookie, name, **arguments):
    began = time.monotonic()
    result = call(cookie, name, **arguments)
    print(f"{name} took {time.monotonic() - began:.3f} s")
    return result


def rehearse_for_weeks(watchers):
    """Each watcher has a section to themselves, and gives one verdict all through a rehearsal."""
    play, sections, moments = set_up(watchers[0], 150)

    def watch(seat, rehearsal):
        for moment in moments:
            at = {"play_id": play, "moment_id": moment, "section_id": sections[seat], "placing": 1,
                  "rehearsal": rehearsal}
            call(watchers[seat], "reports/mark", at=at, staging=1, verdict=VERDICTS[rehearsal % 4])

    for rehearsal in range(1, 31):
        if rehearsal > 1:
            call(watchers[0], "rehearsals/start", play_id=play, seen=rehearsal - 1, label="l" * 60)
        with ThreadPoolExecutor(6) as pool:
            list(pool.map(watch, range(6), [rehearsal] * 6))
    return play


def check_sheets(cookie, play):
    for rehearsal in range(1, 31):
        ask, verdict = timed if rehearsal == 30 else call, VERDICTS[rehearsal % 4]
        sheet = ask(cookie, "rehearsals/sheet", play_id=play, number=rehearsal)
        tallies = [seen["tally"] for moment in sheet["moments"] for seen in moment["sightings"]]
        assert (len(tallies), len(sheet["moments"]) * len(sheet["sections"])) == (900, 3000)
        assert all(tally[verdict] == sum(tally.values()) == 1 for tally in tallies)
        signed = ask(cookie, "reports/on_sheet", play_id=play, rehearsal=rehearsal)
        assert len(signed) == (0 if verdict == "clear" else 900)


def restage_and_remove(cookie, play):
    """Turns all 27,000 reports into history, which has to leave the sheets' counts as they were."""
    check_sheets(cookie, play)
    for moment in timed(cookie, "plays/one", id=play)["moments"]:
        call(cookie, "restaging/restage", play_id=play, id=moment["id"], seen=1, spot="left", change="")
    check_sheets(cookie, play)
    board = timed(cookie, "plays/one", id=play)
    assert not any(sum(tally.values()) for it in board["moments"] for tally in it["tallies"].values())

    first = board["sections"][0]
    removal = {"id": first["id"], "details": first["details"], "report_count": 4500}
    timed(cookie, "sections/remove", play_id=play, seen=removal)
    remove(cookie, board | {"sections": board["sections"][1:]}, report_count=150)


def remove(cookie, board, report_count):
    """Each of the play's moments has to have that many reports."""
    moments = [{"id": it["id"], "details": it["details"], "staging": it["staging"]["number"],
                "report_count": report_count} for it in board["moments"]]
    setup = {"details": board["details"], "rehearsal": board["rehearsal"]["number"],
             "sections": board["sections"], "moments": moments}
    digest = hashlib.sha256(json.dumps(setup, separators=(",", ":")).encode()).hexdigest()
    timed(cookie, "plays/remove", seen={"id": board["id"], "digest": digest})
    assert board["id"] not in [it["id"] for it in call(cookie, "plays/list")]


def remove_a_large_play(cookie):
    play, _, _ = set_up(cookie, 3000)
    timed(cookie, "rehearsals/sheet", play_id=play, number=1)
    remove(cookie, timed(cookie, "plays/one", id=play), report_count=0)


def mark_the_rest(cookie):
    """Returns the play's id, and the verdict that each moment should have from its first section."""
    play, sections, moments = set_up(cookie, 2000)
    sitting = {"play_id": play, "section_id": sections[0], "placing": 1, "rehearsal": 1}
    blocked = moments[::100]
    for moment in blocked:
        call(cookie, "reports/mark", at=sitting | {"moment_id": moment}, staging=1, verdict="blocked")

    def confirm(_):
        return timed(cookie, "reports/mark_rest_clear", sitting=sitting, watched=dict.fromkeys(moments, 1))

    with ThreadPoolExecutor(2) as pool:
        assert sorted(pool.map(confirm, range(2))) == [0, 1980]
    return play, {(moment, sections[0]): "blocked" if moment in blocked else "clear" for moment in moments}


def main(folder):
    play, given = while_serving(folder, rehearse)
    while_serving(folder, lambda cookie: check(cookie, play, given))
    while_serving(folder, lambda cookie: move(cookie, play, given))

    # This server has no mail, but a start with a new address adds an account.
    watchers = [while_serving(folder, lambda cookie: cookie, ADMIN | {"email": f"{name}@example.com"})
                for name in ["ann", "bo", "cy", "di", "ed", "flo"]]
    play = while_serving(folder, lambda _: rehearse_for_weeks(watchers))
    while_serving(folder, lambda cookie: restage_and_remove(cookie, play))

    play, given = while_serving(folder, mark_the_rest)
    while_serving(folder, lambda cookie: check(cookie, play, given))
    while_serving(folder, remove_a_large_play)


with tempfile.TemporaryDirectory() as data:
    main(data)
