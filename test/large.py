#!/usr/bin/env python3
# Plans four year-long seasons on a long river with the built program, one of them half over and one
# with announced days. For each, it reads the calendar that's printed, follows the fish itself from the
# season file, and checks the rules of NOTES.md and the figures in each table.
import copy
import datetime
import functools
import json
import math
import multiprocessing
import os
import random
import re
import subprocess

DAYS, RUNS, REACHES, GEARS, PRIORITIES = 365, 12, 20, 4, 40
MILLION = 1_000_000
FORECASTS = ["cautious", "expected"]
SHORTFALLS = [0.05, 0.1, 0.2, 0.3, 0.5]
rng = random.Random(1)


def make_run(index):
    is_weak = index == 0
    height = 6 if is_weak else rng.randint(200, 3000)
    peak = rng.randint(100, 260)
    expected = [round(height * math.exp(-(((day - peak) / 80) ** 2))) for day in range(DAYS)]
    cautious = [fish * 4 // 5 for fish in expected]
    goal = int(sum(cautious) * (0.65 if is_weak else 0.4))
    return {"name": f"run{index}", "goal": goal, "first_day": "2027-01-01",
            "expected": expected, "cautious": cautious}


def make_priority(index, runs):
    run = rng.choice(runs[1:])
    return {"name": f"priority{index}", "reach": f"reach{rng.randrange(REACHES)}",
            "gear": f"gear{rng.randrange(GEARS)}", "run": run["name"],
            "wanted": sum(run["cautious"]) // 50, "from": "2027-01-01", "to": "2028-12-31"}


def ordinary_season():
    runs = [make_run(index) for index in range(RUNS)]
    return {
        "reaches": [{"name": f"reach{i}", "travel_days": 2, "loss": 0.01} for i in range(REACHES)],
        "runs": runs,
        "gear": [{"name": f"gear{i}",
                  "catch_rates": {run["name"]: rng.randint(1, 30) / 100 for run in runs}}
                 for i in range(GEARS)],
        "priorities": [make_priority(index, runs) for index in range(PRIORITIES)],
    }


# Priorities want more in less time, and the weak run misses its goal and turns off halfway up.
def hard_season():
    season = ordinary_season()
    for reach in season["reaches"]:
        reach.update(travel_days=rng.randrange(4), loss=rng.randrange(20_000) / MILLION)
    for run in season["runs"]:
        run.update(first_day=str(date_of("2027-01-01", rng.randrange(20))),
                   final_loss=rng.randrange(50_000) / MILLION)
    weak = season["runs"][0]
    weak.update(goal=sum(weak["cautious"]), last_reach=f"reach{REACHES // 2}")
    for index, priority in enumerate(season["priorities"]):
        start = date_of("2027-01-01", rng.randrange(60, 260))
        priority.update({"wanted": None if index % 10 == 9 else priority["wanted"] * 2,
                         "from": str(start), "to": str(date_of(str(start), rng.randrange(10, 90)))})
    return season


# The counts stop a few days short of today, and the days fished take no notice of any plan.
def season_under_way():
    season = {**ordinary_season(), "today": "2027-07-01", "fished": []}
    for run in season["runs"]:
        run["counted"] = [fish * rng.randint(70, 130) // 100 for fish in run["cautious"][:178]]

    # The weak run is ahead of its forecast, and needs some of its last fish to meet its goal.
    weak = season["runs"][0]
    weak["cautious"][:178] = [fish * 9 // 10 for fish in weak["counted"]]
    for priority in season["priorities"]:
        for day in rng.sample(range(181), rng.randrange(12)):
            season["fished"].append(
                {"priority": priority["name"], "date": str(date_of("2027-01-01", day))})

    # Each report is below the gear's rate, so it leaves enough for those further up.
    river = River(season)
    for opening, entry in zip(river.fished, season["fished"]):
        entry["caught"] = {}
        for run in rng.sample(season["runs"], rng.randrange(RUNS)):
            at_rate = river.school(run, "cautious", river.arrival(opening), set())[1][opening[0]]
            entry["caught"][run["name"]] = rng.randint(0, at_rate // MILLION)
    return season


def announcing(season, openings):
    season = copy.deepcopy(season)
    for rank, priority in enumerate(season["priorities"]):
        priority["announced"] = [str(datetime.date.fromordinal(day))
                                 for owner, day in reversed(openings) if owner == rank]
    return season


# Staff announced the first 150 openings of a plan, and then the cautious forecasts fell by a tenth.
def season_with_bad_news(season):
    season = announcing(season, list(calendar_for(season))[:150])
    for run in season["runs"][1:]:
        run["cautious"] = [fish * 9 // 10 for fish in run["cautious"]]
    return season


def date_of(text, days_later=0):
    return datetime.date.fromisoformat(text) + datetime.timedelta(days_later)


@functools.cache
def day_of(text):
    return date_of(text[-10:]).toordinal()


def left_by(amount, share):
    return amount * (MILLION - round(share * MILLION)) // MILLION


class River:
    """Follows fish in millionths. A calendar is a set of (rank, day), without the fished days."""

    def __init__(self, season):
        self.runs = {run["name"]: run for run in season["runs"]}
        self.priorities = season["priorities"]
        self.rates = {gear["name"]: gear["catch_rates"] for gear in season["gear"]}
        self.reaches = season["reaches"]
        self.today = day_of(season.get("today", "0001-01-01"))
        self.fished = {(int(entry["priority"].removeprefix("priority")), day_of(entry["date"])):
                       entry.get("caught", {}) for entry in season.get("fished", [])}
        self.announced = {(rank, day_of(date)) for rank, priority in enumerate(self.priorities)
                          for date in priority.get("announced", []) if day_of(date) >= self.today}
        self.ranks_in, self.days_to, days = {}, {}, 0
        for reach in self.reaches:
            days += reach["travel_days"]
            self.days_to[reach["name"]] = days
            self.ranks_in[reach["name"]] = [
                rank for rank, each in enumerate(self.priorities) if each["reach"] == reach["name"]]

    def arrival(self, opening):
        rank, day = opening
        return day - self.days_to[self.priorities[rank]["reach"]]

    def school(self, run, forecast, arrival, calendar, shortfall=0, days_late=0):
        """Returns the spawners of the fish that arrive on one day, and the catches by rank."""
        index = arrival - day_of(run["first_day"])
        counted = run.get("counted", [])
        fish = counted[index] * MILLION if 0 <= index < len(counted) else 0
        if len(counted) <= index - days_late < DAYS:
            fish += left_by(run[forecast][index - days_late] * MILLION, shortfall)
        caught = [0] * len(self.priorities)
        for reach in self.reaches:
            fish = left_by(fish, reach["loss"])
            for rank in self.ranks_in[reach["name"]]:
                opening = rank, arrival + self.days_to[reach["name"]]
                if opening in calendar or opening in self.fished:
                    left = left_by(fish, self.rates[self.priorities[rank]["gear"]][run["name"]])
                    if run["name"] in self.fished.get(opening, {}):
                        left = max(fish - self.fished[opening][run["name"]] * MILLION, 0)
                    caught[rank], fish = fish - left, left
            if reach["name"] == run.get("last_reach"):
                break
        return left_by(fish, run.get("final_loss", 0)), caught

    def follow(self, run, forecast, calendar, shortfall=0, days_late=0):
        """Returns the same for the whole run."""
        first = day_of(run["first_day"])
        schools = [self.school(run, forecast, first + i, calendar, shortfall, days_late)
                   for i in range(-3, DAYS + 3)]
        spawners, catches = zip(*schools)
        return sum(spawners), [sum(by_school) for by_school in zip(*catches)]

    def own_catch(self, rank, forecast, calendar, shortfall=0):
        run = self.runs[self.priorities[rank]["run"]]
        return sum(self.school(run, forecast, self.arrival(opening), calendar, shortfall)[1][rank]
                   for opening in [*self.fished, *calendar] if opening[0] == rank)


def table(plan, heading):
    """Returns the cells of the rows below the one that starts with the given headings."""
    rows = re.search(rf"^{heading}.*\n((.+\n)+)", plan, re.MULTILINE)[1]
    rows = re.sub(r"(?<=\d),(?=\d)", "", rows)
    return [re.split(r" {2,}", row.strip()) for row in rows.splitlines()]


def read_calendar(river, plan):
    """Returns the catch that's shown for each opening, after checking its place, date and gear."""
    shown, gear_in_use = {}, set()
    for date, *cells in table(plan, "Date +reach0"):
        for reach, cell in zip(river.reaches, cells):
            for rank, fish in re.findall(r"priority(\d+) \((\d+)\)", cell):
                priority = river.priorities[int(rank)]
                assert priority["reach"] == reach["name"], (date, cell)
                assert day_of(priority["from"]) <= day_of(date) <= day_of(priority["to"]), date
                assert day_of(date) >= river.today, date
                assert (reach["name"], priority["gear"], date) not in gear_in_use, (date, cell)
                gear_in_use.add((reach["name"], priority["gear"], date))
                shown[int(rank), day_of(date)] = int(fish)
    return shown


def check_fished(river, plan):
    caught = [river.follow(run, "cautious", set())[1] for run in river.runs.values()]
    assert table(plan, "Priority +Days +run0") == [
        [priority["name"], str(sum(owner == rank for owner, _ in river.fished)),
         *(str(by_rank[rank] // MILLION) for by_rank in caught)]
        for rank, priority in enumerate(river.priorities)]


def check_announced(river, plan, calendar):
    warned = re.findall(r"^WARNING: (\S+) was announced for priority(\d+)", plan, re.MULTILINE)
    assert [(int(rank), day_of(date)) for date, rank in warned] == sorted(river.announced - calendar)
    for rank, priority in enumerate(river.priorities):
        others = {opening for opening in calendar - river.announced if opening[0] == rank}
        if others and priority["wanted"] is not None:
            assert river.own_catch(rank, "cautious", calendar - others) < priority["wanted"] * MILLION


def check_runs(river, plan, calendar):
    accounts = {(name, forecast): list(map(int, counts))
                for name, forecast, *counts in table(plan, "Run +Forecast")}
    catches = table(plan, "Priority +run0")
    assert len(accounts) == 2 * RUNS and len(catches) == PRIORITIES
    for index, (name, run) in enumerate(river.runs.items()):
        is_short = river.follow(run, "cautious", set())[0] < run["goal"] * MILLION
        assert is_short == (f"WARNING: {name} misses" in plan), name
        for forecast in FORECASTS:
            spawners, by_rank = river.follow(run, forecast, calendar)
            whole = [amount // MILLION for amount in by_rank]
            arriving, caught, lost, spawning, goal = accounts[name, forecast]
            counted = run.get("counted", [])
            assert arriving == sum(counted + run[forecast][len(counted):]) == caught + lost + spawning, name
            assert (caught, spawning, goal) == (sum(whole), spawners // MILLION, run["goal"]), name
            if is_short:
                assert by_rank == river.follow(run, forecast, set())[1], name
            else:
                assert spawning >= goal and caught > 0, name
            if forecast == "expected":
                assert [int(row[1 + index]) for row in catches] == whole, name


def only_early(run, excess):
    cautious = list(run["cautious"])
    for day in reversed(range(len(run["counted"]), DAYS)):
        taken = min(cautious[day], excess)
        cautious[day] -= taken
        excess -= taken
    return {**run, "cautious": cautious}


def check_warnings(river, plan, calendar):
    expected = []
    for name, run in river.runs.items():
        def spawners_if_late(days):
            return river.follow(run, "cautious", calendar, days_late=days)[0] // MILLION

        fish, size, days = min((spawners_if_late(days), abs(days), days)
                               for days in range(-3, 4) if days)
        if fish < run["goal"] and f"WARNING: {name} misses" not in plan:
            move = ("1 day" if size == 1 else f"{size} days") + (" early" if days < 0 else " late")
            expected.append(f"WARNING: if {name} comes {move}, {fish:,} would spawn "
                            f"against its goal of {run['goal']:,}.")
    for name, run in river.runs.items():
        counted = run.get("counted", [])
        count, forecast = sum(counted), sum(run["cautious"][:len(counted)])
        if count < forecast:
            expected.append(f"WARNING: the count of {name} so far is {count:,}, "
                            f"against a cautious forecast of {forecast:,}.")
        elif count > forecast and f"WARNING: {name} misses" not in plan:
            fish = river.follow(only_early(run, count - forecast), "cautious", calendar)[0] // MILLION
            if fish < run["goal"]:
                expected.append(f"WARNING: the count of {name} is {count - forecast:,} ahead of the "
                                f"cautious forecast. If it's only early, {fish:,} would spawn "
                                f"against its goal of {run['goal']:,}.")
    assert re.findall(r"^WARNING: (?!\S+ misses|\S+ was announced).*", plan, re.MULTILINE) == expected


def check_priorities(river, plan, shown):
    """Returns how many get less than they'd take."""
    rows = table(plan, "Priority +Reach")
    assert len(rows) == PRIORITIES
    short_count = 0
    for rank, (priority, row) in enumerate(zip(river.priorities, rows)):
        days = sorted(day for owner, day in shown if owner == rank)
        caught = {forecast: river.own_catch(rank, forecast, shown) for forecast in FORECASTS}
        day_count = len(days) + sum(owner == rank for owner, _ in river.fished)
        wanted = priority["wanted"]
        assert row == [f"{rank + 1}. {priority['name']}", priority["reach"], priority["gear"],
                       priority["run"], str(day_count), "any" if wanted is None else str(wanted),
                       str(caught["cautious"] // MILLION), str(caught["expected"] // MILLION)], row

        so_far, run = river.own_catch(rank, "expected", set()), river.runs[priority["run"]]
        for day in days:
            before = so_far // MILLION
            so_far += river.school(run, "expected", river.arrival((rank, day)), shown)[1][rank]
            assert shown[rank, day] == so_far // MILLION - before, (rank, day)

        without_lower = {opening for opening in shown if opening[0] <= rank}
        need = math.inf if wanted is None else wanted * MILLION
        for forecast in FORECASTS:
            assert caught[forecast] >= min(need, river.own_catch(rank, forecast, without_lower)), row

        is_short = caught["cautious"] < need
        note = re.search(rf"^{priority['name']} (.*):$", plan, re.MULTILINE)
        assert is_short == (note is not None), row
        if is_short:
            standing = ("takes what can be spared" if wanted is None else
                        f"is {wanted - caught['cautious'] // MILLION:,} short")
            assert note[1] == f"{standing} under the cautious forecast", row
            check_no_day_is_held_back(river, rank, without_lower)
            short_count += 1
    return short_count


def check_no_day_is_held_back(river, rank, calendar):
    """A short priority's other days are closed for a goal or a higher one, never a lower one."""
    priority = river.priorities[rank]
    totals = {(name, forecast): river.follow(run, forecast, calendar)
              for name, run in river.runs.items() for forecast in FORECASTS}

    def does_harm(opening, name, forecast):
        run, (spawners, by_rank) = river.runs[name], totals[name, forecast]
        closed = river.school(run, forecast, river.arrival(opening), calendar)
        opened = river.school(run, forecast, river.arrival(opening), calendar | {opening})
        if totals[name, "cautious"][0] < run["goal"] * MILLION:
            return opened[1][rank] > 0
        return spawners - closed[0] + opened[0] < run["goal"] * MILLION or any(
            higher["run"] == name and opened[1][at] < closed[1][at] and (
                higher["wanted"] is None
                or by_rank[at] - closed[1][at] + opened[1][at] < higher["wanted"] * MILLION)
            for at, higher in enumerate(river.priorities[:rank]))

    same_gear = [other for other in river.ranks_in[priority["reach"]]
                 if river.priorities[other]["gear"] == priority["gear"]]
    run = river.runs[priority["run"]]
    for day in range(max(day_of(priority["from"]), river.today), day_of(priority["to"]) + 1):
        opening = (rank, day)
        if any((other, day) in calendar for other in same_gear):
            continue
        if river.school(run, "cautious", river.arrival(opening), calendar | {opening})[1][rank] > 0:
            assert any(does_harm(opening, *key) for key in totals), opening


def check_withdrawals(river, plan, calendar):
    """Returns the order of withdrawal."""
    rows = table(plan, "Order +Date")
    order = [(int(row[3].removeprefix("priority")), day_of(row[1])) for row in rows]
    assert sorted(order) == sorted(calendar)
    assert all(earlier[0] >= later[0] for earlier, later in zip(order, order[1:]))
    for earlier, later in zip(order, order[1:]):
        if earlier[0] == later[0] and earlier in river.announced:
            assert later in river.announced and later[1] < earlier[1], later
    for number, (row, (rank, _)) in enumerate(zip(rows, order), 1):
        assert (row[0], row[2]) == (str(number), river.priorities[rank]["reach"]), row

    advice = table(plan, "Run +5% low +10% low +20% low +30% low +50% low")
    for index, (name, run) in enumerate(river.runs.items()):
        left = set(calendar)
        spawners = river.follow(run, "cautious", left)[0]
        for opening, row in zip(order, rows):
            before, by_rank = river.school(run, "cautious", river.arrival(opening), left)
            left.remove(opening)
            spawners += river.school(run, "cautious", river.arrival(opening), left)[0] - before
            assert row[4 + index] == (str(spawners // MILLION) if by_rank[opening[0]] else "-"), row

        assert advice[index][0] == name and len(advice[index]) == 6
        for shortfall, cell in zip(SHORTFALLS, advice[index][1:]):
            def is_enough(count):
                kept = set(order[count:])
                return river.follow(run, "cautious", kept, shortfall)[0] >= run["goal"] * MILLION

            if cell == "all!":
                assert not is_enough(len(order)), (name, shortfall)
            else:
                count = 0 if cell == "none" else int(cell.removeprefix("1-"))
                assert is_enough(count) and not (count and is_enough(count - 1)), (name, shortfall)
    return order


def check_reliefs(river, plan, order):
    rows = table(plan, "Priority +5% low +10% low +20% low +30% low +50% low")
    assert len(rows) == PRIORITIES
    for rank, (priority, (name, *cells)) in enumerate(zip(river.priorities, rows)):
        assert name == priority["name"] and len(cells) == len(SHORTFALLS)
        lower_count = sum(owner > rank for owner, _ in order)
        for shortfall, cell in zip(SHORTFALLS, cells):
            def catch_after(count):
                return river.own_catch(rank, "cautious", set(order[count:]), shortfall) // MILLION

            wanted = math.inf if priority["wanted"] is None else priority["wanted"]
            target = min(wanted, catch_after(lower_count))
            openings, fish = re.fullmatch(r"(\S+) \((\d+)\)", cell).groups()
            count = 0 if openings == "none" else int(openings.removeprefix("1-"))
            assert count <= lower_count and int(fish) == catch_after(count) >= target, (name, cell)
            assert count == 0 or catch_after(count - 1) < target, (name, cell)


def plan_for(season):
    return subprocess.run([os.environ["PROGRAM"], "-"], input=json.dumps(season), text=True,
                          stdout=subprocess.PIPE, check=True, timeout=60).stdout


def calendar_for(season):
    return read_calendar(River(season), plan_for(season))


def check_announcing_own_days(season):
    calendar = calendar_for(season)
    for openings in [list(calendar), list(calendar)[:150]]:
        assert calendar_for(announcing(season, openings)) == calendar


def check_council_order(season):
    """The first priority that's short would get no more if those below it had announced nothing."""
    river, calendar = River(season), calendar_for(season)
    rank = next(rank for rank, priority in enumerate(river.priorities)
                if river.own_catch(rank, "cautious", calendar) < priority["wanted"] * MILLION)
    higher = [opening for opening in sorted(river.announced) if opening[0] <= rank]
    assert len(higher) < len(river.announced)
    owed = river.own_catch(rank, "cautious", calendar_for(announcing(season, higher))) // MILLION
    assert river.own_catch(rank, "cautious", calendar) // MILLION >= owed


def check(season):
    """Returns the plan, and how many priorities get less than they'd take."""
    plan = plan_for(season)
    river = River(season)
    shown = read_calendar(river, plan)
    check_announced(river, plan, set(shown))
    check_runs(river, plan, shown)
    if "today" in season:
        check_fished(river, plan)
    check_warnings(river, plan, shown)
    order = check_withdrawals(river, plan, shown)
    check_reliefs(river, plan, order)
    return plan, check_priorities(river, plan, shown)


if __name__ == "__main__":
    seasons = [ordinary_season(), hard_season(), season_under_way()]
    seasons.append(season_with_bad_news(seasons[0]))
    with multiprocessing.Pool(len(seasons)) as pool:
        checking = pool.map_async(check, seasons)
        check_announcing_own_days(seasons[0])
        check_council_order(seasons[3])
        results = checking.get()
    for season, (plan, short_count) in zip(seasons, results):
        assert ("even with no" in plan) == (season is seasons[1])
        assert ("was announced" in plan) == (season is seasons[3])
        assert ("so far is" in plan) == ("only early" in plan) == ("today" in season)

        # It's only a test of the priorities if they really get in each other's way.
        assert "to leave fish for" in plan and 0 < short_count < PRIORITIES
