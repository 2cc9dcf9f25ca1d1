#!/usr/bin/env python3
"""Fills the built server to every limit, and times each route there. It takes several minutes.

    PROGRAM=tmp/main PORT=8099 slow/largest.py [--week-ahead]

With --week-ahead, every substitution has different bounds, and every fryer is planned at every meal.
"""
import datetime, http.client, json, os, subprocess, sys, tempfile, time

INGREDIENTS, RECIPES, SUBSTITUTIONS, PROFILES, FRYERS, DAYS, DISHES = 5000, 2000, 500, 500, 12, 21, 40
ALLERGENS = "celery crustaceans eggs fish gluten lupin milk molluscs mustard peanuts sesame soya sulphites".split()
WEEK_AHEAD = "--week-ahead" in sys.argv
SITTINGS = ["breakfast", "lunch", "dinner", "night"]
FIRST_DAY = datetime.date(2026, 9, 1)
MEALS = [
    {"date": str(datetime.date(2027, 3, 1 + day)), "sitting": sitting}
    for day in range(DAYS)
    for sitting in SITTINGS
]
PAST = [
    {"date": str(FIRST_DAY + datetime.timedelta(3 * day)), "sitting": "lunch"}
    for day in range(RECIPES // DISHES + 2)
]
# The substitutions form one chain from i1, and no recipe calls for the rest of it.
CALLED_FOR = [n for n in range(INGREDIENTS) if not 2 <= n <= SUBSTITUTIONS]
tokens = {}


def start(data):
    global connection
    settings = {"DATA": data, "ADMIN_NAME": "admin", "ADMIN_PASSWORD": "admin password"}
    server = subprocess.Popen(
        [os.environ["PROGRAM"]], env=os.environ | settings, stdout=subprocess.PIPE, stderr=subprocess.DEVNULL
    )
    assert server.stdout.readline(), "the server didn't start"
    connection = http.client.HTTPConnection("127.0.0.1", int(os.environ["PORT"]))
    return server


def call(role, method, path, body=None, error=None):
    headers = {"content-type": "application/json"}
    if role:
        headers["authorization"] = "Bearer " + tokens[role]
    connection.request(method, path, None if body is None else json.dumps(body), headers)
    response = connection.getresponse()
    if response.getheader("content-type") == "text/plain; charset=utf-8":
        reply = {"text": response.read().decode()}
    else:
        reply = json.loads(response.read() or "{}")
    assert reply.get("error") == error, (method, path, response.status, reply)
    return reply


def timed(role, method, path, body=None, error=None):
    began = time.monotonic()
    reply = call(role, method, path, body, error)
    print(f"{time.monotonic() - began:6.3f} s  {method} {path}", flush=True)
    return reply


def path_of(meal):
    return f"/menus/{meal['date']}/{meal['sitting']}"


def label(n, more=[]):
    return {"name": f"Ingredient {n}", "contains": [ALLERGENS[n % 13]] + more, "may_contain": []}


def recipe(n):
    """Each recipe is fried and has the 20 after it inside, so the first ones reach everything."""
    return {
        "name": f"Recipe {n}",
        "ingredients": [f"i{CALLED_FOR[(n * 60 + i) % len(CALLED_FOR)]}" for i in range(60)],
        "recipes": [f"r{inner}" for inner in range(n + 1, min(n + 21, RECIPES))],
        "fryer": 1 + n % FRYERS,
    }


def revision(menu):
    return {"revision": call("medic", "GET", menu)["revision"]}


def past_leftovers(at, n):
    return [PAST[at] | {"recipe": f"r{(at * DISHES + (n * 10 + i) % DISHES) % RECIPES}"} for i in range(10)]


def serve_past_meals():
    """Each dish of the last one has every recipe within its leftovers."""
    for at, meal in enumerate(PAST):
        for n in range(DISHES):
            dish = {"recipe": f"r{(at * DISHES + n) % RECIPES}", "course": "main"}
            leftovers = past_leftovers(at - 1, n) if at else []
            call("head_cook", "POST", path_of(meal) + "/dishes", dish | {"leftovers": leftovers})
        call("medic", "POST", path_of(meal) + "/override", revision(path_of(meal)) | {"reason": "Muster"})
        call("head_cook", "POST", path_of(meal) + "/served")


def file_substitutions():
    """With bounds, the chain is filed last link first, for meals that nearly every dish's leftovers span."""
    chain = [1 + n * 173 % SUBSTITUTIONS for n in range(SUBSTITUTIONS)]
    links = [{"original": f"i{one}", "substitute": f"i{other}"} for one, other in zip(chain, chain[1:])]
    for n, link in enumerate(reversed(links) if WEEK_AHEAD else links):
        meal = {"date": str(FIRST_DAY + datetime.timedelta(1 + n // 4)), "sitting": SITTINGS[n % 4]}
        call("storekeeper", "POST", "/substitutions", link | ({"from": meal, "until": meal} if WEEK_AHEAD else {}))


def fill():
    for role in ["admin", "storekeeper", "head_cook", "medic"]:
        login = {"name": role, "password": f"{role} password"}
        if role != "admin":
            call("admin", "POST", "/staff", login | {"role": role})
        tokens[role] = call(None, "POST", "/login", login)["token"]

    # Every change traces all that's stored, so the costly parts come last.
    for n in range(INGREDIENTS):
        call("storekeeper", "PUT", f"/ingredients/i{n}", label(n))
        call("medic", "POST", f"/ingredients/i{n}/check", {"revision": 1})
    for number in range(1, FRYERS + 1):
        call("head_cook", "POST", f"/fryers/{number}/oil", {"oil": "i0"})
    for n in range(RECIPES):
        call("head_cook", "PUT", f"/recipes/r{n}", {"name": f"Recipe {n}".ljust(200, "\n"), "ingredients": ["i0"]})
    serve_past_meals()
    for at, meal in enumerate(MEALS):
        leftovers = [MEALS[at - 1] | {"recipe": f"r{n}"} for n in range(10)] if at else []
        for n in range(DISHES):
            dish = {"recipe": f"r{n}", "course": ["main", "side"][n % 2], "leftovers": leftovers}
            call("head_cook", "POST", path_of(meal) + "/dishes", dish)
        call("medic", "POST", path_of(meal) + "/override", revision(path_of(meal)) | {"reason": "Muster"})
        for number in range(1, FRYERS + 1) if WEEK_AHEAD else []:
            call("head_cook", "PUT", f"{path_of(meal)}/oil/{number}", {"oil": "i1"})
    print("filled the menus", flush=True)
    for n in reversed(range(DISHES, RECIPES)):
        call("head_cook", "PUT", f"/recipes/r{n}", recipe(n))
    print("filled the recipes", flush=True)
    file_substitutions()
    for n in range(PROFILES):
        call("medic", "POST", "/profiles", {"avoids": ["tree_nuts"] + ALLERGENS[::-1], "arrives": "2027-01-01"})
    for n in reversed(range(DISHES)):
        call("head_cook", "PUT", f"/recipes/r{n}", recipe(n))
    # This puts every recipe within the leftovers of every later dish.
    dish = {"recipe": "r0", "course": "main", "leftovers": past_leftovers(len(PAST) - 1, 0)}
    call("head_cook", "DELETE", path_of(MEALS[0]) + "/dishes/r0")
    timed("head_cook", "POST", path_of(MEALS[0]) + "/dishes", dish)
    for meal in MEALS:
        call("medic", "POST", path_of(meal) + "/override", revision(path_of(meal)) | {"reason": "Muster"})


def try_routes():
    first, last = path_of(MEALS[0]), path_of(MEALS[-1])
    timed("storekeeper", "PUT", "/ingredients/extra", label(0), "over_limit")
    timed("head_cook", "PUT", "/recipes/extra", recipe(0), "over_limit")
    timed("medic", "POST", "/profiles", {"avoids": [], "arrives": "2027-01-01"}, "over_limit")
    for menu in [first, "/menus/2027-04-01/lunch"]:
        timed("head_cook", "POST", menu + "/dishes", {"recipe": "r99", "course": "main"}, "over_limit")
    for listed in ["ingredients", "recipes", "fryers", "substitutions", "profiles", "menus"]:
        timed("medic", "GET", f"/{listed}?limit=200")
    for path in ["/recipes/r0", last, last + "/dishes/r0", last + "/history?limit=200"]:
        timed("medic", "GET", path)
    line = timed("medic", "GET", last + "/cards")
    assert (len(line["cards"]), len(line["waiting_for_oil"])) == ((0, len(MEALS) * FRYERS) if WEEK_AHEAD else (DISHES, 0))
    blocks = timed("medic", "GET", last + "/cards/sheet")["text"].split("\n\n")
    names = [f"Recipe {n}".ljust(200) for n in range(DISHES)]
    held = "Do not serve: " + ", ".join(f"r{n}" for n in range(DISHES))
    assert [block.splitlines()[0] for block in blocks[1:]] == ([held] if WEEK_AHEAD else names)

    bounds = {"from": MEALS[0], "until": MEALS[1]} if WEEK_AHEAD else {}
    filed = timed("storekeeper", "POST", "/substitutions", {"original": "i4998", "substitute": "i4999"} | bounds)
    assert len(filed["withdrawn_cards"]) == len(MEALS) * DISHES
    timed("storekeeper", "POST", "/substitutions", {"original": "i4000", "substitute": "i4001"}, "over_limit")
    for role in ["head_cook", "medic"]:
        timed(role, "POST", f"/substitutions/{filed['id']}/signatures")
    timed("medic", "DELETE", f"/substitutions/{filed['id']}")
    timed("storekeeper", "PUT", "/ingredients/i4999", label(4999, ["tree_nuts"]))
    timed("medic", "POST", "/ingredients/i4999/check", {"revision": 2})
    timed("head_cook", "PUT", "/recipes/r1999", recipe(1999))
    # The last recipe leaves every dish, and then comes back into each of their fryers.
    for n in range(RECIPES - 21, RECIPES - 1):
        call("head_cook", "PUT", f"/recipes/r{n}", recipe(n) | {"recipes": recipe(n)["recipes"][:-1]})
    timed("head_cook", "PUT", "/recipes/r1998", recipe(1998))
    timed("head_cook", "PUT", first + "/oil/1", {"oil": "i0"})
    timed("head_cook", "POST", first + "/served", error="oil_change_due")
    timed("head_cook", "DELETE", first + "/oil/1")
    for number in range(1, FRYERS + 1):
        filled = timed("head_cook", "POST", f"/fryers/{number}/oil", {"oil": "i1"})
        assert ("planned_for" in filled) == (WEEK_AHEAD and number > 1)
    timed("head_cook", "POST", "/fryers/1/uses", {"ingredients": [f"i{n}" for n in range(INGREDIENTS)]})
    # Each of these is still fried, and is still a link in the chains of leftovers.
    for meal in MEALS[1:-1]:
        call("head_cook", "DELETE", path_of(meal) + "/dishes/r1")
    timed("head_cook", "PUT", "/recipes/r1", recipe(1) | {"ingredients": ["i2"]})
    timed("head_cook", "POST", "/fryers/1/oil", {"oil": "i3"})
    timed("head_cook", "PUT", "/recipes/r1", recipe(1) | {"ingredients": ["i4"]})
    timed("head_cook", "DELETE", last + "/dishes/r0")
    timed("head_cook", "POST", last + "/dishes", {"recipe": "r0", "course": "main"})
    timed("medic", "POST", last + "/override", revision(last) | {"reason": "Muster"})
    timed("medic", "DELETE", path_of(PAST[0]) + "/served", error="over_limit")
    timed("head_cook", "POST", first + "/served")
    timed("medic", "DELETE", first + "/served")
    timed("head_cook", "POST", first + "/served")
    draft = "/menus/2027-02-28/lunch"
    call("head_cook", "POST", draft + "/dishes", {"recipe": "r0", "course": "main"})
    for number in range(1, FRYERS + 1):
        call("head_cook", "PUT", f"{draft}/oil/{number}", {"oil": "i1"})
    timed("head_cook", "DELETE", draft)
    timed("medic", "DELETE", path_of(PAST[1]) + "/served")
    timed("head_cook", "DELETE", path_of(PAST[1]) + "/dishes/r40")
    dish = {"recipe": "r40", "course": "main", "leftovers": past_leftovers(0, 1)}
    timed("head_cook", "POST", path_of(PAST[1]) + "/dishes", dish)
    timed(None, "POST", "/login", {"name": "medic", "password": "medic password"})


with tempfile.TemporaryDirectory() as data:
    server = start(data)
    try:
        fill()
        try_routes()
        server.kill()
        server.wait()
        server = start(data)
        path, listed = ("", "dishes") if WEEK_AHEAD else ("/cards", "cards")
        card = timed("medic", "GET", path_of(MEALS[-1]) + path)[listed][0]
        assert "tree_nuts" in card["allergens"]["contains"]
    finally:
        server.kill()
