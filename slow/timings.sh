#!/bin/sh
# Times the baskets that README.md gives figures for. It takes minutes, and needs python3.
#
#     stet build && slow/timings.sh tmp/main
set -eu

python3 - "$1" <<'PYTHON'
import json, os, random, subprocess, sys, tempfile, time

# Items cost 0.50 to 20.00, and come in no order. The vouchers are of uneven value, are worth about
# as much in all, and cover fewer and fewer of the categories. Those on paper are picked at random.
def basket(rng, id, items, categories, vouchers, paper=0, cards=0):
    cents = [rng.randint(50, 2000) for _ in range(items)]
    mean = sum(cents) // vouchers
    on_paper = rng.sample(range(vouchers), paper)
    return {
        "id": str(id),
        "items": [
            {"name": f"Item {at}", "category": str(rng.randrange(categories)), "price": price / 100}
            for at, price in enumerate(cents)
        ],
        "vouchers": [
            {
                "name": "Gift",
                "value": rng.randint(1, 2 * mean) / 100,
                "covers": [str(c) for c in range(categories - at * categories // vouchers)],
                "paper": at in on_paper,
            }
            for at in range(vouchers)
        ],
        "cards": [{"name": "Visa", "limit": rng.randint(5, 50)} for _ in range(cards)],
    }

def measure(count, **shape):
    rng = random.Random(1)
    with tempfile.TemporaryFile("w+") as file:
        for id in range(count):
            file.write(("," if id else "[") + json.dumps(basket(rng, id, **shape)))
        file.write("]")
        file.seek(0)
        start = time.monotonic()
        run = subprocess.Popen([sys.argv[1]], stdin=file, stdout=subprocess.DEVNULL)
        _, status, usage = os.wait4(run.pid, 0)
    if status != 0:
        sys.exit(f"{shape}: failed")
    seconds = time.monotonic() - start
    print(f"{count} of {shape}: {seconds:.2f} s, {usage.ru_maxrss // 1024} MB", flush=True)

measure(100_000, items=8, categories=4, vouchers=3, cards=2)
for items, categories, vouchers in [
    (50, 10, 15), (1000, 100, 100), (10_000, 10, 1000), (10_000, 100, 1000), (200_000, 10, 15)
]:
    for paper in [0, 12]:
        measure(1, items=items, categories=categories, vouchers=vouchers, paper=paper)
PYTHON
