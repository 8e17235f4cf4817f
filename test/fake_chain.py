"""What the scripts share: their calendar, random children, and the servers that the program asks."""
import contextlib
import datetime
import functools
import http.server
import json
import os
import subprocess
import threading

# Days are numbered from this Monday, and no child is at a center for longer than these weeks.
TODAY = datetime.date(2027, 3, 1)
WEEKS = 320
WEEKDAYS = ["mon", "tue", "wed", "thu", "fri"]

BORN = datetime.date(2026, 12, 1)
FAMILY = f"--born {BORN} --days mon,wed,fri --near 45,-93 --today {TODAY}"


def day(number):
    return TODAY + datetime.timedelta(days=number)


def day_number(text):
    return (datetime.date.fromisoformat(text) - TODAY).days


@functools.cache
def turns(born, months):
    """Returns the number of the day on which a child is that many months old."""
    year, month = divmod(born.year * 12 + born.month - 1 + months, 12)
    return (datetime.date(year, month + 1, born.day) - TODAY).days


def random_birth(rng):
    """It's on a day of the month that every month has, as `turns` needs."""
    born = day(rng.randrange(-1780, 200))
    return born.replace(day=min(born.day, 28))


def random_weekdays(rng):
    return sorted(rng.sample(range(5), rng.choice([2, 3, 3, 4, 5, 5, 5])))


def random_path(rng, born, leeway, stages):
    """Returns a permitted room for each week, as a function. `stages` has the rooms by their lowest age."""
    moves = {}
    for low, rooms in stages.items():
        week = -(-turns(born, low) // 7) + rng.randint(-leeway, leeway) if low else -WEEKS
        moves[low] = (week, rng.choice(rooms))
    oldest_first = [moves[low] for low in sorted(moves, reverse=True)]
    return lambda week: next(room for since, room in oldest_first if since <= week)


def ask(centers, lists, arguments="", stdout=subprocess.PIPE):
    """Runs the built program for the family. `lists` has each center's children, by its id."""
    replies = {"/centers": {"centers": centers}}
    replies.update({f"/centers/{center}/children": {"children": children} for center, children in lists.items()})

    class Servers(http.server.BaseHTTPRequestHandler):
        def do_GET(self):
            body = json.dumps(replies[self.path]).encode()
            self.send_response(200)
            self.send_header("Content-Length", str(len(body)))
            self.end_headers()
            with contextlib.suppress(ConnectionError):  # The program hangs up on a reply that's too large.
                self.wfile.write(body)

        def log_message(self, *_):
            pass

    with http.server.ThreadingHTTPServer(("127.0.0.1", int(os.environ["PORT"])), Servers) as server:
        threading.Thread(target=server.serve_forever, kwargs={"poll_interval": 0.01}, daemon=True).start()
        url = f"http://127.0.0.1:{server.server_port}"
        try:
            return subprocess.run(
                [os.environ["PROGRAM"], *f"{FAMILY} {arguments}".split()],
                env={**os.environ, "ROOMS_URL": url, "ENROLLMENTS_URL": url},
                stdout=stdout,
                stderr=subprocess.PIPE,
                text=True,
            )
        finally:
            server.shutdown()
