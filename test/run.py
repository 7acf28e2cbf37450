#!/usr/bin/env python3
"""Runs the built relay on real sockets, with the largest messages, many callers and a kill.

The test runner starts this in an empty folder, and sets PROGRAM and PORT. README.md's "Speed" aims
to mask a request in two seconds. Without --thorough the runner's build is much slower than a real
one, so this allows twice that, and twice again where a mention has a text searched once more. For
the exact limit in both, set MAX_MASKING_SECONDS=2.
"""
import itertools
import json
import os
import random
import re
import socket
import string
import subprocess
import time
import unicodedata
from concurrent.futures import ThreadPoolExecutor

PORT = int(os.environ["PORT"])
MAX_LINE_SIZE = 64 << 10
MAX_RESTORED_SIZE = 4 << 20
MAX_MASKING_SECONDS = float(os.environ.get("MAX_MASKING_SECONDS", 4))
MAX_MENTION_SECONDS = float(os.environ.get("MAX_MASKING_SECONDS", 8))
LONGEST_FIELD_NAME = "n" * 64
CUT_FIELDS = "abcdefghij"

# A hundred phrases. The long ones overlap themselves wherever a text repeats.
PHRASES = [
    "ours",
    "0",
    *("1 " * n + "1" for n in range(0, 16000, 327)),
    *("x" * n for n in range(9, 32000, 653)),
]
assert len(PHRASES) == 100

PURPOSES = {
    "names": {"name": "replace_words", "note": "free_text"},
    "longest_label": {LONGEST_FIELD_NAME: "replace", "note": "free_text"},
    "details": {
        "address": "replace_address",
        "note": "free_text",
        "subject": {"coarsen": {"first": 9000}},
        "body": {"coarsen": {"first": 30000}},
    },
    "phrases": {
        "name": "replace_words",
        "address": "replace_address",
        "note": "free_text",
        "body": {"coarsen": {"first": 30000}},
    },
    "many_cuts": {field: {"coarsen": {"first": 5}} for field in CUT_FIELDS},
}

POLICY = {
    "callers": {
        "shop": "client",
        "olga": "officer",
        **{f"{name}_worker": {"worker": {"firm": "acme", "purpose": name}} for name in PURPOSES},
    },
    "purposes": PURPOSES,
    "detect": {name: ["phone", "card", "iban", "email"] for name in ["details", "phrases"]},
    "readable": {"phrases": PHRASES},
}


def token_of(caller):
    return f"{caller}-0123456789abcdef"


def command(port):
    return [os.environ["PROGRAM"], "--listen", f"127.0.0.1:{port}", "--policy", "policy.json"]


def environment(**more):
    tokens = ",".join(f"{caller}:{token_of(caller)}" for caller in POLICY["callers"])
    return {**os.environ, "TOKENS": tokens, **more}


def start_relay(**variables):
    relay = subprocess.Popen(command(PORT), env=environment(**variables), stdout=subprocess.PIPE)
    assert relay.stdout.readline().startswith(b"listening"), "the relay didn't start"
    return relay


def encode(message):
    return json.dumps(message, ensure_ascii=False, separators=(",", ":")).encode()


class Caller:
    def __init__(self, name):
        self.socket = socket.create_connection(("127.0.0.1", PORT), timeout=60)
        self.lines = self.socket.makefile("rb")
        assert self.call({"type": "hello", "token": token_of(name)}) == {"type": "welcome"}

    def send(self, message):
        self.socket.sendall(encode(message) + b"\n")

    def receive(self):
        return json.loads(self.lines.readline())

    def call(self, message):
        self.send(message)
        return self.receive()

    def answer_next(self, fields_for):
        job = self.call({"type": "next"})
        answer = {"type": "answer", "job": job["job"], "fields": fields_for(job["records"])}
        assert self.call(answer) == {"type": "accepted"}
        return job


def record(customer, name, note):
    return {"customer": customer, "fields": {"name": name, "note": note}}


def name_in(records):
    return records[0]["fields"]["name"]


def ask(purpose, records):
    return {"type": "ask", "firm": "acme", "purpose": purpose, "records": records}


class Service:
    """A client, and a worker for one purpose."""

    def __init__(self, purpose):
        self.purpose = purpose
        self.shop, self.worker = Caller("shop"), Caller(f"{purpose}_worker")

    def relay(self, records, answer_for):
        """Returns the worker's job, and the reply that the client gets for its answer."""
        self.shop.send(ask(self.purpose, records))
        return self.worker.answer_next(answer_for), self.shop.receive()

    def relay_in_time(self, title, records, max_seconds, answer_for=lambda seen: {}):
        """Returns the records that the worker sees, and the fields that the client gets back."""
        began = time.monotonic()
        job, reply = self.relay(records, answer_for)
        seconds = time.monotonic() - began
        print(f"{title}: {seconds:.2f} s")
        assert seconds < max_seconds, title
        assert reply["type"] == "answer", title
        return job["records"], reply["fields"]


def largest(purpose, records_for):
    """Returns the records for the largest n whose request fits in a line."""

    def fits(n):
        return len(encode(ask(purpose, records_for(n)))) <= MAX_LINE_SIZE

    n = 1
    while fits(2 * n):
        n *= 2
    step = n // 2
    while step > 0:
        if fits(n + step):
            n += step
        step //= 2
    return records_for(n)


def words(count):
    letters = itertools.product(string.ascii_lowercase, repeat=4)
    return " ".join("x" + "".join(word) for word in itertools.islice(letters, count))


def kana(count):
    """Returns a word in which few stretches of three letters are the same."""
    pairs = itertools.product(map(chr, range(0x30A1, 0x30F7)), repeat=2)
    return "".join(itertools.islice(itertools.chain.from_iterable(pairs), count))


def hanzi(count):
    return map(chr, range(0x4E00, 0x4E00 + count))


def korean(count):
    """Returns that many different syllables, in decomposed form."""
    return unicodedata.normalize("NFD", "".join(map(chr, range(0xAC01, 0xAC01 + count))))


# U+FDFA is three bytes that fold to fifteen letters.
LARGE_REQUESTS = {
    "long text": lambda n: [record("C-0", "Ann Lee", "Ann Lee" + "." * n)],
    "many mentions": lambda n: [record("C-0", "Xy", "Xy " * n)],
    "many records": lambda n: [record(f"C-{i}", f"Xy{i}", f"Xy{i + 1}") for i in range(n)],
    "many words": lambda n: [record("C-0", words(n), words(n).upper())],
    "name without spaces": lambda n: [record("C-0", kana(n), kana(n)[::-1])],
    "many initials": lambda n: [record("C-0", f"{words(n)} {' '.join(hanzi(n))}", "xxaaaa " * n)],
    "many namesakes": lambda n: [record(f"C-{i}", "Xyz Wu", "qxyz " * 12) for i in range(n)],
    "joined words": lambda n: [record("C-0", words(n), words(n)[6:].replace(" ", ""))],
    "joined, overlapping": lambda n: [record("C-0", "xx xxx xxxx xxxxx Wu " * 2, "x" * n)],
    "words of other names": lambda n: [
        record(f"C-{i}", "x" * (2 + i % 4) + " Wu", "x" * 50) for i in range(n)
    ],
    "other apostrophes": lambda n: [record(f"C-{i}", f"ʻé{i}", f"ʼé{i + 1}") for i in range(n)],
    "decomposed name": lambda n: [record("C-0", korean(n), korean(n)[3:])],
    "broken tags": lambda n: [record("C-0", "Xy", "bcdfghjk\n" * n)],
    "escaped mentions": lambda n: [record("C-0", "Xy", "X%79 " * n)],
    "escapes in many records": lambda n: [
        record(f"C-{i}", f"Xy{i}", f"X%79{i + 1}") for i in range(n)
    ],
    "overlapping": lambda n: [record("C-0", "x" * n, "x" * 2 * n)],
    "overlapping, folded": lambda n: [record("C-0", "\ufdfa" * n, "\ufdfa" * 2 * n)],
    "nested values": lambda n: [record(f"C-{i}", "x" * (i + 1), "x" * 2 * n) for i in range(n)],
}


def check_large_requests():
    service = Service("names")
    for title, records_for in LARGE_REQUESTS.items():
        records = largest("names", records_for)
        name = name_in(records)
        sent, answer = service.relay_in_time(
            title, records, MAX_MASKING_SECONDS, lambda seen: {"name": name_in(seen)}
        )
        assert answer == {"name": name}, title
        assert len(sent) == len(records), title

        # A tag is random, so it may have a short name in it by chance.
        request_tags = set(re.findall(r"-\d+-([a-z]{16}):", json.dumps(sent)))
        assert len(request_tags) <= 1, title
        for seen in sent:
            outside_tags = seen["fields"]["note"].replace(seen["customer"][-17:], "]")
            for request_tag in request_tags:
                outside_tags = outside_tags.replace(f"-{request_tag}:", ":")
            assert name.lower() not in outside_tags.lower(), title


def dotted(count):
    """Returns words that all have the same letters, with dots in different places."""
    rng = random.Random(1)
    return " ".join("".join(rng.choices(["x", "x."], k=7)) for _ in range(count))


def jumble(count):
    """Returns a word in which most stretches of five letters are different."""
    return "".join(random.Random(1).choices("bcdefgiklmnopu", k=count))


def growing(letter, count):
    return " ".join(letter * (i // 2 + 1) for i in range(count))


# Each gives an address, and a text in which everything is found.
LARGE_SEARCHES = {
    "one long number": lambda n: ("", "0 " * n),
    "many phone numbers": lambda n: ("", "".join(f"0{i:09}," for i in range(n))),
    "many IBANs": lambda n: ("", "BE68 5390 0754 7034 " * n),
    "overlapping emails": lambda n: ("", "x.x@" * n + "x.x"),
    "many pairs": lambda n: (words(n), " ".join(words(n).split()[1:])),
    "pairs between slashes": lambda n: (words(n).replace(" ", "/"), words(n)[6:]),
    "address without spaces": lambda n: ("".join(hanzi(n)), "".join(hanzi(n))[1:]),
    "Latin letters in one": lambda n: ("東" + jumble(n), jumble(n)),
    "pairs with the same letters": lambda n: (dotted(n), "x" * 11 * n),
    "nested pairs": lambda n: (growing("x", n), "x" * (n * n // 3)),
    "nested pairs, folded": lambda n: (growing("\ufdfa", n), "\ufdfa" * (n * n // 3)),
}


def check_large_searches():
    """The escape has each text searched twice, and a cut doubles that again."""
    service = Service("details")
    for (title, search), field in itertools.product(
        LARGE_SEARCHES.items(), ["note", "subject", "body"]
    ):

        def records_for(n):
            address, text = search(n)
            return [{"customer": "D-0", "fields": {"address": address, field: f"%21;{text}"}}]

        records = largest("details", records_for)
        sent, _ = service.relay_in_time(f"{title}, in {field}", records, MAX_MASKING_SECONDS)
        shown = sent[0]["fields"][field]
        assert re.fullmatch(r"%21;(\[[^]]+\][ ,]?)+", shown), title


def check_large_mentions():
    """Each text begins with a mention, which has it searched once more for the replaced values."""

    def from_search(search):
        def records_for(n):
            address, text = search(n)
            return [{"customer": "C-0", "fields": {"address": address, "note": text}}]

        return records_for

    requests = {
        **LARGE_REQUESTS,
        **{title: from_search(search) for title, search in LARGE_SEARCHES.items()},
        "overlapping mentions": lambda n: [record("C-0", "", "1 " * n)],
    }
    service = Service("phrases")
    for (title, plain_records_for), field in itertools.product(requests.items(), ["note", "body"]):

        def records_for(n):
            records = plain_records_for(n)
            for it in records:
                it["customer"] = it["customer"].replace("C-", "R-")
                text = it["fields"].pop("note")
                it["fields"] = {"name": "", "address": "", **it["fields"], field: f"ours%3A;{text}"}
            return records

        records = largest("phrases", records_for)
        sent, _ = service.relay_in_time(
            f"{title}, in {field}, with phrases", records, MAX_MENTION_SECONDS
        )
        assert all(seen["fields"][field].startswith("ours%3A;") for seen in sent), title
        shown = sent[0]["fields"][field].removeprefix("ours%3A;")
        if title == "one long number":
            assert re.fullmatch(r"(0\[phone-[^]]+\])+(0 )?", shown), title
        if title == "overlapping mentions":
            assert re.fullmatch(r"(1 )+", shown), title


def check_many_cuts():
    """Each of thousands of cuts is searched for every other field's value."""

    def records_for(n):
        fields = [{field: f"{i:04}{field}" for field in CUT_FIELDS + "z"} for i in range(n)]
        return [{"customer": f"T-{i}", "fields": fields[i]} for i in range(n)]

    records = largest("many_cuts", records_for)
    records[0]["fields"]["a"] = records[-1]["fields"]["z"]
    sent, _ = Service("many_cuts").relay_in_time("many cuts", records, MAX_MASKING_SECONDS)
    hidden = [text for seen in sent for text in seen["fields"].values() if "[" in text]
    assert hidden == [sent[0]["fields"]["a"]]


def check_largest_job():
    """Every other byte becomes the longest kind of stand-in, and the list has all of it."""
    records = largest(
        "longest_label",
        lambda n: [{"customer": "C-label", "fields": {LONGEST_FIELD_NAME: "x", "note": "X " * n}}],
    )
    job, reply = Service("longest_label").relay(
        records, lambda seen: {"note": seen[0]["fields"]["note"].split()[0]}
    )
    assert reply["fields"] == {"note": "X"}
    assert len(encode(job)) > 3 << 20
    assert [line["received"] for line in disclosures_about("C-label")] == job["records"]


def check_largest_answer():
    service = Service("names")
    name = "\x01" * 4096  # JSON needs six bytes for each of these.
    records = [record("C-large", name, "")]
    repeats = MAX_RESTORED_SIZE // len(name)
    _, reply = service.relay(records, lambda seen: {name_in(seen): name_in(seen) * (repeats - 1)})
    assert reply["fields"] == {name: name * (repeats - 1)}

    _, reply = service.relay(records, lambda seen: {name_in(seen) * repeats: ""})
    assert reply["fields"] == {name * repeats: ""}

    _, reply = service.relay(records, lambda seen: {"!": name_in(seen) * repeats})
    assert reply == {"type": "error", "code": "answer_too_large"}


def check_many_callers(clients=50, workers=10, requests_each=20):
    def run_client(i):
        shop = Caller("shop")
        for n in range(requests_each):
            note = f"It's Ann{i}x{n}, about order {n}"
            reply = shop.call(ask("names", [record("busy", f"Ann{i}x{n}", note)]))
            assert reply["fields"] == {"note": note}, reply

    def run_worker():
        worker = Caller("names_worker")
        for _ in range(clients * requests_each // workers):
            job = worker.answer_next(lambda seen: {"note": seen[0]["fields"]["note"]})
            assert "Ann" not in json.dumps(job), job

    began = time.monotonic()
    with ThreadPoolExecutor(clients + workers) as pool:
        runs = [pool.submit(run_client, i) for i in range(clients)]
        runs += [pool.submit(run_worker) for _ in range(workers)]
        for run in runs:
            run.result()
    print(f"{clients * requests_each} requests: {time.monotonic() - began:.2f} s")
    return clients * requests_each


def check_half_close():
    """A client that closes just its sending side withdraws its request."""
    leaver = Caller("shop")
    leaver.send(ask("names", [record("C-3001", "", "first")]))
    leaver.socket.shutdown(socket.SHUT_WR)
    assert leaver.lines.read() == b""  # This returns once the relay has closed its side too.

    job, reply = Service("names").relay([record("C-3002", "", "second")], lambda seen: {})
    assert job["records"][0]["fields"]["note"] == "second" and reply["type"] == "answer"
    assert disclosures_about("C-3001") == []


def check_refused_starts():
    """A second relay won't take the running one's data folder, or make one that should exist."""
    second = command(PORT + 1)
    assert subprocess.run(second, env=environment(), timeout=60).returncode == 3

    elsewhere = [*second, "--data", "missing"]
    assert subprocess.run(elsewhere, env=environment(DATA_THERE="1"), timeout=60).returncode == 2
    assert not os.path.exists("missing")


def disclosures_about(customer):
    officer = Caller("olga")
    lines = [officer.call({"type": "list", "customer": customer})]
    while lines[-1]["type"] == "disclosure":
        lines.append(officer.receive())
    assert lines.pop() == {"type": "end", "count": len(lines)}
    return lines


def main():
    with open("policy.json", "w") as file:
        json.dump(POLICY, file)

    relay = start_relay()
    try:
        check_refused_starts()
        check_half_close()
        check_large_requests()
        check_large_searches()
        check_large_mentions()
        check_many_cuts()
        check_largest_job()
        check_largest_answer()
        request_count = check_many_callers()

        relay.kill()
        relay.wait()
        relay = start_relay(DATA_THERE="1")
        assert len(disclosures_about("C-0")) == len(LARGE_REQUESTS)
        busy = disclosures_about("busy")
        assert len({line["job"] for line in busy}) == request_count
        assert len({line["received"]["customer"] for line in busy}) == 1

        relay.terminate()
        assert relay.wait(10) == 0, "the relay didn't stop cleanly"
    finally:
        relay.kill()


main()
