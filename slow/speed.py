#!/usr/bin/env python3
"""Checks that watches that name no bank are as fast as they were before banks.

Run it from the project's top, on a quiet machine. It builds both versions, and has them take turns
on one core, so that both meet the same noise.
"""
import os
import socket
import statistics
import subprocess
import sys
import tempfile
import time

BEFORE_BANKS = "3eea339"
MAX_RATIO = 1.05  # Two copies of one build differ by less.
TOOLS, TURNS, FRAMES_PER_TURN = 8, 40, 10


def collections(count, words):
    return [f"collect c{number} {words}" for number in range(count)]


def byte_at(address):
    return lambda frame: f"write {address} {frame % 256:02x}"


def pointer_at(address):
    return lambda frame: f"write {address} 00{0x30 + frame % 16 * 3:02x}"


def watches(count, words):
    return [f"watch w{number} {words}+{4 * number}" for number in range(count)]


RECORDS = collections(8, "array 0x2000 16 1024 u8@2,u8@4")

# Each tool's watches, and what the game writes in each frame. Every kind of watch is both walked
# again and passed over.
LOADS = {
    "no watches": ([], byte_at(0x2000)),
    "a write at the start of collections": (RECORDS, byte_at(0x2000)),
    "a write between their fields": (RECORDS, byte_at(0x2003)),
    "a write to one of their fields": (RECORDS, byte_at(0x2002)),
    "rows of one field": (collections(8, "array 0x2000 16 1024 u16@2"), byte_at(0x2002)),
    "rows of arrays": (collections(2, "array 0x2000 32 512 u8[30]@2"), byte_at(0x2002)),
    "tables that move": (collections(2, "table 0x2000 0 1024 u8@2,u16@4"), pointer_at(0x2000)),
    "lists that move": (collections(500, "list 0x2000 0 8 u8@2,u16@4"), pointer_at(0x2000)),
    "chains that move": (watches(500, "u16 [0x2000]"), pointer_at(0x2000)),
    "a write beside chains": (watches(500, "u16 [0x2000]"), byte_at(0x2002)),
    "a write beside a large array": (["watch w u8[20000] 0x2002"], byte_at(0x2000)),
    "a write to a large array": (["watch w u32:0[5000] 0x2000"], byte_at(0x2001)),
}


class Hub:
    def __init__(self, program, requests):
        with socket.create_server(("127.0.0.1", 0)) as free:
            self.port = free.getsockname()[1]
        self.process = subprocess.Popen(
            [program, "--port", str(self.port)], stdout=subprocess.PIPE, stderr=subprocess.DEVNULL)
        os.sched_setaffinity(self.process.pid, {max(os.sched_getaffinity(0))})
        self.process.stdout.readline()
        self.game = self.connect(["publish"], "ok")
        self.witness = self.connect(["subscribe", "watch turn u8 0x7FFF"], "broken turn")
        self.play([], 0)
        self.tools = [
            self.connect(["subscribe", *requests, "unwatch x"], "error no_such_watch x")
            for _ in range(TOOLS)
        ]

    def connect(self, lines, last_reply):
        connection = socket.create_connection(("127.0.0.1", self.port), timeout=60)
        connection.setsockopt(socket.IPPROTO_TCP, socket.TCP_NODELAY, 1)
        client = connection.makefile("rw")
        send(client, lines)
        read_until(client, last_reply)
        return client

    def play(self, writes, turn):
        """Plays a frame for each write, and returns the seconds that they took."""
        frames = [f"{write}\nframe 0" for write in [*writes, f"write 0x7FFF {turn:02x}"]]
        start = time.perf_counter()
        send(self.game, frames)
        read_until(self.witness, "end")
        return time.perf_counter() - start


def send(client, lines):
    client.write("".join(f"{line}\n" for line in lines))
    client.flush()


def read_until(client, last):
    while (line := client.readline()) != f"{last}\n":
        assert line and not line.startswith("error"), f"expected {last}, but got {line!r}"


def build(folder):
    subprocess.run(["stet", "build"], cwd=folder, check=True, stdout=subprocess.DEVNULL)
    return os.path.join(folder, "tmp", "main")


def time_ratio(before, now, requests, write):
    hubs, ratios = [], []
    try:
        for program in (before, now):
            hubs.append(Hub(program, requests))
        for turn in range(1, TURNS + 1):
            writes = [write(turn * FRAMES_PER_TURN + frame) for frame in range(FRAMES_PER_TURN)]
            old_time, new_time = (hub.play(writes, turn) for hub in hubs)
            ratios.append(new_time / old_time)
    finally:
        for hub in hubs:
            hub.process.kill()
            hub.process.wait()
    return statistics.median(ratios)


def main():
    with tempfile.TemporaryDirectory() as folder:
        archive = subprocess.check_output(["git", "archive", BEFORE_BANKS])
        subprocess.run(["tar", "-x"], cwd=folder, input=archive, check=True)
        before, now = build(folder), build(".")
        ratios = {name: time_ratio(before, now, *load) for name, load in LOADS.items()}
    for name, ratio in ratios.items():
        print(f"{ratio:.2f} times as long: {name}")
    if max(ratios.values()) > MAX_RATIO:
        sys.exit("Some watches are slower than before banks.")


main()
