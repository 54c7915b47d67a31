#!/usr/bin/env python3
"""Plays a long game with a full table against the built server, with all the guessers answering at
once. It then kills the server, and checks that the scores come back as they were worked out here,
and that the first round's word is still used."""
import json
import os
import re
import subprocess
import time
import urllib.error
import urllib.request
import uuid
from concurrent.futures import ThreadPoolExecutor

PLAYERS, ROUNDS = 12, int(os.environ.get("ROUNDS", 60))


def wait_for_log(pattern):
    for _ in range(600):
        with open("server.log") as log:
            if found := re.search(pattern, log.read(), re.S):
                return found
        time.sleep(0.05)
    raise TimeoutError(pattern)


def start_server():
    with open("server.log", "w") as log:
        settings = {**os.environ, "SMTP": "log"}
        return subprocess.Popen([os.environ["PROGRAM"]], env=settings, stdout=log, stderr=log)


class Player:
    def __init__(self, name):
        self.name, self.cookie = name, ""
        details = {"name": name, "email": f"{name}@example.com", "password": "a-long-password"}
        self.call("account/join", **details)
        code = wait_for_log(rf'to "{name}@example.com".*?mail: +(\S+)\n')[1]
        self.call("account/join", **details, code=code)

    def call(self, export, **arguments):
        request = urllib.request.Request(
            f"{os.environ['URL']}/_calls/{export}",
            json.dumps(arguments).encode(),
            {
                "Content-Type": "application/json",
                "Idempotency-Key": str(uuid.uuid4()),
                "Cookie": self.cookie,
            },
        )
        with urllib.request.urlopen(request, timeout=30) as reply:
            self.cookie = reply.headers.get("Set-Cookie", self.cookie).split(";")[0]
            return json.loads(reply.read() or "null")


def play_round(game_id, number, host, setter, guessers):
    """Every first guess misses and every second guess is right."""
    puzzle = {"word": f"piano{number}", "red": "keys", "gold": "pedals", "blue": "strings"}
    setter.call("puzzles/write", game_id=game_id, typed=puzzle)
    host.call("dealing/deal", game_id=game_id, number=number)

    def guess(player, attempt):
        word = player.name if attempt == "first" else f"Piano{number}"
        player.call("moves/guess", game_id=game_id, number=number, attempt=attempt, word=word)

    for attempt in ["first", "second"]:
        with ThreadPoolExecutor(len(guessers)) as pool:
            list(pool.map(guess, guessers, [attempt] * len(guessers)))


def play_game(players):
    host = players[0]
    game_id = host.call("games/start", title="Marathon")
    code = host.call("overview/of_game", game_id=game_id)["code"]
    for player in players:
        player.call("players/join", code=code)
    for number in range(1, ROUNDS + 1):
        setter = players[number % PLAYERS]
        play_round(game_id, number, host, setter, [it for it in players if it is not setter])
    return game_id


def refusal_of(player, game_id, word):
    puzzle = {"word": word, "red": "keys", "gold": "pedals", "blue": "strings"}
    try:
        player.call("puzzles/write", game_id=game_id, typed=puzzle)
    except urllib.error.HTTPError as refusal:
        return json.load(refusal)["message"]
    raise AssertionError(f"{word} was taken")


server = start_server()
try:
    wait_for_log("ready")
    players = [Player(f"player{number:02}") for number in range(PLAYERS)]
    game_id = play_game(players)
    server.kill()
    server.wait()

    server = start_server()
    wait_for_log("ready")
    standings = players[0].call("overview/of_game", game_id=game_id)["standings"]
    assert {it["name"]: it["points"] for it in standings} == {
        player.name: sum(5 if number % PLAYERS == seat else 2 for number in range(1, ROUNDS + 1))
        for seat, player in enumerate(players)
    }
    assert len(players[0].call("rounds/finished", game_id=game_id)) == ROUNDS
    assert "round 1." in refusal_of(players[0], game_id, "PIANO-1")
finally:
    server.kill()
    server.wait()
