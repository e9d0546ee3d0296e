#!/usr/bin/env python3
# Times the built program, $PROGRAM, on machines with thousands of prizes. It runs in an empty
# folder. Each limit compares the CPU time of two runs, so that it holds on a slow or busy computer.
import itertools
import os
import random
import subprocess
import zlib


def play(lines, *options):
    """Returns what the program prints for a machine, and its seconds of CPU."""
    with open("m.reels", "w") as file:
        file.write("\n".join(lines))
    before = os.times()
    output = subprocess.check_output([os.environ["PROGRAM"], "m.reels", *options])
    after = os.times()
    user = after.children_user - before.children_user
    return output, user + after.children_system - before.children_system


def poker(reel_count):
    cards = "A23456789TJQK"
    pays = {(2, 2): 2, (3,): 3, (2, 3): 9, (4,): 25, (5,): 500}
    prizes = {}
    for hand in itertools.product(cards, repeat=reel_count):
        if len(set(hand)) > reel_count - 2:
            continue
        shape = tuple(sorted(n for n in map(hand.count, set(hand)) if n > 1))
        if shape in pays:
            prizes[" ".join(c if hand.count(c) > 1 else "*" for c in hand)] = pays[shape]
    reels = ["reel " + " ".join(cards)] * reel_count
    return reels + [f"prize {tokens} {line}" for line, tokens in prizes.items()] + ["hold 100% 4"]


# The checksums are of all that a build printed which weighed every prize for each hold.
def check_poker(reel_count, tokens_won, checksum):
    machine = poker(reel_count)
    output, seconds = play(machine)
    assert f"Tokens won {tokens_won:,} " in " ".join(output.decode().split())
    assert zlib.crc32(output) == checksum
    _, best = play(machine, "--best")
    assert seconds < 3 * best, f"poker took {seconds:.1f} s, against {best:.1f} s with --best"


def random_machine(rng, reel_count):
    """Has even or uneven strips, and prizes that all pay the same or seldom do."""
    symbols = "abcdefghijklm"
    most_copies, most_tokens = rng.choice([1, 3]), rng.choice([1, 5, 500])
    lines = []
    for _ in range(reel_count):
        strip = [symbol for symbol in symbols for _ in range(rng.randint(1, most_copies))]
        lines.append("reel " + " ".join(strip))
    for _ in range(rng.randint(2000, 5000)):
        named = rng.sample(range(reel_count), rng.randint(4, reel_count))
        patterns = [rng.choice(symbols) if reel in named else "*" for reel in range(reel_count)]
        lines.append(f"prize {rng.randint(1, most_tokens)} " + " ".join(patterns))
    return lines


# A spin finds its prize with masks, 64 prizes at a time. A player who took them one by one would be
# dozens of times slower than the rest of the game.
def check_choices_are_quick(seed):
    rng = random.Random(seed)
    reel_count = rng.randint(5, 8)
    machine = random_machine(rng, reel_count)
    _, plain = play(machine, "--spins", "200000")
    for offer in f"hold 100% {rng.randrange(1, reel_count)}", f"nudge 100% {rng.randint(1, 9)}":
        _, seconds = play(machine + [offer], "--spins", "200000")
        assert seconds < 12 * plain, f"seed {seed}: {plain:.2f} s, but {seconds:.2f} s with {offer}"


check_poker(5, 1_109_919, 2408560410)
check_poker(6, 2_106_249, 3659019898)
for seed in range(10):
    check_choices_are_quick(seed)
