#!/usr/bin/env python3
# Reads the built program's maps as a server would, from FORMAT.md alone, at each pointer width up
# to 18 bits. A file has to keep that page's rules, and give the answers that SPEC.md asks for.
import csv
import ipaddress
import os
import random
import subprocess
import zlib

SIZES = {4: 32, 6: 128}
NAMES = ["", "", "fra", "FRA", "São Paulo", "東京", 'a, "b"']


class Map:
    def __init__(self, file):
        assert file[:7] == b"PFXMAP\x01"
        assert zlib.crc32(file[:-4]) == int.from_bytes(file[-4:], "big")
        self.width = width = file[7]
        records, nodes = (int.from_bytes(file[at:at + 8], "big") for at in (8, 16))
        assert width == max(1, (records + nodes - 1).bit_length())

        used = (2 * nodes + 2) * width
        end = 24 + (used + 7) // 8
        bits = "".join(f"{byte:08b}" for byte in file[24:end])
        assert "1" not in bits[used:]
        self.pointers = [int(bits[at:at + width], 2) for at in range(0, used, width)]

        *names, rest = file[end:-4].decode().split("\0")
        assert rest == "" and len(names) == 2 * records
        self.records = list(zip(names[::2], names[1::2]))
        assert len(set(self.records)) == records

        met, finished = {}, []
        self.walk(self.pointers[0], 32, met, finished)
        self.walk(self.pointers[1], 128, met, finished)
        assert list(met) == list(range(records))
        assert finished == list(range(records, records + nodes))

    def child(self, pointer, bit):
        return self.pointers[2 + 2 * (pointer - len(self.records)) + bit]

    def walk(self, pointer, bits_left, met, finished):
        if pointer < len(self.records):
            met[pointer] = True
            return
        zero, one = self.child(pointer, 0), self.child(pointer, 1)
        assert bits_left > 0 and zero != one
        self.walk(zero, bits_left - 1, met, finished)
        self.walk(one, bits_left - 1, met, finished)
        finished.append(pointer)

    def lookup(self, version, number):
        pointer, bits_left = self.pointers[0 if version == 4 else 1], SIZES[version]
        while pointer >= len(self.records):
            bits_left -= 1
            pointer = self.child(pointer, number >> bits_left & 1)
        return self.records[pointer]


# A list maps (version, length, leading bits) to (site, region).
def expected(lists, version, number):
    size = SIZES[version]
    prefixes = [(version, length, number >> size - length) for length in range(size, -1, -1)]
    matches = [rows[prefix] for rows in lists for prefix in prefixes if prefix in rows]
    return tuple(next((match[field] for match in matches if match[field]), "") for field in (0, 1))


def check(lists):
    probes = {(version, number) for version, size in SIZES.items() for number in (0, 2**size - 1)}
    for index, rows in enumerate(lists):
        with open(f"{index}.csv", "w", encoding="utf-8", newline="") as file:
            writer = csv.writer(file)
            writer.writerow(["prefix", "site", "region"])
            for (version, length, bits), record in rows.items():
                size = SIZES[version]
                first, after = bits << size - length, bits + 1 << size - length
                address = (ipaddress.IPv4Address if version == 4 else ipaddress.IPv6Address)(first)
                writer.writerow([f"{address}/{length}", *record])
                probes |= {(version, n % 2**size) for n in (first - 1, first, after - 1, after)}

    names = [f"{index}.csv" for index in range(len(lists))]
    subprocess.run([os.environ["PROGRAM"], "build", "-o", "out.map", *names], check=True)
    with open("out.map", "rb") as file:
        built = Map(file.read())
    for version, number in probes:
        assert built.lookup(version, number) == expected(lists, version, number), (version, number)
    return built.width


# Rows branch off a few addresses, so that they overlap. Some names are common, and some are rare.
def random_lists(rng, row_count):
    lists = [{} for _ in range(3)]
    trunks = [rng.getrandbits(128) for _ in range(1 + row_count // 3)]
    for _ in range(row_count):
        version = rng.choice((4, 6))
        length = rng.randint(0, SIZES[version])
        bits = rng.choice(trunks) >> 128 - length ^ rng.getrandbits(1) * (length > 0)
        site = rng.choice(NAMES + [f"site {rng.randrange(1000)}"])
        rng.choice(lists)[version, length, bits] = (site, rng.choice(NAMES))
    return lists


# One row makes as many nodes as it has bits, which tries each side of the first few widths.
widths = {check([{(6, length, 0): ("fra", "eu")}]) for length in range(129)}
rng = random.Random(1)
for step in range(25):
    widths.add(check(random_lists(rng, int(1.5**step))))
assert widths == set(range(1, 19)), widths
