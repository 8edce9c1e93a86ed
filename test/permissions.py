#!/usr/bin/env python3
# Publishes into folders with random groups, setgid bits and default ACLs, on a real disk, and
# compares each new file with one that's made beside it by hand.
import os, pathlib, random, struct, subprocess, sys

NOBODY = 0xFFFFFFFF
groups = [0, 33, 34] if os.geteuid() == 0 else sorted({os.getegid(), *os.getgroups()})


def random_acl(rng):
    bits = lambda: rng.randrange(8)
    owner = rng.choice([7, 6]) if os.geteuid() == 0 else 7
    named = [(2, bits(), 33), (4, bits(), NOBODY), (8, bits(), 34), (16, bits(), NOBODY)]
    middle = rng.choice([named, [(4, bits(), NOBODY)]])
    entries = [(1, owner, NOBODY), *middle, (32, bits(), NOBODY)]
    return struct.pack("<I", 2) + b"".join(struct.pack("<HHI", *entry) for entry in entries)


def shuffle_defaults(rng, folder):
    os.chown(folder, -1, rng.choice(groups))
    os.chmod(folder, rng.choice([0o750, 0o2750, 0o755, 0o2775]))
    if rng.random() < 0.5:
        os.setxattr(folder, "system.posix_acl_default", random_acl(rng))
    elif "system.posix_acl_default" in os.listxattr(folder):
        os.removexattr(folder, "system.posix_acl_default")


def permissions(path):
    found = path.stat()
    acl = {name: os.getxattr(path, name) for name in os.listxattr(path)}
    return found.st_uid, found.st_gid, oct(found.st_mode), acl


def by_hand(folder):
    path = folder / "by-hand"
    path.write_text("")
    found = permissions(path)
    path.unlink()
    return found


def names(top):
    return {path.relative_to(top) for path in top.rglob("*") if ".sitepub" not in path.parts}


def play(seed):
    rng = random.Random(seed)
    site, build = pathlib.Path(f"site{seed}"), pathlib.Path(f"build{seed}")
    folders = ["", "a", "a/b", "c"]
    for folder in folders:
        (site / folder).mkdir()
        (build / folder).mkdir()

    published = {}
    for turn in range(3):
        os.umask(rng.choice([0o022, 0o027, 0o077, 0o002]))
        for folder in folders:
            if turn == 0 or rng.random() < 0.5:
                shuffle_defaults(rng, site / folder)

        for name in published:
            if rng.random() < 0.5:
                (build / name).write_text(f"replaced {turn}")

        new = [pathlib.Path(folder, name) for folder in folders for name in [f"{turn}", f"n{turn}/m/x"]]
        for name in new:
            (build / name).parent.mkdir(parents=True, exist_ok=True)
            (build / name).write_text("new")

        run = subprocess.run([os.environ["PROGRAM"], "publish", site, "pages", build], capture_output=True)
        assert (run.returncode, run.stderr) == (0, b""), (seed, run)
        assert names(site) == names(build), seed

        # A new file is like one that's made by hand, and any other is as it was.
        published.update({name: by_hand((site / name).parent) for name in new})
        for name, expected in published.items():
            found = permissions(site / name)
            assert found == expected, f"{site / name} has {found}, and not {expected}"


try:
    os.mkdir("trial")
    os.setxattr("trial", "system.posix_acl_default", random_acl(random.Random(0)))
except OSError as e:
    pathlib.Path(os.environ["SKIP_FILE"]).write_text(f"this disk has no ACLs: {e}")
    sys.exit(0)

for seed in range(60):
    play(seed)
