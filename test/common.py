"""What the scripts share: making up numbers, and running the built program on them."""
import decimal
import os
import random
import subprocess
from decimal import Decimal

# In seconds. No run here should take a tenth of this.
TIME_LIMIT = 30


def to(value, places, mode=decimal.ROUND_HALF_UP):
    return value.quantize(Decimal(1).scaleb(-places), mode)


def between(low, high, places):
    return Decimal(random.randint(low, high)).scaleb(-places)


def run(formula, header, rows, exit_code=0, before=None, options=()):
    with open("formula", "w") as file:
        file.write(formula)
    with open("samples.csv", "w") as file:
        file.write(header + "\n")
        file.writelines(",".join(map(str, row)) + "\n" for row in rows)
    command = [os.environ["PROGRAM"], "formula", "samples.csv", "--all", *options]
    done = subprocess.run(command, capture_output=True, text=True, timeout=TIME_LIMIT, preexec_fn=before)
    assert done.returncode == exit_code, (done.returncode, done.stdout[:2000], done.stderr)
    return done.stdout + done.stderr
