#!/usr/bin/env python3
# Runs the built program, $PROGRAM, on manuals far larger than a real one.
import json
import os
import subprocess
import tempfile

HAZARDS = [f"hazard-{n}" for n in range(8)]


def run(languages, variants, procedures):
    steps = [{"id": "look"}]
    for hazard in HAZARDS:
        steps += [
            {"id": f"warn-{hazard}", "warnings": [hazard], "takes": ["lockout"]},
            {"id": f"open-{hazard}", "exposes": [hazard]},
            {"id": f"close-{hazard}", "removes": [hazard]},
        ]
    text = {f"language-{n}": "Achtung! " * 20 for n in range(languages)}
    manual = {
        "languages": list(text),
        "variants": [{"id": f"V{n}"} for n in range(variants)],
        "hazards": HAZARDS,
        "precautions": ["lockout"],
        "rules": [{"hazard": h, "level": "danger", "precautions": ["lockout"]} for h in HAZARDS],
        "warnings": [{"id": h, "hazard": h, "level": "danger", "text": text} for h in HAZARDS],
        "steps": steps,
        "procedures": [{"id": f"P{n}", "steps": entries} for n, entries in enumerate(procedures)],
    }
    with tempfile.NamedTemporaryFile("w", suffix=".json") as file:
        json.dump(manual, file)
        file.flush()
        done = subprocess.run([os.environ["PROGRAM"], file.name], capture_output=True, text=True)
    assert done.stderr == "", done.stderr
    return done.returncode, done.stdout.splitlines()


def jobs(count):
    """Each job has four steps, a shortcut and a loop, so the paths are past counting."""
    entries = []
    for n in range(count):
        hazard = HAZARDS[n % len(HAZARDS)]
        entries += [
            {"step": f"warn-{hazard}", "label": f"warn-{n}"},
            {"step": f"open-{hazard}", "label": f"open-{n}", "branches": [{"if": "clean", "goto": f"close-{n}"}]},
            {"step": "look"},
            {"step": f"close-{hazard}", "label": f"close-{n}", "branches": [{"if": "leaking", "goto": f"warn-{n}"}]},
        ]
    return entries


# A wide manual: 100 procedures of 60 steps, for 20 variants in 24 languages.
code, lines = run(24, 20, [jobs(15)] * 100)
assert code == 0 and len(lines) == 100 and all(line.startswith("PASS") for line in lines)

# One procedure of 100,000 steps, whose very last branch goes back past a warning.
entries = jobs(25_000)
entries[-1]["branches"][0]["goto"] = "open-24999"
code, lines = run(2, 1, [entries])
assert code == 1 and lines[2].startswith("  expired: step 99998 exposes"), lines[:3]
assert lines[-3] == "    -> 99998. open-hazard-7 (if leaking)" and len(lines) == 75_006, len(lines)

# A procedure of 1,000 steps that all fail, each with its own path.
code, lines = run(24, 2, [[{"step": "open-hazard-0"}] * 1000])
assert code == 1 and sum(line.startswith("  missing:") for line in lines) == 2000
